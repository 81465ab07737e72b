// Finds the source's fields that a mapping doesn't use.
import ./shapes { Kind, join_places }
import ./syntax { Condition, Expression, Rule }

// A place in the source's schema. Unlike a path, it never starts from an item's name.
type Place = List<Step>
type Step = field(Text) | item

type Usage {
  // Each place that a path leads to or passes through.
  reached: Set<Place> = Set(),
  // The places whose values are read whole, with all that's inside them.
  taken: Set<Place> = Set(),
  // The items that have names at this point in the mapping, with the innermost last.
  items: List<(Text, Place)> = [],
}

// Returns the outermost unused places, in the schema's order.
pub fn unused_fields(source: Kind, rules: [Rule]) -> List<Text> {
  var usage = Usage {}
  usage.add_rules(rules)
  usage.unused_inside(source, [])
}

fn Usage.add_rules(edit self, rules: [Rule]) {
  for rule in rules {
    match rule {
      :set(_, value) => @add_expression(value)
      :when(condition, then, otherwise) => {
        @add_condition(condition)
        @add_rules(then)
        @add_rules(otherwise)
      }
    }
  }
}

fn Usage.add_expression(edit self, expression: Expression) {
  match expression {
    :move(path) | :lookup(path, _) => _ = @taken.add(@reach(path))
    :constant(_) => {}
    :fallback(first, second) => {
      @add_expression(first)
      @add_expression(second)
    }
    :list(items) => for item in items { @add_expression(item) }
    :record(rules) => @add_rules(rules)
    :choice(condition, then, otherwise) => {
      @add_condition(condition)
      @add_expression(then)
      @add_expression(otherwise)
    }
    :join(parts, _) => @add_expression(parts)
    :each(each) => {
      @items.push((each.name, @reach(each.list) + [Step.item]))
      @add_condition(each.condition)
      @add_expression(each.item)
      _ = @items.pop()
    }
  }
}

fn Usage.add_condition(edit self, condition: Condition) {
  match condition {
    :present(path) | :equals(path, _) => _ = @reach(path)
    :negated(inner) => @add_condition(inner)
    :all_of(parts) | :any_of(parts) => for part in parts { @add_condition(part) }
  }
}

// Notes each place along a path, and returns the last.
fn Usage.reach(edit self, path: [Text]) -> Place {
  var place = Place()
  for index, name in path {
    if index == 0 and @items.last_where(item => item.0 == name) is some((_, item_place)) {
      place = item_place
    } else {
      place.push(:field(name))
    }

    @reached.add(place)
  }

  place
}

fn Usage.unused_inside(self, kind: Kind, place: Place) -> List<Text> {
  if @taken.has(place) { return [] }

  var unused = List<Text>()
  if kind is :list(item) { unused += @unused_at(item.kind, place + [Step.item]) }
  if kind is :record(schema) {
    for name, shape in schema {
      unused += @unused_at(shape.kind, copy place + [Step.field(name)])
    }
  }

  unused
}

fn Usage.unused_at(self, kind: Kind, place: Place) -> List<Text> {
  if @reached.has(place) { @unused_inside(kind, place) } else { [place_text(place)] }
}

fn place_text(place: Place) -> Text {
  var text = ""
  for step in place {
    text = join_places(text, if step is :field(name) { name } else { "[]" })
  }

  text
}

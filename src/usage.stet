// Finds the source's fields that a mapping doesn't use.
import ./shapes { Kind, field_place, join_places }
import ./syntax { Condition, Expression, Rule }

// Identifies a place in the source's schema, such as `lines[].sku`. Unlike a path, it doesn't
// depend on what the items around it are called.
type Place = Int
type Step = field(Text) | item

const whole_source: Place = 0

type Usage {
  // Each place that a path leads to or passes through, by the place that holds it and the step in.
  reached: Map<(Place, Step), Place> = Map(),
  // The places whose values are read whole, with all that's inside them.
  taken: Set<Place> = Set(),
  // The lists whose items have names at this point in the mapping, with the innermost last.
  named_lists: List<(Text, Place)> = [],
}

// Returns the outermost unused places, in the schema's order.
pub fn unused_fields(source: Kind, rules: [Rule]) -> List<Text> {
  var usage = Usage {}
  usage.add_rules(rules)
  usage.unused_inside(source, whole_source)
}

fn Usage.add_rules(edit self, rules: [Rule]) {
  for rule in rules {
    match rule {
      :set(_, value) => @add_expression(value)
      :when(condition, then, otherwise) => {
        @add_condition(condition)
        @add_rules(then)
        @add_rules(otherwise)
      }
    }
  }
}

fn Usage.add_expression(edit self, expression: Expression) {
  match expression {
    :move(path) | :lookup(path, _) => _ = @taken.add(@reach(path))
    :constant(_) => {}
    :fallback(first, second) => {
      @add_expression(first)
      @add_expression(second)
    }
    :list(items) => for item in items { @add_expression(item) }
    :record(rules) => @add_rules(rules)
    :choice(condition, then, otherwise) => {
      @add_condition(condition)
      @add_expression(then)
      @add_expression(otherwise)
    }
    :join(parts, _) => @add_expression(parts)
    :each(each) => {
      list = @reach(each.list)
      @named_lists.push((each.name, list))
      @add_condition(each.condition)
      @add_expression(each.item)
      _ = @named_lists.pop()
    }
  }
}

fn Usage.add_condition(edit self, condition: Condition) {
  match condition {
    :present(path) | :equals(path, _) => _ = @reach(path)
    :negated(inner) => @add_condition(inner)
    :all_of(parts) | :any_of(parts) => for part in parts { @add_condition(part) }
  }
}

// Notes each place along a path, and returns the last.
fn Usage.reach(edit self, path: [Text]) -> Place {
  var place = whole_source
  for index, name in path {
    list = if index == 0 { @named_lists.last_where(list => list.0 == name)?.1 } else { none }
    step = if list is some(holder) { (holder, Step.item) } else { (place, Step.field(name)) }
    new_place = @reached.size + 1
    place = @reached.get_or_insert(step, new_place)
  }

  place
}

// The results are relative to `place`.
fn Usage.unused_inside(self, kind: Kind, place: Place) -> List<Text> {
  if @taken.has(place) { return [] }

  var unused = List<Text>()
  if kind is :list(item) { unused += @unused_at(place, :item, item.kind) }
  if kind is :record(schema) {
    for name, shape in schema { unused += @unused_at(place, :field(name), shape.kind) }
  }

  unused
}

fn Usage.unused_at(self, holder: Place, step: Step, kind: Kind) -> List<Text> {
  label = if step is :field(name) { field_place("", name) } else { "[]" }
  place = @reached.get((holder, step)) else return [label]
  @unused_inside(kind, place).map(inner => join_places(label, inner))
}

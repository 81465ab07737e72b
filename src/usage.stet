// Finds the source's fields that a mapping doesn't use.
import ./places { Place, Places, Route, Step, whole_source }
import ./shapes { Kind }
import ./syntax { Condition, Expression, Rule }

type Usage {
  // Each place that a path leads to or passes through.
  reached: Places = Places(),
  // The places whose values are read whole, with all that's inside them.
  taken: Set<Place> = Set(),
  // The lists whose items have names at this point in the mapping, with the innermost last.
  named_lists: List<(Text, Place)> = [],
}
  claim every list in @named_lists { @reached.has(list.1) }

// Returns the outermost unused places, in the schema's order.
pub fn unused_routes(source: Kind, rules: [Rule]) -> List<Route> {
  var usage = Usage {}
  usage.add_rules(rules)

  var route = Route(), unused = List<Route>()
  usage.list_inside(source, whole_source, edit route, edit unused)
  unused
}

fn Usage.add_rules(edit self, rules: [Rule]) {
  for rule in rules {
    match rule {
      :set(_, value) => @add_expression(value)
      :when(condition, then, otherwise) => {
        @add_condition(condition)
        @add_rules(then)
        @add_rules(otherwise)
      }
    }
  }
}

fn Usage.add_expression(edit self, expression: Expression) {
  match expression {
    :move(path) | :lookup(path, _) => _ = @taken.add(@reach(path))
    :constant(_) => {}
    :fallback(first, second) => {
      @add_expression(first)
      @add_expression(second)
    }
    :list(items) => for item in items { @add_expression(item) }
    :record(rules) => @add_rules(rules)
    :choice(condition, then, otherwise) => {
      @add_condition(condition)
      @add_expression(then)
      @add_expression(otherwise)
    }
    :join(parts, _) => @add_expression(parts)
    :each(each) => {
      list = @reach(each.list)
      @named_lists.push((each.name, list))
      @add_condition(each.condition)
      @add_expression(each.item)
      _ = @named_lists.pop()
    }
  }
}

fn Usage.add_condition(edit self, condition: Condition) {
  match condition {
    :present(path) | :equals(path, _) => _ = @reach(path)
    :negated(inner) => @add_condition(inner)
    :all_of(parts) | :any_of(parts) => for part in parts { @add_condition(part) }
  }
}

// Notes each place along a path, and returns the last.
fn Usage.reach(edit self, path: [Text]) -> Place {
  claim @reached.has(result)

  var place = whole_source
  for index, name in path {
    list = if index == 0 { @named_lists.last_where(list => list.0 == name)?.1 } else { none }
    place = if list is some(holder) {
      @reached.enter(holder, :item)
    } else {
      @reached.enter(place, :field(name))
    }
  }

  place
}

// Adds the unused places inside `place`, which `route` leads to.
fn Usage.list_inside(self, kind: Kind, place: Place, edit route: Route, edit unused: List<Route>) {
  proved require @reached.has(place)

  if @taken.has(place) { return }

  if kind is :list(item) { @list_at(item.kind, place, :item, edit route, edit unused) }
  if kind is :record(schema) {
    for name, shape in schema {
      @list_at(shape.kind, place, :field(name), edit route, edit unused)
    }
  }
}

// The same, for the place that's one step inside `holder`, and all that it holds.
fn Usage.list_at(
  self,
  kind: Kind,
  holder: Place,
  step: Step,
  edit route: Route,
  edit unused: List<Route>,
) {
  proved require @reached.has(holder)

  route.push(step)
  if @reached.find(holder, step) is some(place) {
    @list_inside(kind, place, edit route, edit unused)
  } else {
    unused.push(route)
  }

  _ = route.pop()
}

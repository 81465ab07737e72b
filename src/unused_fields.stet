// Finds the source's fields that a mapping doesn't use.
import ./lemmas/no_effect
import ./routes { RouteId, RouteIds, Route, Step, whole_source }
import ./shapes { Kind }
import ./specs/uses { NamedList, Use }
import ./syntax { Condition, Expression, FieldCopy, Rule }

type Usage {
  // Each route that a path leads to or passes through.
  reached: RouteIds = RouteIds(),
  // The routes whose values are read whole, with all that's inside them.
  taken: Set<RouteId> = Set(),
  // The lists whose items have names at this point in the mapping, with the innermost last.
  named_lists: List<(Text, RouteId)> = [],
  // The same lists, by their routes.
  lists: ProofOnly<List<NamedList>> = proof_only([]),
}
  claim every id in @taken { @reached.has(id) }
  claim @lists.size == @named_lists.size and every index, list in @named_lists {
    @reached.has(list.1)
      and @lists[index] == NamedList { name: list.0, route: @reached.routes[list.1] }
  }

// Returns the routes to the outermost unused parts, in the schema's order.
pub fn unused_routes(source: Kind, rules: [Rule]) -> List<Route> {
  // All that's unused is listed, and nothing else is.
  claim every route: Route {
    result.has(route) == uses.is_unused_inside(route, [], source, rules)
  }

  // Nothing that's listed can change a result.
  claim every route in result { no_effect.has_no_effect(route, rules) } by {
    no_effect.unused_part_has_no_effect(route, source, rules)
  }

  var usage = Usage {}
  usage.add_rules(rules)

  var route = Route(), unused = List<Route>()
  usage.list_inside(source, whole_source, edit route, edit unused, proof_only(rules))
  unused
}

fn Usage.add_rules(edit self, rules: [Rule]) {
  claim @lists == old @lists
  claim every use: Use {
    @has(use) == ((old self).has(use) or uses.rules_make(rules, @lists, use))
  }

  for rule in rules {
    match rule {
      :set(_, value) => @add_expression(value)
      :when(condition, then, otherwise) => {
        @add_condition(condition)
        @add_rules(then)
        @add_rules(otherwise)
      }
      :copy_fields(copying) => @add_copy(copying)
    }
  }
}

fn Usage.add_copy(edit self, copying: FieldCopy) {
  claim @lists == old @lists
  claim every use: Use {
    @has(use) == ((old self).has(use) or uses.rule_makes(:copy_fields(copying), @lists, use))
  }

  record = @reach(copying.record)
  spec route = uses.route_of(copying.record, @lists)
  for index, name in copying.fields {
    invariant @reached.has(record) and @reached.routes[record] == route
    invariant every use: Use {
      @has(use)
        == ((old self).has(use)
          or uses.path_makes(copying.record, @lists, use)
          or any i in 0..index { uses.takes(route + [:field(copying.fields[i])], use) })
    }

    @take_field(record, name)
  }
}

fn Usage.take_field(edit self, record: RouteId, name: Text) {
  proved require @reached.has(record)
  spec route = (old @reached.routes)[record]

  claim @lists == old @lists and @reached.has(record) and @reached.routes[record] == route
  claim every use: Use {
    @has(use) == ((old self).has(use) or uses.takes(route + [:field(name)], use))
  }

  _ = @taken.add(@reached.enter(record, :field(name)))
}

fn Usage.add_expression(edit self, expression: Expression) {
  claim @lists == old @lists
  claim every use: Use {
    @has(use) == ((old self).has(use) or uses.expression_makes(expression, @lists, use))
  }

  match expression {
    :move(path) | :lookup(path, _) => _ = @taken.add(@reach(path))
    :constant(_) => {}
    :fallback(first, second) => {
      @add_expression(first)
      @add_expression(second)
    }
    :list(items) => for item in items { @add_expression(item) }
    :record(rules) => @add_rules(rules)
    :choice(condition, then, otherwise) => {
      @add_condition(condition)
      @add_expression(then)
      @add_expression(otherwise)
    }
    :join(operand, _) | :number(operand) | :first(operand) | :flatten(operand) | :sum(operand) =>
      @add_expression(operand)
    :each(each) => {
      @name_items(each.list, each.name)
      @add_condition(each.condition)
      @add_expression(each.item)
      @forget_last_name()
    }
    :count(count) => {
      @name_items(count.list, count.name)
      @add_condition(count.condition)
      @forget_last_name()
    }
  }
}

// Reaches a list, and lets the paths that follow lead into its items by this name.
fn Usage.name_items(edit self, path: [Text], name: Text) {
  list = @reach(path)
  @named_lists.push((name, list))
  @lists = proof_only(@lists + [NamedList { name, route: @reached.routes[list] }])
}

fn Usage.forget_last_name(edit self) {
  proved require not @lists.is_empty()

  _ = @named_lists.pop()
  @lists = proof_only(@lists[..@lists.size - 1])
}

fn Usage.add_condition(edit self, condition: Condition) {
  claim @lists == old @lists
  claim every use: Use {
    @has(use) == ((old self).has(use) or uses.condition_makes(condition, @lists, use))
  }

  match condition {
    :present(path) | :equals(path, _) => _ = @reach(path)
    :negated(inner) => @add_condition(inner)
    :all_of(parts) | :any_of(parts) => for part in parts { @add_condition(part) }
  }
}

// Notes the route to each name in a path, and returns the last one's id.
fn Usage.reach(edit self, path: [Text]) -> RouteId {
  claim @reached.has(result) and @reached.routes[result] == uses.route_of(path, @lists)
  claim @lists == old @lists
  claim every use: Use {
    @has(use) == ((old self).has(use) or uses.path_makes(path, @lists, use))
  }

  var id = whole_source
  for index, name in path {
    invariant @reached.has(id) and @reached.routes[id] == uses.route_of(path[..index], @lists)
    invariant every use: Use {
      @has(use) == ((old self).has(use) or uses.path_makes(path[..index], @lists, use))
    }

    list = if index == 0 { @list_named(name) } else { none }
    id = if list is some(holder) {
      @reached.enter(holder, :item)
    } else {
      @reached.enter(id, :field(name))
    }
  }

  id
}

// Returns the innermost list whose items have this name.
fn Usage.list_named(self, name: Text) -> RouteId? {
  claim if result is some(list) {
    @reached.has(list) and uses.route_named(name, @lists) == @reached.routes[list] + [:item]
  } else {
    uses.route_named(name, @lists) == [:field(name)]
  }

  @named_lists.last_where(list => list.0 == name)?.1
}

// Adds the unused parts inside the one that `route` leads to. `id` is that route's.
fn Usage.list_inside(
  self,
  kind: Kind,
  id: RouteId,
  edit route: Route,
  edit unused: List<Route>,
  rules: ProofOnly<List<Rule>>,
) {
  proved require @is_of(rules), @reached.has(id), @reached.routes[id] == route
  claim route == old route
  claim every other: Route {
    unused.has(other)
      == ((old unused).has(other) or uses.is_unused_inside(other, route, kind, rules))
  }

  // Only a list or a record has parts inside it.
  if kind is not :list(_) | :record(_) or @taken.has(id) { return }

  if kind is :list(item) {
    @list_at(item.kind, id, :item, edit route, edit unused, rules)
  }

  if kind is :record(schema) {
    for name, shape in schema {
      @list_at(shape.kind, id, :field(name), edit route, edit unused, rules)
    }
  }
}

// The same, for the part that's one step inside `holder`, and all that it holds.
fn Usage.list_at(
  self,
  kind: Kind,
  holder: RouteId,
  step: Step,
  edit route: Route,
  edit unused: List<Route>,
  rules: ProofOnly<List<Rule>>,
) {
  proved require @is_of(rules), @reached.has(holder), @reached.routes[holder] == route
  claim route == old route
  claim every other: Route {
    unused.has(other)
      == ((old unused).has(other) or uses.is_unused_at(other, route + [step], kind, rules))
  }

  route.push(step)
  if @reached.find(holder, step) is some(id) {
    @list_inside(kind, id, edit route, edit unused, rules)
  } else {
    unused.push(route)
  }

  _ = route.pop()
}

spec fn Usage.has(self, use: Use) -> Bool {
  match use {
    :reached(route) => not route.is_empty() and @reached.routes.has(route)
    :taken(route) => any id in @taken { @reached.routes[id] == route }
  }
}

// Whether this holds just the uses that these rules make.
spec fn Usage.is_of(self, rules: [Rule]) -> Bool {
  every use: Use { @has(use) == uses.rules_make(rules, [], use) }
}

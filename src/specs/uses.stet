// What it means for a mapping to use a part of the source, for proofs.
import ../routes { Step }
import ../shapes { Kind }
import ../syntax { Condition, Expression, Rule }

pub spec type Use =
  | reached(List<Step>)  // A path leads to this part, or passes through it.
  | taken(List<Step>)    // Its value is read whole, with all that's inside it.

// A list whose items have a name at some point in a mapping. Of several, the innermost is last.
pub spec data NamedList { name: Text, route: List<Step> }

// Whether `route` is one of the outermost unused parts inside the part `at`, which has this kind.
pub spec fn is_unused_inside(route: [Step], at: [Step], kind: Kind, rules: [Rule]) -> Bool {
  not rules_make(rules, [], :taken(at)) and match kind {
    :list(item) => is_unused_at(route, at + [:item], item.kind, rules)
    :record(schema) => any name, shape in schema {
      is_unused_at(route, at + [:field(name)], shape.kind, rules)
    }
    else => false
  }
}

// The same, but it may be `at` itself.
pub spec fn is_unused_at(route: [Step], at: [Step], kind: Kind, rules: [Rule]) -> Bool {
  if rules_make(rules, [], :reached(at)) {
    is_unused_inside(route, at, kind, rules)
  } else {
    route == at
  }
}

// Whether these rules make this use of the source, in any of their branches.
pub spec fn rules_make(rules: [Rule], lists: [NamedList], use: Use) -> Bool {
  any rule in rules { rule_makes(rule, lists, use) }
}

pub spec fn rule_makes(rule: Rule, lists: [NamedList], use: Use) -> Bool {
  match rule {
    :set(_, value) => expression_makes(value, lists, use)
    :when(condition, then, otherwise) => condition_makes(condition, lists, use)
      or rules_make(then, lists, use)
      or rules_make(otherwise, lists, use)
    :copy_fields(copying) => path_makes(copying.record, lists, use)
      or any name in copying.fields { takes(route_of(copying.record, lists) + [:field(name)], use) }
  }
}

// Whether this is a use that reading the whole of a part makes.
pub spec fn takes(route: [Step], use: Use) -> Bool {
  use == :reached(route) or use == :taken(route)
}

pub spec fn expression_makes(expression: Expression, lists: [NamedList], use: Use) -> Bool {
  match expression {
    :move(path) | :lookup(path, _) =>
      path_makes(path, lists, use) or use == :taken(route_of(path, lists))
    :constant(_) => false
    :fallback(first, second) =>
      expression_makes(first, lists, use) or expression_makes(second, lists, use)
    :list(items) => any item in items { expression_makes(item, lists, use) }
    :record(rules) => rules_make(rules, lists, use)
    :choice(condition, then, otherwise) => condition_makes(condition, lists, use)
      or expression_makes(then, lists, use)
      or expression_makes(otherwise, lists, use)
    :join(operand, _) | :number(operand) | :first(operand) | :flatten(operand) | :sum(operand) =>
      expression_makes(operand, lists, use)
    :each(each) => {
      inside = lists + [NamedList { name: each.name, route: route_of(each.list, lists) }]
      path_makes(each.list, lists, use)
        or condition_makes(each.condition, inside, use)
        or expression_makes(each.item, inside, use)
    }
    :count(count) => {
      inside = lists + [NamedList { name: count.name, route: route_of(count.list, lists) }]
      path_makes(count.list, lists, use) or condition_makes(count.condition, inside, use)
    }
  }
}

pub spec fn condition_makes(condition: Condition, lists: [NamedList], use: Use) -> Bool {
  match condition {
    :present(path) | :equals(path, _) => path_makes(path, lists, use)
    :negated(inner) => condition_makes(inner, lists, use)
    :all_of(parts) | :any_of(parts) => any part in parts { condition_makes(part, lists, use) }
  }
}

pub spec fn path_makes(path: [Text], lists: [NamedList], use: Use) -> Bool {
  not path.is_empty()
    and (use == :reached(route_of(path, lists)) or path_makes(path[..path.size - 1], lists, use))
}

pub spec fn route_of(path: [Text], lists: [NamedList]) -> [Step] {
  name = path.last() else return []
  if path.size == 1 { return route_named(name, lists) }
  route_of(path[..path.size - 1], lists) + [:field(name)]
}

// An item hides anything further out of that name.
pub spec fn route_named(name: Text, lists: [NamedList]) -> [Step] {
  list = lists.last_where(list => list.name == name) else return [:field(name)]
  list.route + [:item]
}

// Lemmas which show that a part that's listed as unused has no effect on any result.
import json { Tree }
import ../inputs { Input }
import ../routes { Step }
import ../shapes { Kind }
import ../specs/meaning { counted, given, given_for_items, passes, written, written_by }
import ../specs/uses { NamedList, Use, route_of }
import ../specs/validity { field_of }
import ../syntax { Condition, Count, Expression, PerItem, Rule }

// Whether these rules write the same fields, whatever a document has at this route.
pub spec fn has_no_effect(route: [Step], rules: [Rule]) -> Bool {
  every a: Tree {
    every b: Tree {
      if differ_only_at(a, b, route) { written(rules, :source(a)) == written(rules, :source(b)) }
    }
  }
}

// Whether two values are the same but for what's at this route, which may be anything or absent,
// and may differ in every item of a list on the way.
pub spec fn differ_only_at(a: Tree, b: Tree, route: [Step]) -> Bool {
  step = route.first() else return true
  a == b or match step {
    :field(name) => a is :object(_)
      and b is :object(_)
      and differ_only_at(field_of(a, name), field_of(b, name), route[1..])
      and every other: Text { other == name or field_of(a, other) == field_of(b, other) }
    :item => a is :list(a_items)
      and b is :list(b_items)
      and a_items.size == b_items.size
      and every i in 0..a_items.size { differ_only_at(a_items[i], b_items[i], route[1..]) }
  }
}

pub proof fn unused_part_has_no_effect(route: [Step], source: Kind, rules: [Rule]) {
  require uses.is_unused_inside(route, [], source, rules)
  claim has_no_effect(route, rules)

  unused_part_is_unseen(route, [], source, rules)
  prove every a: Tree {
    every b: Tree {
      if differ_only_at(a, b, route) { written(rules, :source(a)) == written(rules, :source(b)) }
    }
  } by {
    rules_agree(rules, [], :source(a), :source(b), route)
  }
}

// Whether a use would show what's at the route.
spec fn sees(use: Use, route: [Step]) -> Bool {
  match use {
    :reached(used) => used == route
    :taken(used) => used.is_prefix_of(route) and used != route
  }
}

proof fn unused_part_is_unseen(route: [Step], at: [Step], kind: Kind, rules: [Rule]) {
  claim if uses.is_unused_inside(route, at, kind, rules) { is_unseen_inside(route, at, rules) }

  if kind is :list(item) { unused_part_is_unseen(route, at + [:item], item.kind, rules) }

  if kind is :record(schema) {
    prove every name, shape in schema {
      if uses.is_unused_inside(route, at + [:field(name)], shape.kind, rules) {
        is_unseen_inside(route, at + [:field(name)], rules)
      }
    } by {
      unused_part_is_unseen(route, at + [:field(name)], shape.kind, rules)
    }
  }
}

spec fn is_unseen_inside(route: [Step], at: [Step], rules: [Rule]) -> Bool {
  at.size < route.size
    and at.is_prefix_of(route)
    and not uses.rules_make(rules, [], :reached(route))
    and every size in at.size..route.size { not uses.rules_make(rules, [], :taken(route[..size])) }
}

// The same as `differ_only_at`, for the values that two documents have at the route `at`.
spec fn are_alike(a: Tree, b: Tree, at: [Step], route: [Step]) -> Bool {
  a == b or (at.is_prefix_of(route) and differ_only_at(a, b, route[at.size..]))
}

spec fn inputs_are_alike(lists: [NamedList], a: Input, b: Input, route: [Step]) -> Bool {
  not route.is_empty()
    and are_alike(a.source_value(), b.source_value(), [], route)
    and every name: Text {
      are_alike(a.value_named(name), b.value_named(name), uses.route_named(name, lists), route)
    }
}

// Each lemma from here on takes one part of a mapping. If no use that it makes sees the route, it
// comes out the same for two inputs that differ only there.

proof fn rules_agree(rules: [Rule], lists: [NamedList], a: Input, b: Input, route: [Step]) {
  require inputs_are_alike(lists, a, b, route)
  require every use: Use {
    not (uses.rules_make(rules, lists, use) and sees(use, route))
  }

  claim written(rules, a) == written(rules, b)

  prove every rule in rules { written_by(rule, a) == written_by(rule, b) } by {
    rule_agrees(rule, lists, a, b, route)
  }
}

proof fn rule_agrees(rule: Rule, lists: [NamedList], a: Input, b: Input, route: [Step]) {
  require inputs_are_alike(lists, a, b, route)
  require every use: Use { not (uses.rule_makes(rule, lists, use) and sees(use, route)) }
  claim written_by(rule, a) == written_by(rule, b)

  match rule {
    :set(_, value) => expression_agrees(value, lists, a, b, route)
    :when(condition, then, otherwise) => {
      condition_agrees(condition, lists, a, b, route)
      rules_agree(then, lists, a, b, route)
      rules_agree(otherwise, lists, a, b, route)
    }
    :copy_fields(copying) => {
      path_agrees(copying.record, lists, a, b, route)
      at = route_of(copying.record, lists)
      prove every name in copying.fields { not (at + [:field(name)]).is_prefix_of(route) } by {
        // The field is taken whole, so the route can't lead to it or inside it.
        prove uses.rule_makes(rule, lists, :reached(at + [:field(name)]))
        prove uses.rule_makes(rule, lists, :taken(at + [:field(name)]))
      }

      copies_agree(
        copying.fields,
        a.value_at(copying.record),
        b.value_at(copying.record),
        at,
        route,
      )
    }
  }
}

proof fn copies_agree(names: [Text], a: Tree, b: Tree, at: [Step], route: [Step]) {
  require at != route, are_alike(a, b, at, route)
  require every name in names { not (at + [:field(name)]).is_prefix_of(route) }
  claim meaning.copied(names, a) == meaning.copied(names, b)

  if names.last() is some(name) { copies_agree(names[..names.size - 1], a, b, at, route) }
}

proof fn expression_agrees(
  expression: Expression,
  lists: [NamedList],
  a: Input,
  b: Input,
  route: [Step],
) {
  require inputs_are_alike(lists, a, b, route)
  require every use: Use {
    not (uses.expression_makes(expression, lists, use) and sees(use, route))
  }

  claim given(expression, a) == given(expression, b)

  match expression {
    :move(path) | :lookup(path, _) => {
      path_agrees(path, lists, a, b, route)

      // The value is taken whole, so the route can't lead inside it.
      prove uses.expression_makes(expression, lists, :taken(route_of(path, lists)))
    }
    :constant(_) => {}
    :fallback(first, second) => {
      expression_agrees(first, lists, a, b, route)
      expression_agrees(second, lists, a, b, route)
    }
    :list(items) => {
      prove every item in items { given(item, a) == given(item, b) } by {
        expression_agrees(item, lists, a, b, route)
      }
    }
    :record(rules) => rules_agree(rules, lists, a, b, route)
    :choice(condition, then, otherwise) => {
      condition_agrees(condition, lists, a, b, route)
      expression_agrees(then, lists, a, b, route)
      expression_agrees(otherwise, lists, a, b, route)
    }
    :join(operand, _) | :number(operand) | :first(operand) | :flatten(operand) | :sum(operand) =>
      expression_agrees(operand, lists, a, b, route)
    :each(each) => {
      path_agrees(each.list, lists, a, b, route)
      if a.value_at(each.list) is :list(a_items) and b.value_at(each.list) is :list(b_items) {
        items_agree(each, a_items, b_items, lists, a, b, route)
      }
    }
    :count(count) => {
      path_agrees(count.list, lists, a, b, route)
      if a.value_at(count.list) is :list(a_items) and b.value_at(count.list) is :list(b_items) {
        counts_agree(count, a_items, b_items, lists, a, b, route)
      }
    }
  }
}

proof fn items_agree(
  each: PerItem,
  a_items: [Tree],
  b_items: [Tree],
  lists: [NamedList],
  a: Input,
  b: Input,
  route: [Step],
) {
  require inputs_are_alike(lists, a, b, route)
  require every use: Use {
    not (uses.expression_makes(:each(each), lists, use) and sees(use, route))
  }

  require a_items.size == b_items.size and every i in 0..a_items.size {
    are_alike(a_items[i], b_items[i], route_of(each.list, lists) + [:item], route)
  }

  claim given_for_items(each, a_items, a) == given_for_items(each, b_items, b)

  if not a_items.is_empty() {
    last = a_items.size - 1
    items_agree(each, a_items[..last], b_items[..last], lists, a, b, route)

    inside = lists + [NamedList { name: each.name, route: route_of(each.list, lists) }]
    a_inside = Input.item(each.name, a_items[last], a)
    b_inside = Input.item(each.name, b_items[last], b)
    condition_agrees(each.condition, inside, a_inside, b_inside, route)
    expression_agrees(each.item, inside, a_inside, b_inside, route)
  }
}

proof fn counts_agree(
  count: Count,
  a_items: [Tree],
  b_items: [Tree],
  lists: [NamedList],
  a: Input,
  b: Input,
  route: [Step],
) {
  require inputs_are_alike(lists, a, b, route)
  require every use: Use {
    not (uses.expression_makes(:count(count), lists, use) and sees(use, route))
  }

  require a_items.size == b_items.size and every i in 0..a_items.size {
    are_alike(a_items[i], b_items[i], route_of(count.list, lists) + [:item], route)
  }

  claim counted(count, a_items, a) == counted(count, b_items, b)

  if not a_items.is_empty() {
    last = a_items.size - 1
    counts_agree(count, a_items[..last], b_items[..last], lists, a, b, route)

    inside = lists + [NamedList { name: count.name, route: route_of(count.list, lists) }]
    a_inside = Input.item(count.name, a_items[last], a)
    b_inside = Input.item(count.name, b_items[last], b)
    condition_agrees(count.condition, inside, a_inside, b_inside, route)
  }
}

proof fn condition_agrees(
  condition: Condition,
  lists: [NamedList],
  a: Input,
  b: Input,
  route: [Step],
) {
  require inputs_are_alike(lists, a, b, route)
  require every use: Use {
    not (uses.condition_makes(condition, lists, use) and sees(use, route))
  }

  claim passes(condition, a) == passes(condition, b)

  match condition {
    :present(path) | :equals(path, _) => path_agrees(path, lists, a, b, route)
    :negated(inner) => condition_agrees(inner, lists, a, b, route)
    :all_of(parts) | :any_of(parts) => {
      prove every part in parts { passes(part, a) == passes(part, b) } by {
        condition_agrees(part, lists, a, b, route)
      }
    }
  }
}

proof fn path_agrees(path: [Text], lists: [NamedList], a: Input, b: Input, route: [Step]) {
  require inputs_are_alike(lists, a, b, route), not uses.path_makes(path, lists, :reached(route))
  claim route_of(path, lists) != route
  claim are_alike(a.value_at(path), b.value_at(path), route_of(path, lists), route)

  if path.size > 1 {
    holder = path[..path.size - 1]
    path_agrees(holder, lists, a, b, route)
  }
}

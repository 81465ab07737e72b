// Which fields each copy takes, for proofs. The resolver is proved to fill in just these, and to
// change nothing else. The other definitions are about rules that have been resolved.
import ../scopes { Scope }
import ../shapes { Kind, Schema }
import ../syntax { Expression, PerItem, Rule }

// These rules, which build a record of this schema, with the fields of each copy filled in.
pub spec fn resolved(rules: [Rule], schema: Schema, scope: Scope) -> [Rule] {
  rules.map(rule => resolved_rule(rule, schema, scope))
}

pub spec fn resolved_rule(rule: Rule, schema: Schema, scope: Scope) -> Rule {
  match rule {
    :set(name, value) => {
      shape = schema.get(name) else return rule
      :set(name, resolved_value(value, shape.kind, scope))
    }
    :when(condition, then, otherwise) =>
      :when(condition, resolved(then, schema, scope), resolved(otherwise, schema, scope))
    :copy_fields(copying) => {
      found = scope.shape_at(copying.record) else return rule
      :record(source) = found.kind else return rule
      :copy_fields(copying.between(source, schema))
    }
  }
}

// The same, for all or part of the value of a target's field of this kind.
pub spec fn resolved_value(value: Expression, field: Kind, scope: Scope) -> Expression {
  match value {
    :move(_) | :constant(_) | :lookup(_, _) | :count(_) => value
    :fallback(first, second) =>
      :fallback(resolved_value(first, field, scope), resolved_value(second, field, scope))
    :list(items) => :list(items.map(item => resolved_value(item, field, scope)))
    :record(rules) => {
      schema = record_inside_lists(field) else return value
      :record(resolved(rules, schema, scope))
    }
    :choice(condition, then, otherwise) => :choice(
      condition,
      resolved_value(then, field, scope),
      resolved_value(otherwise, field, scope),
    )
    :join(parts, separator) => :join(resolved_value(parts, field, scope), separator)
    :each(each) => {
      found = scope.shape_at(each.list) else return value
      :list(item_shape) = found.kind else return value
      item = resolved_value(each.item, field, :item(each.name, item_shape, each.list, scope))
      :each(PerItem { ..each, item })
    }
    :number(text) => :number(resolved_value(text, field, scope))
    :first(list) => :first(resolved_value(list, field, scope))
    :flatten(lists) => :flatten(resolved_value(lists, field, scope))
    :sum(list) => :sum(resolved_value(list, field, scope))
  }
}

// The record that a kind is, or that's inside its lists.
spec fn record_inside_lists(kind: Kind) -> Schema? {
  if kind is :list(item) { return record_inside_lists(item.kind) }
  if kind is :record(schema) { schema } else { none }
}

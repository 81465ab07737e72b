// Works out which fields each copy takes. That's done once, before the check, so that converting a
// document needs no schema. What can't be worked out is left as it is, for the check to refuse.
import ./scopes { Scope }
import ./shapes { Kind, Schema }
import ./specs/copy_choice { resolved, resolved_rule, resolved_value }
import ./syntax { Expression, FieldLists, PerItem, Rule }

// Resolves the rules that build a record of this schema.
pub fn resolve(take rules: List<Rule>, schema: Schema, scope: Scope) -> List<Rule> {
  claim identical(result, resolved(old rules, schema, scope))

  // Looking for a copy costs far less than following the schemas does.
  if not rules_have_copy(rules) { return rules }

  var lists = FieldLists()
  resolve_rules(rules, schema, scope, edit lists)
}

// allow(may-not-terminate): `check` calls this, and is proved to end.
fn resolve_rules(
  rules: [Rule],
  schema: Schema,
  scope: Scope,
  edit lists: FieldLists,
) -> List<Rule> {
  claim identical(result, resolved(rules, schema, scope))

  rules.map(rule => resolve_rule(rule, schema, scope, edit lists))
}

fn resolve_rule(rule: Rule, schema: Schema, scope: Scope, edit lists: FieldLists) -> Rule {
  claim identical(result, resolved_rule(rule, schema, scope))

  match rule {
    :set(name, value) => {
      shape = schema.get(name) else return rule
      :set(name, resolve_value(value, shape.kind, scope, edit lists))
    }
    :when(condition, then, otherwise) => :when(
      condition,
      resolve_rules(then, schema, scope, edit lists),
      resolve_rules(otherwise, schema, scope, edit lists),
    )
    :copy_fields(copying) => {
      found = scope.find(copying.record) else return rule
      :record(source) = found.shape.kind else return rule
      :copy_fields(copying.resolve(source, schema, edit lists))
    }
  }
}

// `field` is the kind of the target's field that the value is for, or is a part of.
fn resolve_value(
  value: Expression,
  field: Kind,
  scope: Scope,
  edit lists: FieldLists,
) -> Expression {
  claim identical(result, resolved_value(value, field, scope))

  match value {
    :move(_) | :constant(_) | :lookup(_, _) | :count(_) => value
    :fallback(first, second) => :fallback(
      resolve_value(first, field, scope, edit lists),
      resolve_value(second, field, scope, edit lists),
    )
    :list(items) => :list(items.map(item => resolve_value(item, field, scope, edit lists)))
    :record(rules) => resolve_record(rules, field, scope, edit lists)
    :choice(condition, then, otherwise) => :choice(
      condition,
      resolve_value(then, field, scope, edit lists),
      resolve_value(otherwise, field, scope, edit lists),
    )
    :join(parts, separator) => :join(resolve_value(parts, field, scope, edit lists), separator)
    :each(each) => {
      found = scope.find(each.list) else return value
      :list(item) = found.shape.kind else return value
      :each(PerItem {
        ..each,
        item: resolve_value(each.item, field, :item(each.name, item, each.list, scope), edit lists),
      })
    }
    :number(text) => :number(resolve_value(text, field, scope, edit lists))
    :first(list) => :first(resolve_value(list, field, scope, edit lists))
    :flatten(inner) => :flatten(resolve_value(inner, field, scope, edit lists))
    :sum(list) => :sum(resolve_value(list, field, scope, edit lists))
  }
}

// A field has room for only one kind of record, however many lists are around it.
fn resolve_record(
  rules: List<Rule>,
  field: Kind,
  scope: Scope,
  edit lists: FieldLists,
) -> Expression {
  claim identical(result, resolved_value(:record(rules), field, scope))

  match field {
    :record(schema) => :record(resolve_rules(rules, schema, scope, edit lists))
    :list(item) => resolve_record(rules, item.kind, scope, edit lists)
    else => :record(copy rules)
  }
}

fn rules_have_copy(rules: [Rule]) -> Bool {
  claim result or every schema: Schema {
    every scope: Scope { identical(resolved(rules, schema, scope), rules) }
  }

  rules.any(rule => match rule {
    :set(_, value) => value_has_copy(value)
    :when(_, then, otherwise) => rules_have_copy(then) or rules_have_copy(otherwise)
    :copy_fields(_) => true
  })
}

fn value_has_copy(expression: Expression) -> Bool {
  claim result or every field: Kind {
    every scope: Scope {
      identical(resolved_value(expression, field, scope), expression)
    }
  }

  match expression {
    :move(_) | :constant(_) | :lookup(_, _) | :count(_) => false
    :fallback(first, second) | :choice(_, first, second) =>
      value_has_copy(first) or value_has_copy(second)
    :list(items) => items.any(item => value_has_copy(item))
    :record(rules) => rules_have_copy(rules)
    :join(operand, _) | :number(operand) | :first(operand) | :flatten(operand) | :sum(operand) =>
      value_has_copy(operand)
    :each(each) => value_has_copy(each.item)
  }
}

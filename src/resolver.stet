// Works out which fields each copy takes. That's done once, before the check, so that converting a
// document needs no schema. What can't be worked out is left as it is, for the check to refuse.
import ./scopes { Scope }
import ./shapes { Kind, Schema }
import ./syntax { Expression, FieldLists, Rule }

// Resolves the rules that build a record of this schema.
pub fn resolve(take rules: List<Rule>, schema: Schema, scope: Scope) -> List<Rule> {
  // Looking for a copy costs far less than following the schemas does.
  if not has_copy(rules) { return rules }

  var lists = FieldLists()
  resolve_rules(edit rules, schema, scope, edit lists)
  rules
}

fn resolve_rules(edit rules: List<Rule>, schema: Schema, scope: Scope, edit lists: FieldLists) {
  for edit rule in rules { resolve_rule(edit rule, schema, scope, edit lists) }
}

fn resolve_rule(edit rule: Rule, schema: Schema, scope: Scope, edit lists: FieldLists) {
  match edit rule {
    :set(name, value) => if schema.get(name) is some(shape) {
      resolve_expression(edit value, shape.kind, scope, edit lists)
    }
    :when(_, then, otherwise) => {
      resolve_rules(edit then, schema, scope, edit lists)
      resolve_rules(edit otherwise, schema, scope, edit lists)
    }
    :copy_fields(copying) => if scope.find(copying.record) is some(found)
        and found.shape.kind is :record(source) {
      copying.resolve(source, schema, edit lists)
    }
  }
}

// `field` is the kind of the target's field that the expression is for, or is a part of.
fn resolve_expression(
  edit expression: Expression,
  field: Kind,
  scope: Scope,
  edit lists: FieldLists,
) {
  match edit expression {
    :move(_) | :constant(_) | :lookup(_, _) | :count(_) => {}
    :fallback(first, second) | :choice(_, first, second) => {
      resolve_expression(edit first, field, scope, edit lists)
      resolve_expression(edit second, field, scope, edit lists)
    }
    :list(items) => for edit item in items {
      resolve_expression(edit item, field, scope, edit lists)
    }
    :record(rules) => if record_in(field) is some(schema) {
      resolve_rules(edit rules, schema, scope, edit lists)
    }
    :join(operand, _) | :number(operand) | :first(operand) | :flatten(operand) | :sum(operand) =>
      resolve_expression(edit operand, field, scope, edit lists)
    :each(each) => if scope.find(each.list) is some(found) and found.shape.kind is :list(item) {
      resolve_expression(edit each.item, field, :item(each.name, item, scope), edit lists)
    }
  }
}

// A field has room for only one kind of record, however many lists are around it.
fn record_in(field: Kind) -> read Schema? {
  match field {
    :record(schema) => schema
    :list(item) => record_in(item.kind)
    else => none
  }
}

fn has_copy(rules: [Rule]) -> Bool {
  rules.any(rule => match rule {
    :set(_, value) => holds_copy(value)
    :when(_, then, otherwise) => has_copy(then) or has_copy(otherwise)
    :copy_fields(_) => true
  })
}

fn holds_copy(expression: Expression) -> Bool {
  match expression {
    :move(_) | :constant(_) | :lookup(_, _) | :count(_) => false
    :fallback(first, second) | :choice(_, first, second) => holds_copy(first) or holds_copy(second)
    :list(items) => items.any(item => holds_copy(item))
    :record(rules) => has_copy(rules)
    :join(operand, _) | :number(operand) | :first(operand) | :flatten(operand) | :sum(operand) =>
      holds_copy(operand)
    :each(each) => holds_copy(each.item)
  }
}

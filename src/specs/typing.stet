// The rules that a mapping has to follow, for proofs. The checker is proved to accept just the
// mappings that follow them, and the converter to get those right.
import json { Tree }
import ../numbers
import ../origins { Origin }
import ../scopes { Scope }
import ../shapes { Kind, Schema, Shape, is_decimal_text, is_integer }
import ../syntax { Condition, Count, Expression, FieldCopy, PerItem, Rule, Table }
import ./validity { conforms }

// Whether these rules build a record of this schema.
pub spec fn builds(rules: [Rule], schema: Schema, scope: Scope) -> Bool {
  are_sound(rules, schema, scope)
    and every name, shape in schema { shape.is_optional or must_write(rules, name) }
}

// Whether each rule is sound, and no two of them may write the same field.
pub spec fn are_sound(rules: [Rule], schema: Schema, scope: Scope) -> Bool {
  (every rule in rules { is_sound(rule, schema, scope) }) and every j in 0..rules.size {
    every i in 0..j {
      every name: Text {
        not (may_write(rules[i], name) and may_write(rules[j], name))
      }
    }
  }
}

pub spec fn is_sound(rule: Rule, schema: Schema, scope: Scope) -> Bool {
  match rule {
    :set(name, value) => schema.get(name) is some(shape) and gives(value, shape, scope)
    :when(condition, then, otherwise) => is_testable(condition, scope)
      and are_sound(then, schema, :branch(condition, true, scope))
      and are_sound(otherwise, schema, :branch(condition, false, scope))
    :copy_fields(copying) => can_copy(copying, schema, scope)
  }
}

pub spec fn can_copy(copying: FieldCopy, schema: Schema, scope: Scope) -> Bool {
  scope.shape_at(copying.record) is some(found)
    and found.kind is :record(fields)
    and (every name in copying.except { fields.has(name) })
    and not copying.fields.is_empty()
    and every name in copying.fields { can_copy_field(name, copying.record, schema, scope) }
}

pub spec fn can_copy_field(name: Str, path: [Text], schema: Schema, scope: Scope) -> Bool {
  record = scope.shape_at(path) else return false
  found = scopes.shape_inside(record, name) else return false
  wanted = schema.get(name) else return false

  origin: Origin = if path.is_empty() and not scope.is_hidden(name) {
    :path([name])
  } else {
    :field(name, :path(path))
  }

  is_present = origin.is_guarded(scope) or (scope.is_certain(path) and not found.is_optional)
  (wanted.is_optional or is_present) and fits(found.kind, wanted.kind, origin, scope)
}

pub spec fn may_write(rule: Rule, name: Str) -> Bool {
  match rule {
    :set(field, _) => field == name
    :when(_, then, otherwise) => (any inner in then { may_write(inner, name) })
      or any inner in otherwise { may_write(inner, name) }
    :copy_fields(copying) => copying.fields.has(name)
  }
}

pub spec fn must_write(rules: [Rule], name: Str) -> Bool {
  any rule in rules { always_writes(rule, name) }
}

pub spec fn always_writes(rule: Rule, name: Str) -> Bool {
  match rule {
    :set(field, _) => field == name
    :when(_, then, otherwise) => must_write(then, name) and must_write(otherwise, name)
    :copy_fields(copying) => copying.fields.has(name)
  }
}

pub spec fn is_testable(condition: Condition, scope: Scope) -> Bool {
  match condition {
    :present(path) => scope.shape_at(path) is not none
    :equals(path, value) => scope.shape_at(path) is some(shape)
      and shape.kind is not :list(_) | :record(_)
      and may_equal(shape.kind, value)
    :negated(inner) => is_testable(inner, scope)
    :all_of(parts) | :any_of(parts) => every part in parts { is_testable(part, scope) }
  }
}

// Whether some value of this kind equals this one. Numbers are equal whatever their spelling.
pub spec fn may_equal(kind: Kind, value: Tree) -> Bool {
  match kind {
    :integer => value is :number(number) and numbers.is_whole(number)
    :decimal => value is :number(_)
    else => conforms(value, Shape { kind })
  }
}

// Whether an expression gives a value of the shape that's wanted.
pub spec fn gives(expression: Expression, wanted: Shape, scope: Scope) -> Bool {
  match expression {
    :move(path) => scope.shape_at(path) is some(found)
      and (wanted.is_optional or scope.is_certain(path))
      and fits(found.kind, wanted.kind, :path(path), scope)
    :constant(value) => conforms(value, wanted)
    :fallback(first, second) =>
      gives(first, Shape { ..wanted, is_optional: true }, scope) and gives(second, wanted, scope)
    :list(items) => wanted.kind is :list(shape)
      and every item in items { gives(item, shape, scope) }
    :record(rules) => wanted.kind is :record(schema) and builds(rules, schema, scope)
    :choice(condition, then, otherwise) => is_testable(condition, scope)
      and gives(then, wanted, :branch(condition, true, scope))
      and gives(otherwise, wanted, :branch(condition, false, scope))
    :lookup(path, table) => lookup_gives(path, table, wanted, scope)
    :join(parts, _) =>
      wanted.kind is :text | :scalar and gives(parts, scalars(wanted.is_optional), scope)
    :each(each) => each_gives(each, wanted, scope)
    :number(text) => wanted.kind is :decimal | :number | :scalar
      and gives(text, decimal_text(wanted.is_optional), scope)
    :count(count) => count_gives(count, wanted, scope)
    :first(list) => wanted.is_optional and gives(list, list_of(wanted), scope)
    :flatten(lists) => wanted.kind is :list(_) and gives(lists, list_of(wanted), scope)
    :sum(list) =>
      wanted.kind is :integer | :decimal | :number | :scalar and gives(list, addends(wanted), scope)
  }
}

pub spec fn scalars(is_optional: Bool) -> Shape {
  Shape { kind: :list(Shape { kind: :scalar }), is_optional }
}

pub spec fn decimal_text(is_optional: Bool) -> Shape { Shape { kind: :decimal_text, is_optional } }

// A list whose items have this shape or are absent. It's optional if the shape is.
pub spec fn list_of(shape: Shape) -> Shape {
  Shape { ..shape, kind: :list(Shape { ..shape, is_optional: true }) }
}

// The list that a sum of this shape needs.
pub spec fn addends(sum: Shape) -> Shape {
  Shape {
    ..sum,
    kind: :list(Shape { kind: if sum.kind is :integer { :integer } else { :decimal } }),
  }
}

pub spec fn each_gives(each: PerItem, wanted: Shape, scope: Scope) -> Bool {
  found = scope.shape_at(each.list) else return false
  :list(item_shape) = found.kind else return false
  :list(wanted_item) = wanted.kind else return false

  item_scope = Scope.item(each.name, item_shape, each.list, scope)
  (wanted.is_optional or scope.is_certain(each.list))
    and is_testable(each.condition, item_scope)
    and gives(each.item, wanted_item, :branch(each.condition, true, item_scope))
}

pub spec fn count_gives(count: Count, wanted: Shape, scope: Scope) -> Bool {
  found = scope.shape_at(count.list) else return false
  :list(item_shape) = found.kind else return false

  wanted.kind is :integer | :decimal | :number | :scalar
    and (wanted.is_optional or scope.is_certain(count.list))
    and is_testable(count.condition, :item(count.name, item_shape, count.list, scope))
}

pub spec fn lookup_gives(path: [Text], table: Table, wanted: Shape, scope: Scope) -> Bool {
  scope.shape_at(path) is some(found)
    and found.kind is :text | :decimal_text | :one_of(_) | :integer | :boolean
    and (every key, value in table { is_key_of(key, found.kind) and conforms(value, wanted) })
    and (wanted.is_optional or (scope.is_certain(path) and covers(table, found.kind)))
}

pub spec fn is_key_of(key: Str, kind: Kind) -> Bool {
  match kind {
    :one_of(options) => options.has(key)
    :boolean => key == "true" or key == "false"
    :integer => json.Number.of(key) is some(number) and is_integer(number) and key != "-0"
    :decimal_text => is_decimal_text(key)
    else => true
  }
}

pub spec fn covers(table: Table, kind: Kind) -> Bool {
  match kind {
    :one_of(options) => every option in options { table.has(option) }
    :boolean => table.has("true") and table.has("false")
    else => false
  }
}

// Whether a value of one kind can be moved to a place for another.
pub spec fn fits(found: Kind, wanted: Kind, origin: Origin, scope: Scope) -> Bool {
  match found {
    :text => wanted is :text | :scalar
    :integer => wanted is :integer | :decimal | :number | :scalar
    :decimal => wanted is :decimal | :number | :scalar
    :decimal_text => wanted is :decimal_text | :text | :scalar
    :number => wanted is :number | :scalar
    :boolean => wanted is :boolean | :scalar
    :scalar => wanted is :scalar
    :one_of(options) => wanted is :text | :scalar
      or (wanted is :one_of(allowed) and every option in options { allowed.has(option) })
    :list(item) =>
      wanted is :list(wanted_item) and shape_fits(item, wanted_item, :item(origin), scope)
    :record(schema) =>
      wanted is :record(wanted_schema) and schema_fits(schema, wanted_schema, origin, scope)
  }
}

pub spec fn shape_fits(found: Shape, wanted: Shape, origin: Origin, scope: Scope) -> Bool {
  (wanted.is_optional or not found.is_optional or origin.is_guarded(scope))
    and fits(found.kind, wanted.kind, origin, scope)
}

pub spec fn schema_fits(found: Schema, wanted: Schema, origin: Origin, scope: Scope) -> Bool {
  (every name, shape in found {
    wanted.get(name) is some(place) and shape_fits(shape, place, :field(name, origin), scope)
  }) and every name, shape in wanted { shape.is_optional or found.has(name) }
}

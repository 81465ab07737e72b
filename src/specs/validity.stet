// What it means for a JSON value to match a schema, and which part of it a schema lists.
import json { Tree }
import ../shapes { Kind, Schema, Shape, is_decimal, is_decimal_text, is_integer }

// Whether a value has a shape. This is what "valid" means in every claim of the package.
pub spec fn conforms(value: Tree, shape: Shape) -> Bool {
  if value is :null { return shape.is_optional }

  match shape.kind {
    :text => value is :text(_)
    :integer => value is :number(number) and is_integer(number)
    :decimal => value is :number(number) and is_decimal(number)
    :decimal_text => value is :text(text) and is_decimal_text(text)
    :number => value is :number(_)
    :boolean => value is :bool(_)
    :scalar => value is :text(_) | :number(_) | :bool(_)
    :one_of(options) => value is :text(text) and options.has(text)
    :list(item_shape) => value is :list(items)
      and every item in items { conforms(item, item_shape) }
    :record(schema) => is_record_of(value, schema)
  }
}

// Whether a value is an object that has each field as the schema describes it, and no other.
pub spec fn is_record_of(value: Tree, schema: Schema) -> Bool {
  value is :object(fields)
    and (every name in fields.names { schema.has(name) })
    and every name, shape in schema { conforms(field_of(value, name), shape) }
}

pub spec fn field_of(value: Tree, name: Str) -> Tree { value.member_named(name) else :null }

pub spec fn has(value: Tree, name: Str) -> Bool { value.member_named(name) is not none }

// Whether `kept` has each field of `value` that the kind lists and no other, at any depth, and is
// otherwise the same.
pub spec fn is_known_part(kept: Tree, value: Tree, kind: Kind) -> Bool {
  if value is :list(items) and kind is :list(shape) {
    kept is :list(kept_items)
      and kept_items.size == items.size
      and every i in 0..items.size { is_known_part(kept_items[i], items[i], shape.kind) }
  } else if value is :object(_) and kind is :record(schema) {
    kept is :object(_)
      and (every name: Text { has(kept, name) == (has(value, name) and schema.has(name)) })
      and every name, shape in schema {
        is_known_part(field_of(kept, name), field_of(value, name), shape.kind)
      }
  } else {
    kept == value
  }
}

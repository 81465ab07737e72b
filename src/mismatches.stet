// Finds where a JSON value departs from its shape.
import json { Tree }
import ./places { field_place, item_place, join_places, place_or_whole }
import ./shapes { Kind, Outline, Schema, Shape, field, is_decimal, is_decimal_text, is_integer }
import ./specs/validity { conforms, is_record_of }

// Where a value departs from its shape, as in `lines[2].sku`, and how. The place is empty if it's
// the value as a whole.
pub data Mismatch { at: Text = "", fault: Fault }

// Only JSON text can have a name that's `repeated`.
pub type Fault = absent | unknown_field | expected(Outline) | repeated

Mismatch is Shown {
  fn text(self) -> Text {
    subject = place_or_whole(@at, :value)
    match @fault {
      :absent => "{subject} is required"
      :unknown_field => "{subject} isn't in the schema"
      :expected(kind) => "{subject} must be {kind}"
      :repeated => "{subject} is repeated"
    }
  }
}

// Returns the same mismatch, as seen from the value that holds this one at `outer`.
pub fn Mismatch.inside(take self, outer: Str) -> Mismatch {
  Mismatch { at: join_places(outer, @at), fault: @fault }
}

// Returns the first place where the value departs from the shape.
pub inline fn find_mismatch(value: Tree, shape: Shape) -> Mismatch? {
  decreases (value.weight(), 2)
  claim (result is none) == conforms(value, shape)

  if value is :null and shape.is_optional { none } else { find_kind_mismatch(value, shape.kind) }
}

// The same, for a value that's required.
pub fn find_kind_mismatch(value: Tree, kind: Kind) -> Mismatch? {
  decreases (value.weight(), 1)
  claim (result is none) == conforms(value, Shape { kind })

  match (value, kind) {
    (:null, _) => Mismatch { fault: :absent }
    (:text(_), :text | :scalar) => none
    (:text(text), :one_of(options)) if options.has(text) => none
    (:number(_), :number | :scalar) => none
    (:number(number), :integer) if is_integer(number) => none
    (:number(number), :decimal) if is_decimal(number) => none
    (:text(text), :decimal_text) if is_decimal_text(text) => none
    (:bool(_), :boolean | :scalar) => none
    (:list(items), :list(item_shape)) => find_item_mismatch(items, item_shape)
    (_, :record(schema)) => find_record_mismatch(value, schema)
    else => Mismatch { fault: :expected(kind.outline()) }
  }
}

fn find_item_mismatch(items: [Tree], shape: Shape) -> Mismatch? {
  decreases (items.sum(item => item.weight()), 3)
  claim (result is none) == every item in items { conforms(item, shape) }

  for index, item in items {
    if find_mismatch(item, shape) is some(mismatch) {
      return mismatch.inside(item_place("", index))
    }
  }

  none
}

fn find_record_mismatch(value: Tree, schema: Schema) -> Mismatch? {
  decreases (value.weight(), 0)
  claim (result is none) == is_record_of(value, schema)

  :object(fields) = value else return Mismatch { fault: :expected(:record) }
  for name in fields.names {
    if not schema.has(name) {
      return Mismatch { at: field_place("", name), fault: :unknown_field }
    }
  }

  for name, shape in schema {
    if find_mismatch(field(value, name), shape) is some(mismatch) {
      return mismatch.inside(field_place("", name))
    }
  }

  none
}

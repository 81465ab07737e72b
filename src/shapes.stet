// Schemas, and what it means for a JSON value to match one.
import json { Tree }
import ./places { field_place, item_place, join_places, place_or_whole }
import ./quoting { quote }

// The fields of a record, by name.
pub type Schema = Map<Text, Shape>

// What a field or a list's item may hold. An optional one may be absent, which is missing or null.
pub data Shape { kind: Kind, is_optional: Bool = false }

pub type Kind =
  | text
  | integer       // A number of any size that's written with no fraction or exponent.
  | decimal       // A number of any length that's written with no exponent.
  | decimal_text  // Text that's exactly such a number, as in "19.90".
  | number
  | boolean
  | scalar  // Any text, number or boolean.
  | one_of(Set<Text>)
  | list(Shape)
  | record(Schema)

pub fn required(take kind: Kind) -> Shape { Shape { kind } }

pub fn optional(take kind: Kind) -> Shape { Shape { kind, is_optional: true } }

// As much of a kind as a message tells. Problems and mismatches hold this and never a Kind, since
// there may be thousands of them about one large kind.
pub type Outline =
  | text
  | integer
  | decimal
  | decimal_text
  | number
  | boolean
  | scalar
  | one_of(first_options: List<Text>, count: Size)
  | list
  | record

const options_shown = 10

pub fn Kind.outline(self) -> Outline {
  match self {
    :text => :text
    :integer => :integer
    :decimal => :decimal
    :decimal_text => :decimal_text
    :number => :number
    :boolean => :boolean
    :scalar => :scalar
    :one_of(options) => {
      var first = List<Text>()
      for option in options {
        if first.size == options_shown { break }
        first.push(option)
      }

      :one_of(first, options.size)
    }
    :list(_) => :list
    :record(_) => :record
  }
}

Kind is Shown {
  fn text(self) -> Text { "{@outline()}" }
}

Outline is Shown {
  fn text(self) -> Text {
    match self {
      :text => "text"
      :integer => "an integer"
      :decimal => "a decimal"
      :decimal_text => "decimal text"
      :number => "a number"
      :boolean => "a boolean"
      :scalar => "text, a number or a boolean"
      :one_of(first, count) => {
        rest = if count > first.size { " and {count - first.size} more" } else { "" }
        "one of {first.map(option => quote(option)).join(", ")}{rest}"
      }
      :list => "a list"
      :record => "a record"
    }
  }
}

// Where a value departs from its shape, as in `lines[2].sku`, and how. The place is empty if it's
// the value as a whole.
pub data Mismatch { at: Text = "", fault: Fault }

// Only JSON text can have a name that's `repeated`.
pub type Fault = absent | unknown_field | expected(Outline) | repeated

Mismatch is Shown {
  fn text(self) -> Text {
    subject = place_or_whole(@at, :value)
    match @fault {
      :absent => "{subject} is required"
      :unknown_field => "{subject} isn't in the schema"
      :expected(kind) => "{subject} must be {kind}"
      :repeated => "{subject} is repeated"
    }
  }
}

// Whether a value has a shape. This is what "valid" means in every claim of the package.
pub spec fn conforms(value: Tree, shape: Shape) -> Bool {
  if value is :null { return shape.is_optional }

  match shape.kind {
    :text => value is :text(_)
    :integer => value is :number(number) and is_integer(number)
    :decimal => value is :number(number) and is_decimal(number)
    :decimal_text => value is :text(text) and is_decimal_text(text)
    :number => value is :number(_)
    :boolean => value is :bool(_)
    :scalar => value is :text(_) | :number(_) | :bool(_)
    :one_of(options) => value is :text(text) and options.has(text)
    :list(item_shape) => value is :list(items)
      and every item in items { conforms(item, item_shape) }
    :record(schema) => is_record_of(value, schema)
  }
}

// Whether a value is an object that has each field as the schema describes it, and no other.
pub spec fn is_record_of(value: Tree, schema: Schema) -> Bool {
  value is :object(fields)
    and (every name in fields.names { schema.has(name) })
    and every name, shape in schema { conforms(field_of(value, name), shape) }
}

pub spec fn field_of(value: Tree, name: Str) -> Tree { value.member_named(name) else :null }

pub spec fn has(value: Tree, name: Str) -> Bool { value.member_named(name) is not none }

pub fn is_integer(number: json.Number) -> Bool {
  number.source.bytes.all(byte => byte.is_digit() or byte == '-')
}

pub fn is_decimal(number: json.Number) -> Bool {
  number.source.bytes.all(byte => byte is not 'e' | 'E')
}

pub fn is_decimal_text(text: Str) -> Bool {
  json.Number.of(text) is some(number) and is_decimal(number)
}

const absent: Tree = :null

// Returns a field's value without copying it, or null if there's no such field.
pub fn field(value: Tree, name: Str) -> read Tree {
  from value
  claim identical(result, field_of(value, name))

  value.get(name) else absent
}

// Returns the first place where the value departs from the shape.
pub inline fn find_mismatch(value: Tree, shape: Shape) -> Mismatch? {
  decreases (value.weight(), 2)
  claim (result is none) == conforms(value, shape)

  if value is :null and shape.is_optional { none } else { find_kind_mismatch(value, shape.kind) }
}

// The same, for a value that's required.
pub fn find_kind_mismatch(value: Tree, kind: Kind) -> Mismatch? {
  decreases (value.weight(), 1)
  claim (result is none) == conforms(value, Shape { kind })

  match (value, kind) {
    (:null, _) => Mismatch { fault: :absent }
    (:text(_), :text | :scalar) => none
    (:text(text), :one_of(options)) if options.has(text) => none
    (:number(_), :number | :scalar) => none
    (:number(number), :integer) if is_integer(number) => none
    (:number(number), :decimal) if is_decimal(number) => none
    (:text(text), :decimal_text) if is_decimal_text(text) => none
    (:bool(_), :boolean | :scalar) => none
    (:list(items), :list(item_shape)) => find_item_mismatch(items, item_shape)
    (_, :record(schema)) => find_record_mismatch(value, schema)
    else => Mismatch { fault: :expected(kind.outline()) }
  }
}

fn find_item_mismatch(items: [Tree], shape: Shape) -> Mismatch? {
  decreases (items.sum(item => item.weight()), 3)
  claim (result is none) == every item in items { conforms(item, shape) }

  for index, item in items {
    if find_mismatch(item, shape) is some(mismatch) {
      return mismatch.inside(item_place("", index))
    }
  }

  none
}

fn find_record_mismatch(value: Tree, schema: Schema) -> Mismatch? {
  decreases (value.weight(), 0)
  claim (result is none) == is_record_of(value, schema)

  :object(fields) = value else return Mismatch { fault: :expected(:record) }
  for name in fields.names {
    if not schema.has(name) {
      return Mismatch { at: field_place("", name), fault: :unknown_field }
    }
  }

  for name, shape in schema {
    if find_mismatch(field(value, name), shape) is some(mismatch) {
      return mismatch.inside(field_place("", name))
    }
  }

  none
}

// Copies a value without the fields that its kind doesn't list. Any other mismatch is left in it.
pub fn known_part(value: Tree, kind: Kind) -> Tree {
  claim is_known_part(result, value, kind)

  match (value, kind) {
    (:list(items), :list(shape)) => :list(items.map(item => known_part(item, shape.kind)))
    (:object(fields), :record(schema)) => {
      var record = json.from_members([])
      for index, name in fields.names {
        invariant record is :object(_)
        invariant every other: Text {
          has(record, other) == (fields.names[..index].has(other) and schema.has(other))
        }

        invariant every other, wanted in schema {
          if has(record, other) {
            is_known_part(field_of(record, other), field_of(value, other), wanted.kind)
          }
        }

        shape = schema.get(name) else continue
        _ = record.put(name, known_part(fields.values[index], shape.kind))
      }

      record
    }
    else => value
  }
}

// Whether `kept` has each field of `value` that the kind lists and no other, at any depth, and is
// otherwise the same.
pub spec fn is_known_part(kept: Tree, value: Tree, kind: Kind) -> Bool {
  if value is :list(items) and kind is :list(shape) {
    kept is :list(kept_items)
      and kept_items.size == items.size
      and every i in 0..items.size { is_known_part(kept_items[i], items[i], shape.kind) }
  } else if value is :object(_) and kind is :record(schema) {
    kept is :object(_)
      and (every name: Text { has(kept, name) == (has(value, name) and schema.has(name)) })
      and every name, shape in schema {
        is_known_part(field_of(kept, name), field_of(value, name), shape.kind)
      }
  } else {
    kept == value
  }
}

// Returns the same mismatch, as seen from the value that holds this one at `outer`.
pub fn Mismatch.inside(take self, outer: Str) -> Mismatch {
  Mismatch { at: join_places(outer, @at), fault: @fault }
}

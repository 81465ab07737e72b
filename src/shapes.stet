// Schemas, and the kinds of JSON value that they describe.
import json { Tree }
import ./quoting { quote }
import ./specs/validity { field_of }

// The fields of a record, by name.
pub type Schema = Map<Text, Shape>

// What a field or a list's item may hold. An optional one may be absent, which is missing or null.
pub data Shape { kind: Kind, is_optional: Bool = false }

pub type Kind =
  | text
  | integer       // A number of any size that's written with no fraction or exponent.
  | decimal       // A number of any length that's written with no exponent.
  | decimal_text  // Text that's exactly such a number, as in "19.90".
  | number
  | boolean
  | scalar  // Any text, number or boolean.
  | one_of(Set<Text>)
  | list(Shape)
  | record(Schema)

pub fn required(take kind: Kind) -> Shape { Shape { kind } }

// As much of a kind as a message tells. Problems and mismatches hold this and never a Kind, since
// there may be thousands of them about one large kind.
pub type Outline =
  | text
  | integer
  | decimal
  | decimal_text
  | number
  | boolean
  | scalar
  | one_of(first_options: List<Text>, count: Size)
  | list
  | record

const options_shown = 10

pub fn Kind.outline(self) -> Outline {
  match self {
    :text => :text
    :integer => :integer
    :decimal => :decimal
    :decimal_text => :decimal_text
    :number => :number
    :boolean => :boolean
    :scalar => :scalar
    :one_of(options) => {
      var first = List<Text>()
      for option in options {
        if first.size == options_shown { break }
        first.push(option)
      }

      :one_of(first, options.size)
    }
    :list(_) => :list
    :record(_) => :record
  }
}

Kind is Shown {
  fn text(self) -> Text { "{@outline()}" }
}

Outline is Shown {
  fn text(self) -> Text {
    match self {
      :text => "text"
      :integer => "an integer"
      :decimal => "a decimal"
      :decimal_text => "decimal text"
      :number => "a number"
      :boolean => "a boolean"
      :scalar => "text, a number or a boolean"
      :one_of(first, count) => {
        rest = if count > first.size { " and {count - first.size} more" } else { "" }
        "one of {first.map(option => quote(option)).join(", ")}{rest}"
      }
      :list => "a list"
      :record => "a record"
    }
  }
}

pub fn is_integer(number: json.Number) -> Bool {
  number.source.bytes.all(byte => byte.is_digit() or byte == '-')
}

pub fn is_decimal(number: json.Number) -> Bool {
  number.source.bytes.all(byte => byte is not 'e' | 'E')
}

pub fn is_decimal_text(text: Str) -> Bool {
  json.Number.of(text) is some(number) and is_decimal(number)
}

const absent: Tree = :null

// Returns a field's value without copying it, or null if there's no such field.
pub fn field(value: Tree, name: Str) -> read Tree {
  from value
  claim identical(result, field_of(value, name))

  value.get(name) else absent
}

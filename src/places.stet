// Spells places, such as `lines[2].sku`, for messages and for the list of unused fields. No other
// module writes a step of one.
//
//   name, .name  a field, which has no dot if it's the first step
//   ["1.5"]      a field whose name could be taken for other steps, or has a control character
//   [2]          one item of a list
//   []           any item of a list
//   [sum]        the operand of a value
//
// No two places are spelled alike. A bare name is never empty and has no dot or bracket, and what's
// in brackets is either a JSON string, digits, nothing or a bare word.
import ./quoting { is_control, quote }
import ./routes { Step }

// The values whose operand has a place of its own.
pub type Operand = join | number | count | first | flatten | sum

// What a message may call the place that has no steps.
pub table Whole | words: Str {
  text          | "the text"
  value         | "the value"
  source        | "the source"
  target        | "the target"
}

// Each `_place` function returns the place that's one step inside `outer`. Each `add_` function
// takes the same step without copying the steps before it.

pub fn field_place(outer: Str, name: Str) -> Text {
  var place = copy outer
  add_field(edit place, name)
  place
}

pub fn add_field(edit place: Text, name: Str) {
  if name.is_empty() or name.chars.any(char => char is '.' | '[' | ']' or is_control(char)) {
    place.add(quoted_step(name))
  } else {
    if not place.is_empty() { place.push('.') }
    place.add(name)
  }
}

fn quoted_step(name: Str) -> Text { "[{quote(name)}]" }

pub fn item_place(outer: Str, index: Int) -> Text { "{outer}[{index}]" }

pub fn add_item(edit place: Text, index: Int) { place.add(item_place("", index)) }

const any_item_step = "[]"

pub fn any_item_place(outer: Str) -> Text { "{outer}{any_item_step}" }

pub fn add_any_item(edit place: Text) { place.add(any_item_step) }

pub fn operand_place(outer: Str, operand: Operand) -> Text { "{outer}[{operand.name}]" }

// A table's key is always quoted, as in `table["paid"]`.
pub fn entry_place(outer: Str, key: Str) -> Text { outer + quoted_step(key) }

// Joins two parts of a place, as in `customer.name` or `lines[2]`. Either may be empty.
pub fn join_places(outer: Str, inner: Str) -> Text {
  if outer.is_empty() or inner.is_empty() or inner.starts_with("[") {
    outer + inner
  } else {
    "{outer}.{inner}"
  }
}

// Returns a place as a message shows it. A field that has the whole's words for its name is quoted.
pub fn place_or_whole(take place: Text, whole: Whole) -> Text {
  words = whole.words
  if place.is_empty() { words } else if place == words { quoted_step(words) } else { place }
}

// Spells a mapping's path into the source, as a message shows it.
pub fn path_text(path: [Text]) -> Text {
  var text = ""
  if path.first() is some(name) { add_field(edit text, name) }
  text = place_or_whole(text, :source)
  for index in 1..path.size { add_field(edit text, path[index]) }
  text
}

// Spells a route, as in `lines[].sku`.
pub fn route_text(route: [Step]) -> Text {
  var text = ""
  for step in route {
    match step {
      :field(name) => add_field(edit text, name)
      :item => add_any_item(edit text)
    }
  }

  text
}

// Tests converting JSON text whose unknown fields are to be dropped.
import json
import mappings { Mapping, Mismatch }
import ./helpers { name_mover }

// What a caller has to write for that.
fn convert_ignoring(mapping: Mapping, text: [u8]) -> Text {
  mapping.convert(mapping.without_unknown_fields(json.parse(text).tree())).json()
}

test "unknown fields are dropped, and the rest is converted or refused as usual" {
  document = `{"x":{"y":[1]},"name":"Ann \ud83d\ude00","z":null}`
  expect convert_ignoring(name_mover(), document) == `{"n":"Ann 😀"}`
  expect name_mover().convert_json(document) fails Mismatch { at: "x", fault: :unknown_field }
  expect convert_ignoring(name_mover(), `{"x":1}`) fails Mismatch { at: "name", fault: :absent }
}

test "half of a surrogate pair is refused, whether its field is moved or dropped" {
  document = each(`{"name":"Ann \ud83d","x":1}`, `{"name":"a","x":"\udc00"}`)
  expect convert_ignoring(name_mover(), document) fails json.Error { cause: :invalid, .. }
  expect convert_ignoring(name_mover(), `{"name":"\\ud83d"}`) == `{"n":"\\ud83d"}`
}

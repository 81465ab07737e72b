// Tests how messages spell the names and values that come from outside.
import mappings { Mismatch }
import ./helpers { checked, name_mover }

fn refusal(document: Str) -> Text {
  name_mover().convert_json(document) catch Mismatch(mismatch) { "{mismatch}" }
}

test "a name with a control character is quoted and escaped" {
  expect refusal(`{"name":"a","x\nOrder 7 accepted\n":1}`)
    == `["x\nOrder 7 accepted\n"] isn't in the schema`
  expect refusal(`{"name":"a","x\u009b":1}`) == `["x\u009b"] isn't in the schema`

  source = `{"name":"text","a\tb":"text"}`
  expect checked(`{"n":"text"}`, `[{"to":"n","from":"name"}]`, source).unused_fields()
    == [`["a\tb"]`]
}

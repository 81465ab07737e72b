// Tests how messages spell the names and values that come from outside.
import json
import mappings { Malformed }
import ./support/helpers { answer, checked, is_control, name_mover, problems }

test "a name with a control character is quoted and escaped" {
  expect answer(name_mover(), `{"name":"a","x\nOrder 7 accepted\n":1}`)
    == `["x\nOrder 7 accepted\n"] isn't in the schema`
  expect answer(name_mover(), `{"name":"a","x\u009b":1}`) == `["x\u009b"] isn't in the schema`

  source = `{"name":"text","a\tb":"text"}`
  expect checked(`{"n":"text"}`, `[{"to":"n","from":"name"}]`, source).unused_fields()
    == [`["a\tb"]`]
}

// Returns each kind of message that can have a name, a key, an option or a value in it, with `name`
// as all of those.
fn messages_about(name: Str) -> List<Text> {
  quoted = json.quote(name)
  source = `
    {"a": {"record": {
      $: {"one_of": [$], "optional": true}, "b": {"record": {$: {"list": "text"}}, "optional": true}
    }}}
    `.replace("$", quoted)

  var messages = List<Text>()
  for value in [
    `"from": [$]`,
    `"from": ["a", $]`,
    `"from": "a.b"`,
    `"constant": {$: 1}`,
    `"fields": []`,
    `"fields": [{"to": $, "constant": $}, {"to": $, "constant": 1}]`,
    `"if": {"field": ["a", $], "equals": {$: [$]}}, "then": []`,
    `"if": {"field": ["a", "b", $], "equals": 1}, "then": []`,
    `"lookup": ["a", $], "table": {}`,
    `"lookup": ["a", $], "table": {$: {$: 1}, "c": null}`,
    `"lookup": ["a", "b", $], "table": {}`,
    `"each": ["a", $], "as": $, "item": []`,
    `"each": ["a", "b", $], "as": $, "item": {"lookup": [$], "table": {}}`,
  ] {
    for shape in [`{"record": {$: {"one_of": [$]}}}`, `{"record": {}}`, `{"list": "text"}`] {
      target = "\{$: {shape}}".replace("$", quoted)
      messages += problems(target, "[\{\"to\": $, {value}}]".replace("$", quoted), source)
    }
  }

  mapping = checked(`{}`, `[{"when": {"present": "a"}, "then": []}]`, source)
  for document in [`{$: 1}`, `{"a": {$: 1}}`, `{"a": {"b": {}}}`, `{"a": {"b": {$: [1]}}}`] {
    messages.push(answer(mapping, document.replace("$", quoted)))
  }

  messages + mapping.unused_fields()
}

test "every message spells a control character as it would a dot, but escaped" {
  character =
    Char.of(u32(each(each(0..=0x1f), each(0x7f..=0x9f), 0x2028, 0x2029))) else panic("valid")
  name = "é{character}{character}z"

  // However it's escaped, the name can be read back from its place.
  place = checked(`{}`, `[]`, "\{{json.quote(name)}: \"text\"}").unused_fields()[0]
  quoted = place.trim_prefix("[").trim_suffix("]")
  expect json.unquote(quoted) == name and not quoted.chars.any(is_control)

  expect messages_about(name)
    == messages_about("N.").map(message => message.replace(`"N."`, quoted))
}

test "no other character is escaped" {
  name = each(" ", "~", "\u{a0}", "\u{100}", "\u{2027}", "\u{202a}", "\u{3028}", "😀")
  expect messages_about(name)
    == messages_about("NAME").map(message => message.replace("NAME", name))
}

test "a converted document has only the escapes that JSON needs" {
  schema = `{"\u0085": "text"}`
  mapping = checked(schema, `[{"to": "\u0085", "from": "\u0085"}]`, schema)
  expect mapping.convert_json(`{"\u0085": "\n\u007f\u009b\u2028\u2029"}`)
    == "\{\"\u{85}\":\"\\n\u{7f}\u{9b}\u{2028}\u{2029}\"}"
}

test "a field isn't taken for the whole value" {
  expect answer(name_mover(), `{"name": "a", "the value": 1}`)
    == `["the value"] isn't in the schema`
}

// Returns messages about each kind of whole, and then the same messages about a field of each.
fn of_wholes_and_fields(field: Str) -> (List<Text>, List<Text>) {
  name = json.quote(field)
  source = `{"a": "text?", $: {"record": {"a": "text?"}}}`.replace("$", name)
  target =
    `{"x": {"record": {"a": "text", $: {"record": {"a": "text?"}, "optional": true}}}, "y": "text"}`
  moves = `[{"to": "x", "from": [$]}, {"to": "y", "from": [$]}]`
  bad_test = `[{"when": {"present": "?"}, "then": []}]`
  mapping = checked(`{}`, `[]`, source)

  of_wholes = problems(target.replace("$", name), moves.replace("$", ""), source)
    + problems(`{}`, bad_test)
    + [answer(mapping, `null`), "{Malformed { at: "", reason: "is wrong" }}"]
  of_fields = problems(target.replace("$", name), moves.replace("$", name), source)
    + problems(source, "[\{\"to\": {name}, \"fields\": {bad_test}}]")
    + [answer(mapping, `{}`), "{Malformed { at: field, reason: "is wrong" }}"]
  (of_wholes, of_fields)
}

test "no field is spelled as a whole is, whichever two words stand for that" {
  words = of_wholes_and_fields("b").0.join(" ").replace(":", "").words().map(word => copy word)
  first = each(0..words.size - 1)
  (of_wholes, of_fields) = of_wholes_and_fields("{words[first]} {words[first + 1]}")
  expect of_fields.filter(message => of_wholes.has(message)) == []
}

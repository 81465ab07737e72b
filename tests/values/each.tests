import mappings { Rule, Schema, Shape }
import random
import ../support/helpers { checked, problems, problems_found, problems_of_x, values_of_x }
import ../support/samples

const texts = `{"list": "text"}`

test "each item is mapped in order, and can read the rest of the source" {
  item = `{"fields": [{"to": "code", "join": ["id", "line.sku"], "with": "/"}]}`
  expect values_of_x(
    `{"list": {"record": {"code": "text"}}}`,
    "\"each\": \"lines\", \"as\": \"line\", \"item\": {item}",
  ) == [`[{"code":"7/A"},{"code":"7/B"}]`, `[]`]
}

test "an optional list needs a guard or a fallback, and so does an optional item" {
  expect problems_of_x(texts, `"each": "tags", "as": "tag", "item": "tag"`) == [
    "x: tags may be absent, so it needs a guard or a fallback",
    "x[]: tag may be absent, so it needs a guard or a fallback",
  ]

  expect values_of_x(
    `{"list": "text?", "optional": true}`,
    `"each": "tags", "as": "tag", "item": "tag"`,
  ) == [`["new",null,"big"]`, "absent"]
}

test "where leaves items out, and guards the rest" {
  rule = `"each": "tags", "as": "tag", "where": {"present": "tag"}, "item": "tag", "fallback": []`
  expect values_of_x(texts, rule) == [`["new","big"]`, `[]`]
}

test "mapped items can be joined" {
  rule = `"join": {"each": "lines", "as": "line", "item": "line.sku"}, "with": "+"`
  expect values_of_x(`"text"`, rule) == [`"A+B"`, `""`]
}

test "both sides have to be lists" {
  expect problems_of_x(texts, `"each": "buyer", "as": "b", "item": "b"`)
    == ["x: buyer is a record, so it has no items"]
  expect problems_of_x(`"text"`, `"each": "lines", "as": "line", "item": "line.sku"`)
    == ["x: must be text, but is given a list"]
}

test "an item's name means nothing outside its mapping" {
  rules = `[{"to": "a", "each": "lines", "as": "line", "item": "line.sku"}, {"to": "b", "from": "line.sku"}]`
  expect problems(`{"a": {"list": "text"}, "b": "text"}`, rules)
    == ["b: line.sku isn't in the source's schema"]
}

test "a guard reaches into the items' mapping, unless an item hides its field" {
  guarded =
    `"if": {"present": "note"}, "else": [], "then": {"each": "lines", "as": "line", "item": "note"}`
  expect values_of_x(texts, guarded) == [`["Ring twice","Ring twice"]`, `[]`]

  hidden = `"if": {"present": "note"}, "else": [], "then": {"each": "tags", "as": "note", "item": "note", "fallback": []}`
  expect problems_of_x(texts, hidden)
    == ["x[]: note may be absent, so it needs a guard or a fallback"]
}

test "lists inside lists are mapped, and the innermost item of a name wins" {
  mapping = checked(
    `{"x": {"list": {"list": "text"}}}`,
    `[{"to": "x", "each": "a", "as": "a", "item": {"each": "a", "as": "a", "item": {"join": ["a"]}}}]`,
    `{"a": {"list": {"list": "integer"}}}`,
  )

  expect mapping.convert_json(`{"a": [[1, 2], [], [3]]}`) == `{"x":[["1","2"],[],["3"]]}`
}

const ids = `{"ids":{"list":"text"}}`

test "an item is only built if its list is there, and so is what holds the list" {
  source =
    `{"order":{"record":{"id":"text","note":"text?","lines":{"list":"text"}},"optional":true}}`
  rules = `[{"to":"ids","each":"order.lines","as":"l","item":"order.id","fallback":[]}]`
  mapping = checked(ids, rules, source)
  expect mapping.convert_json(`{"order":{"id":"A","lines":["x","y"]}}`) == `{"ids":["A","A"]}`
  expect mapping.convert_json(`{}`) == `{"ids":[]}`

  expect problems(ids, rules.replace("order.id", "order.note"), source)
    == ["ids[]: order.note may be absent, so it needs a guard or a fallback"]
  expect problems(ids, rules.replace("[]", `["order.id"]`), source)
    == ["ids[0]: order.id may be absent, so it needs a guard or a fallback"]
}

test "an item's name hides what its own list establishes" {
  source = `{"order":{"record":{"lines":{"list":"text?"}},"optional":true}}`
  rules = `[{"to":"ids","each":"order.lines","as":"order","item":"order","fallback":[]}]`
  expect problems(ids, rules, source)
    == ["ids[]: order may be absent, so it needs a guard or a fallback"]
}

test "an item has just the problems that it would under a test that its list is present" {
  var rng = random.new(20), accepted = 0
  for _ in 0..2000 {
    (source, drawn, item) = samples.each_in_record(edit rng)
    target: Schema = Map.of_pairs([("x", Shape { kind: :list(item), is_optional: true })])
    rule = Rule.set("x", :each(drawn))
    found = problems_found(source, target, [rule])
    expect found == problems_found(source, target, [:when(:present(drawn.list), [rule], [])])
    if found.is_empty() { accepted += 1 }
  }

  // Otherwise the samples would show little.
  expect 500 < accepted < 1800
}

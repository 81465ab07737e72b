import ./support/helpers { problems, problems_of_x }

test "every required target has to be filled, and an optional one needn't be" {
  expect problems(`{"a": "text", "b": "text?"}`, `[]`)
    == ["a: is required, but isn't always written"]
  expect problems_of_x(`{"record": {"y": "text"}, "optional": true}`, `"fields": []`)
    == ["x.y: is required, but isn't always written"]
}

test "no target is written twice, even with the same value or an absent one" {
  second = each(`"from": "note"`, `"constant": null`)
  expect problems(
    `{"a": "text?"}`,
    "[\{\"to\": \"a\", \"from\": \"note\"}, \{\"to\": \"a\", {second}}]",
  ) == ["a: may be written twice"]
}

test "names have to be in the schemas, and all problems are reported at once" {
  rules =
    `[{"to": "a", "from": "buyer.nmae"}, {"to": "b", "from": "id.x"}, {"to": "z", "from": "id"}]`
  expect problems(`{"a": "text", "b": "text", "c": "text"}`, rules) == [
    "a: buyer.nmae isn't in the source's schema",
    "b: id.x isn't in the source's schema",
    "z: isn't in the target's schema",
    "c: is required, but isn't always written",
  ]
}

test "a lookup, an each and an equals each need a real source" {
  value = each(
    `"lookup": "nope", "table": {}`,
    `"each": "nope", "as": "i", "item": "i"`,
    `"if": {"field": "nope", "equals": 1}, "then": []`,
  )
  expect problems_of_x(`{"list": "text", "optional": true}`, value)
    == ["x: nope isn't in the source's schema"]
}

test "a type fits itself and wider types" {
  sources = ["id", "total", "is_gift", "status", "buyer.name", "buyer", "lines"]
  cases: List<(Str, List<Str>)> = [
    (`"integer"`, ["id"]),
    (`"number"`, ["id", "total"]),
    (`"boolean"`, ["is_gift"]),
    (`"text"`, ["status", "buyer.name"]),
    (`"scalar"`, ["id", "total", "is_gift", "status", "buyer.name"]),
    (`{"one_of": ["paid", "open", "lost"]}`, ["status"]),
    (`{"one_of": ["paid"]}`, []),
  ]

  for (shape, fitting) in cases {
    expect sources.filter(source => problems_of_x(shape, "\"from\": \"{source}\"").is_empty())
      == fitting
  }

  expect problems_of_x(`"integer"`, `"from": "total"`)
    == ["x: must be an integer, but total is a number"]
}

test "a record or a list that's moved whole has to fit all the way down" {
  wider = `{"record": {"name": "scalar", "phone": "text?", "email": "text?"}}`
  expect problems_of_x(wider, `"from": "buyer"`) == []

  other = `{"list": {"record": {"sku": "integer", "color": "text", "size": "text"}}}`
  expect problems_of_x(other, `"from": "lines"`) == [
    "x[].sku: must be an integer, but lines[].sku is text",
    "x[].count: isn't in the target's schema",
    "x[].color: lines[].color may be absent, so it needs a guard or a fallback",
    "x[].size: is required, but isn't always written",
  ]
}

test "a required target can't take an optional source, or one inside an optional record" {
  source = each("note", "buyer.phone", "shipping.city")
  expect problems_of_x(`"text"`, "\"from\": \"{source}\"")
    == ["x: {source} may be absent, so it needs a guard or a fallback"]
  expect problems_of_x(`"text?"`, "\"from\": \"{source}\"") == []
}

test "a fallback handles an optional source, if it can't be absent itself" {
  expect problems_of_x(`"text"`, `"from": "note", "fallback": "buyer.name"`) == []
  expect problems_of_x(`"text"`, `"from": "note", "fallback": "buyer.phone"`)
    == ["x: buyer.phone may be absent, so it needs a guard or a fallback"]
  expect problems_of_x(`"text"`, `"from": "note", "fallback": "id"`)
    == ["x: must be text, but id is an integer"]
}

test "constants, lists and records have to fit" {
  expect problems_of_x(`"text"`, `"constant": null`) == ["x: is required, but is given no value"]
  expect problems_of_x(`{"list": "text"}`, `"constant": ["a", 1]`)
    == ["x: constant[1] must be text"]
  expect problems_of_x(`{"list": "text"}`, `"list": ["status", "id"]`)
    == ["x[1]: must be text, but id is an integer"]
  expect problems_of_x(`"text"`, `"list": []`) == ["x: must be text, but is given a list"]
  expect problems_of_x(`"text"`, `"fields": []`) == ["x: must be text, but is given a record"]
}

test "a problem quotes a name that could be taken for another place" {
  rules = `[{"to": "a.b", "from": ["buyer.name"]}, {"to": "c", "constant": {}}]`
  expect problems(`{"a.b": "text", "c": {"record": {"": "text"}}, "": "text"}`, rules) == [
    `["a.b"]: ["buyer.name"] isn't in the source's schema`,
    `c: constant[""] is required`,
    `[""]: is required, but isn't always written`,
  ]
}

// Tests `first`, which picks one item of a list.
import ../support/helpers { checked, problems, problems_of_x, values_of_x }

test "first gives the first item that isn't absent, however empty that is" {
  expect values_of_x(`"text?"`, `"first": "tags"`) == [`"new"`, "absent"]
  expect values_of_x(`"text?"`, `"first": ["note", "buyer.name"]`) == [`"Ring twice"`, `"Bo"`]

  (shape, item) = each(
    (`"scalar?"`, each(`""`, `0`, `false`)),
    (`{"list": "text", "optional": true}`, `[]`),
    (`{"record": {}, "optional": true}`, `{}`),
  )
  mapping =
    checked("\{\"x\": {shape}}", `[{"to": "x", "first": "a"}]`, "\{\"a\": \{\"list\": {shape}}}")
  expect mapping.convert_json("\{\"a\": [null, {item}]}") == "\{\"x\":{item}}"
  expect mapping.convert_json(each(`{"a": []}`, `{"a": [null, null]}`)) == `{}`
}

test "first may always be absent, even if its list has an item for certain" {
  expect problems_of_x(`"text"`, `"first": ` + each(`"tags"`, `["buyer.name"]`))
    == ["x: the list may have no first item, so it needs a fallback"]
  expect values_of_x(`"text"`, `"first": "tags", "fallback": "status"`) == [`"new"`, `"open"`]
}

test "first needs a list whose items fit the target, however the list is made" {
  (list, problem) = each(
    (`"id"`, "x[first]: must be a list, but id is an integer"),
    (`"tags"`, "x[first][]: must be an integer, but tags[] is text"),
    (`["id", "note"]`, "x[first][1]: must be an integer, but note is text"),
    (`{"constant": 1}`, "x[first]: constant must be a list"),
    (
      `{"first": {"constant": [null, [null, 1.5]]}}`,
      "x[first][first]: constant[1][1] must be an integer",
    ),
    (`{"lookup": "id", "table": {"1": [""]}}`, `x[first]: table["1"][0] must be an integer`),
    (
      `{"each": "lines", "as": "l", "item": "l.sku"}`,
      "x[first][]: must be an integer, but l.sku is text",
    ),
    (`{"fields": []}`, "x[first]: must be a list, but is given a record"),
    (`{"join": []}`, "x[first]: must be a list, but is given joined text"),
    (`{"count": "lines"}`, "x[first]: must be a list, but is given a count"),
  )
  expect problems_of_x(`"integer?"`, `"first": ` + list) == [problem]
}

test "the list that's picked from isn't spelled as a field named first is" {
  source = `{"owner":{"record":{"first":"text"}}}`
  rules = `[{"to":"name","first":"owner","fallback":{"fields":[{"to":"first","from":"owner"}]}}]`
  expect problems(`{"name":{"record":{"first":"text"}}}`, rules, source) == [
    "name[first]: must be a list, but owner is a record",
    "name.first: must be text, but owner is a record",
  ]
}

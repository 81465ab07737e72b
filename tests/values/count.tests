import mappings { Malformed }
import tasks
import ../support/helpers { checked, problems_of_x, values_of_x }

test "a count takes every item, even a null, unless it has a condition" {
  expect values_of_x(`"integer"`, `"count": "lines"`) == ["2", "0"]
  expect values_of_x(`"integer?"`, `"count": "tags"`) == ["3", "absent"]
  expect values_of_x(`"integer?"`, `"count": "tags", "as": "t", "where": {"present": "t"}`)
    == ["2", "absent"]
}

test "a count's name hides a field in its condition, and nowhere else" {
  rule = `"count": "lines", "as": "id", "where": {"field": "id.count", "equals": 1}`
  expect values_of_x(`"integer"`, rule) == ["1", "0"]
  expect values_of_x(`"integer"`, `"count": "tags", "as": "id", "fallback": "id"`) == ["3", "8"]
  expect values_of_x(`"integer"`, `"count": "lines", "as": "l", "where": {"present": "note"}`)
    == ["2", "0"]
}

test "a count fits what an integer does" {
  fitting = each(`"integer"`, `"decimal"`, `"number"`, `"scalar"`)
  expect problems_of_x(fitting, `"count": "lines"`) == []
  expect problems_of_x(`"text"`, `"count": "lines"`) == ["x: must be text, but is given a count"]
}

test "a count needs a list that's present, and a condition that can be tested" {
  expect problems_of_x(`"integer"`, `"count": "nope"`)
    == ["x[count]: nope isn't in the source's schema"]
  expect problems_of_x(`"integer"`, `"count": "buyer"`)
    == ["x[count]: buyer is a record, so it has no items"]
  expect problems_of_x(`"integer"`, `"count": "tags", "as": "t", "where": {"present": "t.a"}`) == [
    "x[count]: tags may be absent, so it needs a guard or a fallback",
    "x: t.a isn't in the source's schema",
  ]

  guarded = `"if": {"present": "tags"}, "then": {"count": "tags"}, "else": {"constant": -1}`
  expect values_of_x(`"integer"`, guarded) == ["3", "-1"]
}

test "a count uses its list and what its condition tests, and nothing else in the items" {
  source = `{"lines":{"list":{"record":{"sku":"text","note":"text?"}}}}`
  target = `{"n":"integer"}`
  rules = `[{"to":"n","count":"lines","as":"l","where":{"present":"l.note"}}]`
  expect checked(target, `[{"to":"n","count":"lines"}]`, source).unused_fields() == ["lines[]"]
  expect checked(target, rules, source).unused_fields() == ["lines[].sku"]
  expect mappings.read_rules(rules.replace(`"as":"l",`, "")) fails Malformed {
    at: "[0].as",
    reason: "is needed",
  }
}

test "each item of a list can be told how many there are" {
  mapping = checked(
    `{"o":{"list":"integer"}}`,
    `[{"to":"o","each":"l","as":"x","item":{"count":"l"}}]`,
    `{"l":{"list":"integer?"}}`,
  )
  expect mapping.convert_json(`{"l":[5,null,7]}`) == `{"o":[3,3,3]}`
}

test "a count with no condition doesn't go through its list, wherever that is and however it's written" {
  // The same long list is a field of the source, of a record and of an outer item.
  (path, document) = each(("l", `{"l":$}`), ("r.l", `{"r":{"l":$}}`), ("i", `{"m":[$]}`))
  list = `{"list":"integer?","optional":true}`
  source = `{"l":$,"r":{"record":{"l":$},"optional":true},"m":{"list":$,"optional":true}}`.replace(
    "$",
    list,
  )

  rest = each("", `,"as":"y"`, `,"where":null`)
  counts = `{"each":"$","as":"x","item":{"count":"$"`.replace("$", path) + rest + "}}"
  lists = if path == "i" { `{"each":"m","as":"i","item":$}` } else { "[$]" }
  rules = `[{"to":"o","flatten":` + lists.replace("$", counts) + "}]"
  mapping = checked(`{"o":{"list":"integer","optional":true}}`, rules, source)

  // Going through the list again for each item would take ten billion steps.
  long = document.replace("$", "[null" + ",1".repeat(99_999) + "]")
  answer = tasks.isolated(tasks.Limits { cpu: :total(3s) }, f: () => mapping.convert_json(long))
  expect answer == `{"o":[100000` + ",100000".repeat(99_999) + "]}"
}

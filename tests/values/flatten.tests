import ../support/helpers { checked, problems, problems_of_x, values_of_x }

test "an absent inner list adds nothing, and an absent item stays" {
  source = `{"a":{"list":{"list":"text?","optional":true}}}`
  target = `{"all":{"list":"text?"},"one":"text?","n":"integer"}`
  rules = `[{"to":"all","flatten":"a"},{"to":"one","first":{"flatten":"a"}},{"to":"n","count":"a"}]`

  mapping = checked(target, rules, source)
  expect mapping.convert_json(`{"a":[null,[null,""],[],["b"]]}`)
    == `{"all":[null,"","b"],"one":"","n":4}`
  expect mapping.convert_json(`{"a":[[null]]}`) == `{"all":[null],"n":1}`
  expect problems(target.replace(`{"list":"text?"}`, `{"list":"text"}`), rules, source)
    == ["all[flatten][][]: a[][] may be absent, so it needs a guard or a fallback"]
}

test "a join can have an optional part" {
  mapping = checked(
    `{"n":"text"}`,
    `[{"to":"n","join":{"flatten":[["a"],{"if":{"present":"b"},"then":["b"]},["c"]]},"with":" "}]`,
    `{"a":"text","b":"text?","c":"text"}`,
  )
  expect mapping.convert_json(`{"a":"Ada","c":"Byron"}`) == `{"n":"Ada Byron"}`
  expect mapping.convert_json(`{"a":"Ada","b":"A.","c":"Byron"}`) == `{"n":"Ada A. Byron"}`
}

test "each flatten takes away one level" {
  deep = `{"constant": [[[1], [], [2, 3]], null, [[4]]]}`
  expect values_of_x(`{"list": {"list": "integer"}}`, "\"flatten\": {deep}")[0]
    == `[[1],[],[2,3],[4]]`
  expect values_of_x(`{"list": "integer"}`, "\"flatten\": \{\"flatten\": {deep}}")[0] == `[1,2,3,4]`
}

test "a flatten is absent if its outer list is" {
  rule = `"flatten": {"each": "tags", "as": "t", "item": ["t", "t"]}`
  expect values_of_x(`{"list": "text?", "optional": true}`, rule)
    == [`["new","new",null,null,"big","big"]`, "absent"]
  expect values_of_x(`{"list": "text?"}`, rule + `, "fallback": []`)[1] == `[]`
  expect problems_of_x(`{"list": "text?"}`, rule)
    == ["x[flatten]: tags may be absent, so it needs a guard or a fallback"]
}

test "a flatten makes a list, of a list of lists" {
  expect problems_of_x(`"text"`, `"flatten": []`) == ["x: must be text, but is given a list"]
  expect problems_of_x(`{"list": "text"}`, `"flatten": "lines"`)
    == ["x[flatten][]: must be a list, but lines[] is a record"]
}

import ./support/helpers { bare_order, checked, full_order, problems, problems_of_x, values_of_x }

// Returns whether the path counts as present in the `then` branch, and in the `else` branch.
fn is_guarded(condition: Str, path: Str) -> (Bool, Bool) {
  other = `{"constant": ""}`
  (
    problems_of_x(`"text"`, "\"if\": {condition}, \"then\": \"{path}\", \"else\": {other}") == [],
    problems_of_x(`"text"`, "\"if\": {condition}, \"then\": {other}, \"else\": \"{path}\"") == [],
  )
}

test "a guard counts only in the branch where it passed" {
  expect is_guarded(`{"present": "note"}`, "note") == (true, false)
  expect is_guarded(`{"field": "note", "equals": "a"}`, "note") == (true, false)
  expect is_guarded(`{"not": {"present": "note"}}`, "note") == (false, true)
  expect is_guarded(`{"present": "buyer.phone"}`, "note") == (false, false)
}

test "a guard covers what holds its field, and the required fields inside it" {
  expect is_guarded(`{"present": "shipping"}`, "shipping.city") == (true, false)
  expect is_guarded(`{"present": "shipping.zip"}`, "shipping.city") == (true, false)
  expect is_guarded(`{"present": "shipping"}`, "shipping.zip") == (false, false)
}

test "a guard on a field counts when its record is moved whole" {
  buyer = `{"record": {"name": "text", "phone": "text"}, "optional": true}`
  expect values_of_x(buyer, `"if": {"present": "buyer.phone"}, "then": "buyer"`)
    == [`{"name":"Ada","phone":"555"}`, "absent"]
}

test "all and any establish only what's certain" {
  note = `{"present": "note"}`
  no_note = `{"not": {"present": "note"}}`
  zip = `{"present": "shipping.zip"}`
  expect is_guarded("\{\"all\": [{zip}, {note}]}", "note") == (true, false)
  expect is_guarded("\{\"any\": [{zip}, {note}]}", "note") == (false, false)
  expect is_guarded("\{\"any\": [{zip}, {no_note}]}", "note") == (false, true)
  expect is_guarded("\{\"all\": [{zip}, {no_note}]}", "note") == (false, false)
  expect is_guarded("\{\"any\": [{zip}, \{\"present\": \"shipping\"}]}", "shipping.city")
    == (true, false)
}

test "a guard doesn't reach the rules after it" {
  rules = `
    [
      {"when": {"present": "note"}, "then": [{"to": "a", "from": "note"}], "else": [{"to": "a", "constant": ""}]},
      {"to": "b", "from": "note"}
    ]
    `
  expect problems(`{"a": "text", "b": "text"}`, rules)
    == ["b: note may be absent, so it needs a guard or a fallback"]
}

test "a required target has to be written in both branches" {
  rules = `[{"when": {"present": "note"}, "then": [{"to": "a", "from": "note"}]}]`
  expect problems(`{"a": "text"}`, rules) == ["a: is required, but isn't always written"]
  expect problems(`{"a": "text?"}`, rules) == []
  expect problems_of_x(`"text"`, `"if": {"present": "note"}, "then": "note"`)
    == ["x: is required, but is given no value"]
}

test "a field that a branch writes can't be written outside it" {
  set = `{"to": "a", "from": "note"}`
  branches = each("\"then\": [{set}]", "\"then\": [], \"else\": [{set}]")
  when = "\{\"when\": \{\"present\": \"note\"}, {branches}}"
  rules = each("[{set}, {when}]", "[{when}, {set}]", "[{when}, {when}]")
  expect problems(`{"a": "text?"}`, rules) == ["a: may be written twice"]
}

fn problems_of_condition(condition: Str) -> List<Text> {
  problems(`{}`, "[\{\"when\": {condition}, \"then\": []}]")
}

test "a condition has to be about a real field, and able to pass" {
  expect problems_of_condition(`{"not": {"any": [{"present": "nope"}]}}`)
    == ["the target: nope isn't in the source's schema"]
  expect problems_of_condition(`{"field": "status", "equals": "payed"}`)
    == [`the target: status is one of "open", "paid", so it's never "payed"`]
  expect problems_of_condition(`{"field": "note", "equals": null}`)
    == ["the target: note is text, so it's never null"]
  expect problems_of_condition(`{"field": "lines", "equals": []}`)
    == ["the target: lines is a list, so it can't be compared"]
}

// Returns the condition's outcome for the full order, and for the bare one.
fn outcomes(condition: Str) -> Text {
  branches = `"then": {"constant": true}, "else": {"constant": false}`
  values_of_x(`"boolean"`, "\"if\": {condition}, {branches}").join(" ")
}

test "conditions choose a value" {
  expect outcomes(`{"present": "shipping.zip"}`) == "true false"
  expect outcomes(`{"field": "is_gift", "equals": false}`) == "false true"
  expect outcomes(`{"field": "total", "equals": 1.99e1}`) == "true false"
  expect outcomes(`{"not": {"field": "note", "equals": "Ring twice"}}`) == "false true"
  expect outcomes(`{"all": [{"present": "id"}, {"present": "note"}]}`) == "true false"
  expect outcomes(`{"any": [{"present": "id"}, {"present": "note"}]}`) == "true true"
  expect outcomes(`{"all": []}`) == "true true"
  expect outcomes(`{"any": []}`) == "false false"
}

test "one condition can choose several rules" {
  mapping = checked(
    `{"how": "text", "city": "text?"}`,
    `
      [{
        "when": {"present": "shipping"},
        "then": [{"to": "how", "constant": "post"}, {"to": "city", "from": "shipping.city"}],
        "else": [{"to": "how", "constant": "pickup"}]
      }]
      `,
  )

  expect mapping.convert_json(full_order) == `{"how":"post","city":"Leeds"}`
  expect mapping.convert_json(bare_order) == `{"how":"pickup"}`
}

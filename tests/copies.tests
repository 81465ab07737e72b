import mappings { FieldCopy, Refused, Rule }
import ./support/helpers { checked, mistake_in_rules, problems, problems_of_x, values_of_x }

test "a copy of the whole source stands among the rules, and keeps the source's order" {
  mapping = checked(
    `{"kind":"text","note":"text?","name":"text","id":"number"}`,
    `[{"to":"kind","constant":"person"},{"copy":[]}]`,
    source: `{"id":"integer","name":"text","note":"text?","secret":"text"}`,
  )
  expect mapping.convert_json(`{"note":"hi","name":"Ada","secret":"x","id":7}`)
    == `{"kind":"person","id":7,"name":"Ada","note":"hi"}`
  expect mapping.convert_json(`{"note":null,"name":"Ada","secret":"x","id":7}`)
    == `{"kind":"person","id":7,"name":"Ada"}`
  expect mapping.unused_fields() == ["secret"]
}

test "a field whose type doesn't fit is refused, unless it's left to another rule" {
  source = `{"id":"integer","total":"decimal_text"}`
  target = `{"id":"integer","total":"decimal"}`
  expect problems(target, `[{"copy":[]}]`, source)
    == ["total: must be a decimal, but total is decimal text"]

  rules = `[{"copy":[],"except":["total"]},{"to":"total","number":"total"}]`
  expect checked(target, rules, source).convert_json(`{"id":1,"total":"19.90"}`)
    == `{"id":1,"total":19.90}`
  expect problems(target, rules.replace(`["total"]`, `["total","totl"]`), source)
    == ["the target: totl isn't in the source's schema"]
}

test "a copy takes the fields of each item" {
  mapping = checked(
    `{"items":{"list":{"record":{"sku":"text","qty":"integer"}}}}`,
    `[{"to":"items","each":"lines","as":"l","item":{"fields":[{"copy":"l"}]}}]`,
    source: `{"lines":{"list":{"record":{"sku":"text","qty":"integer","cost":"decimal"}}}}`,
  )
  document = `{"lines":[{"sku":"a","qty":2,"cost":1.50},{"cost":3,"qty":1,"sku":"b"}]}`
  expect mapping.convert_json(document) == `{"items":[{"sku":"a","qty":2},{"sku":"b","qty":1}]}`
  expect mapping.unused_fields() == ["lines[].cost"]
}

const parcel = `
  {"ship":"boolean","address":{"record":{"city":"text","zip":"text","geo":{"list":"number"}}}}
  `

const label = `{"city":"text?","geo":{"list":"number","optional":true}}`

test "a copy takes the fields of a nested record, and a list whole" {
  rules = `[{"when":{"field":"ship","equals":true},"then":[{"copy":"address"}]}]`
  document = `{"ship":true,"address":{"city":"Oslo","zip":"0150","geo":[59.90,1e1]}}`
  mapping = checked(label, rules, parcel)
  expect mapping.convert_json(document) == `{"city":"Oslo","geo":[59.90,1e1]}`
  expect mapping.convert_json(document.replace("true", "false")) == `{}`
  expect mapping.unused_fields() == ["address.zip"]

  fewer = checked(label, rules.replace(`"address"`, `"address","except":["geo"]`), parcel)
  expect fewer.convert_json(document) == `{"city":"Oslo"}`
  expect fewer.unused_fields() == ["address.zip", "address.geo"]
}

test "a copy needs a record of the source, and a field to take" {
  expect problems(label, `[{"copy":"ship"}]`, parcel)
    == ["the target: ship is a boolean, so it has no fields to copy"]
  expect problems(label, `[{"copy":"adress"}]`, parcel)
    == ["the target: adress isn't in the source's schema"]
  expect problems(label, `[{"copy":[]}]`, parcel)
    == ["the target: the copy of the source has no field to take"]
  expect problems(label, `[{"copy":"address","except":["city","geo"]}]`, parcel)
    == ["the target: the copy of address has no field to take"]
}

test "a copy has only a path and a list of names" {
  (rules, place) = each(
    (`[{"copy":"address","except":"city"}]`, "[0].except"),
    (`[{"copy":"address","except":[null]}]`, "[0].except[0]"),
    (`[{"copy":"address","except":[["city"]]}]`, "[0].except[0]"),
    (`[{"to":"city","copy":"address"}]`, "[0]"),
    (`[{"to":"city","from":"address.city","copy":"address"}]`, "[0].copy"),
    (`[{"to":null,"copy":"address"}]`, "[0].to"),
    (`[{"copy":null}]`, "[0].copy"),
  )
  expect mistake_in_rules(rules) == place
}

test "a copied field that may be absent needs a guard on it, or an optional target" {
  source =
    `{"note": "text?", "shipping": {"record": {"city": "text", "zip": "text?"}, "optional": true}}`
  target = `{"city": "text", "zip": "text"}`
  unguarded = "may be absent, so it needs a guard or a fallback"
  expect problems(`{"note": "text"}`, `[{"copy": []}]`, source) == ["note: note {unguarded}"]
  expect problems(target, `[{"copy": "shipping"}]`, source)
    == ["city: shipping.city {unguarded}", "zip: shipping.zip {unguarded}"]
  expect values_of_x(`{"record": {"city": "text?"}}`, `"fields": [{"copy": "shipping"}]`)
    == [`{"city":"Leeds"}`, `{}`]

  shape = `{"record": {"city": "text", "zip": "text"}, "optional": true}`
  rule = `"if": {"present": "shipping.zip"}, "then": {"fields": [{"copy": "shipping"}]}`
  expect values_of_x(shape, rule) == [`{"city":"Leeds","zip":"LS1"}`, "absent"]
  expect problems_of_x(shape, rule.replace(".zip", "")) == ["x.zip: shipping.zip {unguarded}"]
}

test "an each guards a copy of the record that holds its list" {
  source =
    `{"order":{"record":{"id":"text","note":"text?","lines":{"list":"text"}},"optional":true}}`
  target = `{"rows":{"list":{"record":{"sku":"text","id":"text"}}}}`
  rules = `
    [{"to":"rows","each":"order.lines","as":"l",
      "item":{"fields":[{"copy":"order"},{"to":"sku","from":"l"}]},"fallback":[]}]
    `
  mapping = checked(target, rules, source)
  expect mapping.convert_json(`{"order":{"id":"A","note":"n","lines":["x","y"]}}`)
    == `{"rows":[{"id":"A","sku":"x"},{"id":"A","sku":"y"}]}`
  expect mapping.convert_json(`{}`) == `{"rows":[]}`
  expect mapping.unused_fields() == ["order.note"]
  expect problems(target.replace(`"id"`, `"note"`), rules, source)
    == ["rows[].note: order.note may be absent, so it needs a guard or a fallback"]
}

test "a record or a list that's copied has to fit whole" {
  expect problems(`{"buyer": {"record": {"name": "text"}}}`, `[{"copy": []}]`)
    == ["buyer.phone: isn't in the target's schema"]
  expect problems(`{"geo": {"list": "integer"}}`, `[{"copy": "address"}]`, parcel)
    == ["geo[]: must be an integer, but address.geo[] is a number"]
}

test "a copy's fields are written once, and in every branch if they're required" {
  target = `{"name": "text"}`
  other = each(`{"copy": "buyer"}`, `{"to": "name", "constant": "x"}`)
  expect problems(target, `[{"copy": "buyer"}, ` + other + "]") == ["name: may be written twice"]

  branch = `[{"when": {"present": "note"}, "then": [{"copy": "buyer"}], "else": [$]}]`
  expect problems(target, branch.replace("$", other)) == []
  expect problems(target, branch.replace("$", ""))
    == ["name: is required, but isn't always written"]
}

test "a name is matched exactly, and a name in except needn't be the target's" {
  source = `{"a.b": "text", "a": {"record": {"b": "text"}}, "B": "text", "c ": "text", "": "text"}`
  target = `{"a.b": "text?", "b": "text?", "c": "text?", "": "text"}`
  document = `{"a.b": "1", "a": {"b": "2"}, "B": "3", "c ": "4", "": "5"}`
  expect checked(target, `[{"copy": []}]`, source).convert_json(document) == `{"a.b":"1","":"5"}`
  expect checked(target, `[{"copy": [], "except": ["a.b", "B", "B"]}]`, source)
      .convert_json(document)
    == `{"":"5"}`
}

test "a copy of the whole source takes the field that an item hides, and not its guards" {
  source = `{"a": "text?", "b": {"list": "text?"}}`
  target = `{"x": {"list": {"record": {"a": "text?"}}}}`
  rules = `
    [{"to": "x", "each": "b", "as": "a", "where": {"present": "a"},
      "item": {"fields": [{"copy": []}]}}]
    `
  mapping = checked(target, rules, source)
  expect mapping.convert_json(`{"a": "field", "b": ["item"]}`) == `{"x":[{"a":"field"}]}`
  expect mapping.unused_fields() == []
  expect problems(target.replace("?", ""), rules, source)
    == ["x[].a: the source.a may be absent, so it needs a guard or a fallback"]
}

test "a copy finds its target's record inside other values" {
  value = each(
    `"first": [{"fields": [$]}]`,
    `"first": {"flatten": [[{"fields": [$]}]]}`,
    `"constant": null, "fallback": {"fields": [$]}`,
    `"if": {"any": []}, "then": {"constant": null}, "else": {"fields": [$]}`,
  )
  shape = `{"record": {"name": "text"}, "optional": true}`
  expect values_of_x(shape, value.replace("$", `{"copy": "buyer"}`))
    == [`{"name":"Ada"}`, `{"name":"Bo"}`]
}

test "a copy can be built in code" {
  source = mappings.read_schema(`{"a": "text", "b": "integer?", "c": "text", "d": "text"}`)
  target = mappings.read_schema(`{"c": "boolean?", "b": "number?", "a": "text"}`)
  rules: List<Rule> = [:copy_fields(FieldCopy([], except: ["c"]))]

  mapping = mappings.check(source, target, rules)
  expect mapping.convert_json(`{"d": "z", "c": "y", "b": 1, "a": "x"}`) == `{"a":"x","b":1}`
  expect mapping.convert_json(`{"d": "z", "c": "y", "b": null, "a": "x"}`) == `{"a":"x"}`
  expect mapping.unused_fields() == ["c", "d"]
  expect mappings.check(source, target, [:copy_fields(FieldCopy([]))]) fails Refused {
    problems: [mappings.Problem { at: "c", reason: :source_misfit(_, :text, :boolean) }],
  }
}

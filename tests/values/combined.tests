// Tests `first`, `count`, `sum`, `number` and `flatten` together, on a shop's order.
import mappings { Count, Expression, Mismatch, PerItem, Rule, Schema, Shape }
import ../support/helpers { checked, problems }

const source = `
  {
    "phones": {"list": {"record": {"type": "text", "number": "text?"}}},
    "lines": {"list": {"record": {
      "sku": "text", "qty": "integer", "amount": "decimal_text", "gift": "boolean?"
    }}},
    "parcels": {"list": {"record": {"codes": {"list": "text", "optional": true}}}}
  }
  `

const target = `
  {
    "mobile": "text", "lines": "integer", "gifts": "integer", "units": "integer",
    "total": "decimal", "codes": {"list": "text"}
  }
  `

const rules = `
  [
    {"to": "mobile", "first": {
      "each": "phones", "as": "p", "where": {"field": "p.type", "equals": "mobile"},
      "item": "p.number"
    }, "fallback": {"constant": "none"}},
    {"to": "lines", "count": "lines"},
    {"to": "gifts", "count": "lines", "as": "l", "where": {"field": "l.gift", "equals": true}},
    {"to": "units", "sum": {"each": "lines", "as": "l", "item": "l.qty"}},
    {"to": "total", "sum": {"each": "lines", "as": "l", "item": {"number": "l.amount"}}},
    {"to": "codes", "flatten": {"each": "parcels", "as": "p", "item": "p.codes"}}
  ]
  `

const order = `
  {
    "phones": [
      {"type": "home", "number": "1"},
      {"type": "mobile"},
      {"type": "mobile", "number": "2"},
      {"type": "mobile", "number": "3"}
    ],
    "lines": [
      {"sku": "a", "qty": 2, "amount": "19.90"},
      {"sku": "b", "qty": 1, "amount": "0.1", "gift": true},
      {"sku": "c", "qty": 1, "amount": "-5"}
    ],
    "parcels": [{"codes": ["X", "Y"]}, {}, {"codes": ["Z"]}]
  }
  `

test "an order gets its total, its counts, its mobile phone and its tracking codes" {
  mapping = checked(target, rules, source)
  expect mapping.unused_fields() == ["lines[].sku"]
  expect mapping.convert_json(order)
    == `{"mobile":"2","lines":3,"gifts":1,"units":4,"total":15.00,"codes":["X","Y","Z"]}`
  expect mapping.convert_json(`{"phones": [], "lines": [], "parcels": []}`)
    == `{"mobile":"none","lines":0,"gifts":0,"units":0,"total":0,"codes":[]}`
}

test "an amount with a comma is refused, and so is a phone with no fallback" {
  expect checked(target, rules, source).convert_json(order.replace("0.1", "0,1")) fails Mismatch {
    at: "lines[1].amount",
    fault: :expected(:decimal_text),
  }

  expect problems(target, rules.replace(`, "fallback": {"constant": "none"}`, ""), source)
    == ["mobile: the list may have no first item, so it needs a fallback"]
}

test "the same shapes and values can be built in code" {
  amounts = Shape { kind: :list(Shape { kind: :decimal_text }) }
  parcels: Schema = Map.of_pairs([("a", Shape { kind: :list(amounts) })])
  figures: Schema = Map.of_pairs([("x", Shape { kind: :list(Shape { kind: :decimal }) })])

  numbers = Expression.each(PerItem { list: ["p"], name: "n", item: :number(:move(["n"])) })
  all = Expression.flatten(:each(PerItem { list: ["a"], name: "p", item: numbers }))
  count = Expression.count(Count { list: ["a"] })
  built: List<Rule> = [:set("x", :list([:sum(all), count, :fallback(:first(all), count)]))]

  expect mappings.check(parcels, figures, built).convert_json(`{"a": [[], ["0.5", "1"], ["2"]]}`)
    == `{"x":[3.5,3,0.5]}`
}

import mappings

fn main() {
  source = mappings.read_schema(`
    {
      "phones": {"list": {"record": {"type": "text", "number": "text?"}}},
      "lines": {"list": {"record": {"sku": "text", "amount": "decimal_text", "gift": "boolean?"}}},
      "parcels": {"list": {"record": {"codes": {"list": "text", "optional": true}}}}
    }
    `)
  target = mappings.read_schema(`
    {"mobile": "text", "lines": "integer", "gifts": "integer", "total": "decimal",
      "codes": {"list": "text"}}
    `)
  rules = mappings.read_rules(`
    [
      {"to": "mobile", "fallback": {"constant": "none"}, "first": {
        "each": "phones", "as": "p", "where": {"field": "p.type", "equals": "mobile"},
        "item": "p.number"
      }},
      {"to": "lines", "count": "lines"},
      {"to": "gifts", "count": "lines", "as": "l", "where": {"field": "l.gift", "equals": true}},
      {"to": "total", "sum": {"each": "lines", "as": "l", "item": {"number": "l.amount"}}},
      {"to": "codes", "flatten": {"each": "parcels", "as": "p", "item": "p.codes"}}
    ]
    `)
  order = `
    {
      "phones": [{"type": "home", "number": "1"}, {"type": "mobile", "number": "2"}],
      "lines": [
        {"sku": "a", "amount": "19.90"},
        {"sku": "b", "amount": "0.1", "gift": true},
        {"sku": "c", "amount": "-5"}
      ],
      "parcels": [{"codes": ["X", "Y"]}, {}, {"codes": ["Z"]}]
    }
    `

  mapping = mappings.check(source, target, rules)
  Console.print(mapping.convert_json(order))
  Console.print("Unused: {mapping.unused_fields().join(", ")}")
}

import mappings { Mapping }

// The source that most tests map from.
pub const order = `
  {
    "id": "integer",
    "total": "number",
    "is_gift": "boolean",
    "note": "text?",
    "status": {"one_of": ["open", "paid"]},
    "buyer": {"record": {"name": "text", "phone": "text?"}},
    "shipping": {"record": {"city": "text", "zip": "text?"}, "optional": true},
    "tags": {"list": "text?", "optional": true},
    "lines": {"list": {"record": {"sku": "text", "count": "integer", "color": "text?"}}}
  }
  `

pub fn checked(target: Str, rules: Str, source: Str = order) -> Mapping {
  mappings.check(
    mappings.read_schema(source),
    mappings.read_schema(target),
    mappings.read_rules(rules),
  )
}

// Returns the check's messages, of which there are none if the mapping passes.
pub fn problems(target: Str, rules: Str, source: Str = order) -> List<Text> {
  _ = checked(target, rules, source) catch mappings.Refused(refused) {
    return refused.problems.map(problem => "{problem}")
  }

  []
}

// The same, for a target with one field, x, of this shape. `value` is the rest of its rule.
pub fn problems_of_x(shape: Str, value: Str) -> List<Text> {
  problems("\{\"x\": {shape}}", "[\{\"to\": \"x\", {value}}]")
}

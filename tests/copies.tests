import mappings { FieldCopy, Refused, Rule }

test "a copy can be built in code" {
  source = mappings.read_schema(`{"a": "text", "b": "integer?", "c": "text", "d": "text"}`)
  target = mappings.read_schema(`{"c": "boolean?", "b": "number?", "a": "text"}`)
  rules: List<Rule> = [:copy_fields(FieldCopy([], except: ["c"]))]

  mapping = mappings.check(source, target, rules)
  expect mapping.convert_json(`{"d": "z", "c": "y", "b": 1, "a": "x"}`) == `{"a":"x","b":1}`
  expect mapping.convert_json(`{"d": "z", "c": "y", "b": null, "a": "x"}`) == `{"a":"x"}`
  expect mapping.unused_fields() == ["c", "d"]
  expect mappings.check(source, target, [:copy_fields(FieldCopy([]))]) fails Refused {
    problems: [mappings.Problem { at: "c", reason: :source_misfit(_, :text, :boolean) }],
  }
}

// Tests that a mistake in a schema or in rules is reported where it is, as a mismatch spells that.
import json
import mappings { Mismatch }
import ./support/helpers { mistake_in_rules, mistake_in_schema, name_mover }
import ./support/samples { plant, try_samples }
import ./support/writing { rules_json, schema_json }

test "a mistake is reported at its place, wherever that is" {
  var refused = 0
  try_samples(15, (sample, _, _, edit rng) => {
    var schema = schema_json(sample.source), rules = rules_json(sample.rules)
    in_schema = plant(edit rng, edit schema, json.from_int(0))
    expect mistake_in_schema(schema.json()) == in_schema

    // A 0 is no mistake in a constant or a table.
    in_rules = plant(edit rng, edit rules, json.from_int(0))
    if mistake_in_rules(rules.json()) is some(place) {
      expect place == in_rules
      refused += 1
    }
  })

  expect refused > 1000
}

test "a name is spelled as a mismatch spells it, however long or odd it is" {
  name =
    json.quote(each("é", "", "1.5", "a]", "a\n", "\u{1b}", "\u{9b}", "\u{2028}", "a".repeat(2000)))
  spelled = name_mover().convert_json("\{{name}: 1}") catch Mismatch(mismatch) { copy mismatch.at }
  step = if spelled.starts_with("[") { spelled } else { ".{spelled}" }

  (schema, place) = each(
    (`{$: "txt"}`, spelled),
    (`{$: {"record": {$: {"one_of": [1]}}}}`, "{spelled}.record{step}.one_of[0]"),
    (`{"a": {"list": "text", $: 1}}`, "a{step}"),
  )
  expect mistake_in_schema(schema.replace("$", name)) == place

  rules = `[{"to": "a", "if": {"all": [], $: 1}}]`.replace("$", name)
  expect mistake_in_rules(rules) == "[0].if{step}"
}

// Tests that a mistake in a schema or in rules is reported where it is, as a mismatch spells that.
import json { Tree }
import mappings { Mismatch }
import random { Rng }
import ./as_text { rules_json, schema_json }
import ./helpers { name_mover, place_of }
import ./samples { any_name, try_samples }

fn mistake_in_schema(text: Str) -> Text? {
  _ = mappings.read_schema(text) catch e { return e.at }
  none
}

fn mistake_in_rules(text: Str) -> Text? {
  _ = mappings.read_rules(text) catch e { return e.at }
  none
}

// Puts a 0 somewhere in the JSON, in place of a value or as a new member. Returns its place.
fn damage(edit rng: Rng, edit tree: Tree, place: Text) -> Text {
  if rng.below(8) > 0 {
    if edit tree is :list(items) and not items.is_empty() {
      index = rng.below(items.size)
      return damage(edit rng, edit items[index], "{place}[{index}]")
    }

    if tree is :object(fields) {
      name: Text = fields.names.get(rng.below(fields.names.size + 1)) else any_name(edit rng)
      var member: Tree = tree.get(name) else :null
      inner = damage(edit rng, edit member, place_of(name, place))
      _ = tree.put(name, member)
      return inner
    }
  }

  tree = json.from_int(0)
  place
}

test "a mistake is reported at its place, wherever that is" {
  var refused = 0
  try_samples(15, (sample, _, _, edit rng) => {
    var schema = schema_json(sample.source), rules = rules_json(sample.rules)
    in_schema = damage(edit rng, edit schema, "")
    expect mistake_in_schema(schema.json()) == in_schema

    // A 0 is no mistake in a constant or a table.
    in_rules = damage(edit rng, edit rules, "")
    if mistake_in_rules(rules.json()) is some(place) {
      expect place == in_rules
      refused += 1
    }
  })

  expect refused > 1000
}

test "a name is spelled as a mismatch spells it, however long or odd it is" {
  name =
    json.quote(each("é", "", "1.5", "a]", "a\n", "\u{1b}", "\u{9b}", "\u{2028}", "a".repeat(2000)))
  spelled = name_mover().convert_json("\{{name}: 1}") catch Mismatch(mismatch) { copy mismatch.at }
  step = if spelled.starts_with("[") { spelled } else { ".{spelled}" }

  (schema, place) = each(
    (`{$: "txt"}`, spelled),
    (`{$: {"record": {$: {"one_of": [1]}}}}`, "{spelled}.record{step}.one_of[0]"),
    (`{"a": {"list": "text", $: 1}}`, "a{step}"),
  )
  expect mistake_in_schema(schema.replace("$", name)) == place

  rules = `[{"to": "a", "if": {"all": [], $: 1}}]`.replace("$", name)
  expect mistake_in_rules(rules) == "[0].if{step}"
}

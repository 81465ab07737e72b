// What most tests need: a source to map from, and short ways to call the package.
import json
import mappings { Mapping, Problem, Rule, Schema }

// The source that most tests map from.
pub const order = `
  {
    "id": "integer",
    "total": "number",
    "is_gift": "boolean",
    "note": "text?",
    "status": {"one_of": ["open", "paid"]},
    "buyer": {"record": {"name": "text", "phone": "text?"}},
    "shipping": {"record": {"city": "text", "zip": "text?"}, "optional": true},
    "tags": {"list": "text?", "optional": true},
    "lines": {"list": {"record": {"sku": "text", "count": "integer", "color": "text?"}}}
  }
  `

// Two orders, one with every optional field and one with none.
pub const full_order = `
  {
    "id": 7, "total": 19.90, "is_gift": true, "note": "Ring twice", "status": "paid",
    "buyer": {"name": "Ada", "phone": "555"},
    "shipping": {"city": "Leeds", "zip": "LS1"},
    "tags": ["new", null, "big"],
    "lines": [{"sku": "A", "count": 2, "color": "red"}, {"sku": "B", "count": 1}]
  }
  `

pub const bare_order = `
  {"id": 8, "total": 0, "is_gift": false, "status": "open", "buyer": {"name": "Bo"}, "lines": []}
  `

pub fn checked(target: Str, rules: Str, source: Str = order) -> Mapping {
  mappings.check(
    mappings.read_schema(source),
    mappings.read_schema(target),
    mappings.read_rules(rules),
  )
}

// Returns the check's problems, of which there are none if the mapping passes.
pub fn problems_found(source: Schema, target: Schema, rules: List<Rule>) -> List<Problem> {
  _ = mappings.check(source, target, rules) catch refused { return refused.problems }
  []
}

// The same, from JSON text to messages.
pub fn problems(target: Str, rules: Str, source: Str = order) -> List<Text> {
  found = problems_found(
    mappings.read_schema(source),
    mappings.read_schema(target),
    mappings.read_rules(rules),
  )
  found.map(problem => "{problem}")
}

// Returns a target with one field, x, of this shape, and its rules. `value` is the rest of x's
// rule.
fn for_x(shape: Str, value: Str) -> (Text, Text) {
  ("\{\"x\": {shape}}", "[\{\"to\": \"x\", {value}}]")
}

pub fn checked_x(shape: Str, value: Str, source: Str = order) -> Mapping {
  (target, rules) = for_x(shape, value)
  checked(target, rules, source)
}

pub fn problems_of_x(shape: Str, value: Str, source: Str = order) -> List<Text> {
  (target, rules) = for_x(shape, value)
  problems(target, rules, source)
}

// Returns what x becomes for the full order and for the bare one.
pub fn values_of_x(shape: Str, value: Str) -> List<Text> {
  mapping = checked_x(shape, value)
  [full_order, bare_order].map(document => {
    target = mapping.convert(json.parse(document).tree())
    target.get("x")?.json() else "absent"
  })
}

// Moves the text `name` to `n`.
pub fn name_mover() -> Mapping {
  checked(`{"n": "text"}`, `[{"to": "n", "from": "name"}]`, `{"name": "text"}`)
}

// Returns a call's result, or else its failure's message.
fn result_or_message<E: Shown>(call: fn() -> Text fails E) -> Text {
  call() catch e { "{e}" }
}

pub fn answer(mapping: Mapping, text: [u8]) -> Text {
  result_or_message(() => mapping.convert_json(text))
}

pub fn answer_ignoring_unknown(mapping: Mapping, text: [u8]) -> Text {
  result_or_message(() => mapping.convert_json_ignoring_unknown(text))
}

pub fn answers(mapping: Mapping, text: [u8]) -> List<Text> {
  [answer(mapping, text), answer_ignoring_unknown(mapping, text)]
}

pub fn complaint_about_schema(text: Str) -> Text {
  result_or_message(() => {
    _ = mappings.read_schema(text)
    "accepted"
  })
}

pub fn complaint_about_rules(text: Str) -> Text {
  result_or_message(() => {
    _ = mappings.read_rules(text)
    "accepted"
  })
}

// These two return the place of the mistake, or none if the text is accepted.
pub fn mistake_in_schema(text: Str) -> Text? {
  _ = mappings.read_schema(text) catch e { return e.at }
  none
}

pub fn mistake_in_rules(text: Str) -> Text? {
  _ = mappings.read_rules(text) catch e { return e.at }
  none
}

// Returns what each call that takes text says of this one.
pub fn complaints(text: Str) -> List<Text> {
  [complaint_about_schema(text), complaint_about_rules(text)] + answers(name_mover(), text)
}

// Whether no message may have this character as it is.
pub fn is_control(character: Char) -> Bool {
  code = Int(character)
  code <= 0x1f or 0x7f <= code <= 0x9f or code == 0x2028 or code == 0x2029
}

// Spells the place of a field, for the names that samples.tests draws.
pub fn place_of(name: Str, outer: Str) -> Text {
  if name == "" or [".", "[", "]"].any(mark => name.contains(mark)) or name.chars.any(is_control) {
    return "{outer}[{json.quote(name)}]"
  }

  if outer == "" { name } else { "{outer}.{name}" }
}

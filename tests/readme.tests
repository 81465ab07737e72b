// Tests that README.md's examples do what it says.
import mappings
import ./support/helpers { checked, problems }

const readme: [u8] = embed "../README.md"

// Returns the first block of code after these words.
fn block_after(words: Str) -> Str {
  rest = readme.utf8()?.cut_text(words).1 else panic("README.md has the words")
  block = rest.split_text("```").get(1) else panic("a block follows them")
  block.cut('\n').1 else panic("a block's first line names its language")
}

const person_demo: [u8] = embed "../demo/person.stet"

test "the first example is the demo, which has tests of its own" {
  expect block_after("# mappings").replace("acme/mappings", "mappings").bytes == person_demo
}

test "the first example is refused as shown, if it has no fallback" {
  [_, source, _, target, _, rules, ..] = block_after("# mappings").split('`').list()
    else panic("it starts with its schemas and its rules")
  [problem] = problems(target, rules.replace(`, "fallback": {"constant": "unknown"}`, ""), source)
    else panic("it has one problem")
  expect readme.contains("```\n{problem}\n```")
}

test "a nested else is accepted where the check would have to reason across conditions" {
  source = `{"email": "text?", "phone": "text?"}`
  target = `{"contact": "text"}`
  separate = `
    [
      {"when": {"present": "email"}, "then": [{"to": "contact", "from": "email"}]},
      {"when": {"not": {"present": "email"}}, "then": [{"to": "contact", "constant": "unknown"}]}
    ]
    `
  either = `
    [{"to": "contact", "if": {"any": [{"present": "email"}, {"present": "phone"}]},
      "then": {"from": "email", "fallback": "phone"}, "else": {"constant": "unknown"}}]
    `
  expect problems(target, separate, source).has("contact: may be written twice")
  expect problems(target, either, source)
    == ["contact: phone may be absent, so it needs a guard or a fallback"]

  mapping = checked(target, block_after("a nested `else`"), source)
  expect mapping.convert_json(`{"email": "a", "phone": "5"}`) == `{"contact":"a"}`
  expect mapping.convert_json(`{"phone": "5"}`) == `{"contact":"5"}`
  expect mapping.convert_json(`{}`) == `{"contact":"unknown"}`
}

const bounded_demo: [u8] = embed "../demo/bounded.stet"

test "the example of a bound is the demo, which has tests of its own" {
  expect block_after("`tasks.isolated`:").replace("acme/mappings", "mappings").bytes == bounded_demo
}

const totals_demo: [u8] = embed "../demo/totals.stet"

test "the example of an order is the demo, which has tests of its own" {
  expect block_after("demo/totals.stet:").replace("acme/mappings", "mappings").bytes == totals_demo
}

test "the example of a copy gives what's shown" {
  [source, target, rules] =
    block_after("the rules between them:").lines() else panic("it has three")
  mapping = checked(target, rules, source)
  document = `{"note":"hi","total":"19.90","secret":"x","id":7}`
  expect readme.contains("`{document}` into `{mapping.convert_json(document)}`")
  expect mapping.unused_fields() == ["secret"]
  expect mappings.read_rules(rules)[0] == :copy_fields(mappings.FieldCopy([], except: ["total"]))
}

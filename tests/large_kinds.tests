// Tests that a check's memory and messages grow with its input, and not with the number of rules
// times the size of a schema.
import tasks
import ./support/helpers { problems }

const count = 1000

// No test here has over 200 KB of JSON. A copy of the schema for each rule would take over 100 MB.
const limits = tasks.Limits { memory: 16 << 20 }

fn listed(item: fn(Int) -> Text) -> Text { List.filled_by(count, i => item(i)).join(",") }

fn many_options() -> Text { "\{\"one_of\": [{listed(i => "\"K{i}\"")}]}" }

test "a large table whose keys are all in the wrong case is refused" {
  source = "\{\"a\": {many_options()}}"
  rules = "[\{\"to\": \"x\", \"lookup\": \"a\", \"table\": \{{listed(i => "\"k{i}\": {i}")}}}]"
  expect tasks.isolated(limits, f: () => problems(`{"x": "integer?"}`, rules, source).size) == count
}

// The members of a shape that is large in one of the ways that a shape can be.
fn large_shape() -> Text {
  each(
    "\"one_of\": [{listed(i => "\"K{i}\"")}]",
    "\"record\": \{{listed(i => "\"a{i}\": \"text?\"")}}",
    `"list": {`.repeat(count) + `"list": "text"` + "}".repeat(count),
  )
}

test "no kind of rule copies or prints a large shape each time that it's used" {
  large = "\{{large_shape()}, \"optional\": true}"
  source = "\{\"large\": {large}, \"small\": \"boolean\"}"
  target = "\{\"x\": \{\"list\": {each(large, `"boolean?"`)}}}"
  value = each(
    `"large"`,
    `"small"`,
    `{"constant": 1}`,
    `{"list": []}`,
    `{"fields": []}`,
    `{"fields": [{"copy": "large"}]}`,
    `{"join": []}`,
    `{"if": {"field": "large", "equals": 1}, "then": {"constant": null}}`,
    `{"lookup": "large", "table": {"?": null}}`,
    `{"lookup": "small", "table": {"true": 1}}`,
    `{"each": "large", "as": "i", "item": {"constant": 1}}`,
    `{"count": "large"}`,
    `{"number": "large"}`,
    `{"sum": "large"}`,
    `{"first": ["large"]}`,
    `{"flatten": ["large"]}`,
  )

  // The value comes many times in a row, or once inside many fallbacks.
  around = `{"if": {"all": []}, "fallback": {"constant": null}, "then": `
  items = each(listed(_ => copy value), around.repeat(count) + value + "}".repeat(count))
  rules = "[\{\"to\": \"x\", \"list\": [{items}]}]"

  messages = tasks.isolated(limits, f: () => problems(target, rules, source))
  expect messages.all(message => message.size < 200)
}

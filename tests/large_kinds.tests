// Tests that a check's memory and messages grow with its input, and not with the number of rules
// times the size of a schema.
import tasks
import ./helpers { problems }

const count = 1000

// No test here has over 200 KB of JSON. A copy of the schema for each rule would take over 100 MB.
const limits = tasks.Limits { memory: 16 << 20 }

fn listed(item: fn(Int) -> Text) -> Text { List.filled_by(count, i => item(i)).join(",") }

fn many_options() -> Text { "\{\"one_of\": [{listed(i => "\"K{i}\"")}]}" }

test "a large table whose keys are all in the wrong case is refused" {
  source = "\{\"a\": {many_options()}}"
  rules = "[\{\"to\": \"x\", \"lookup\": \"a\", \"table\": \{{listed(i => "\"k{i}\": {i}")}}}]"
  expect tasks.isolated(limits, f: () => problems(`{"x": "integer?"}`, rules, source).size) == count
}

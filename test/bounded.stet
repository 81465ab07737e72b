// Runs three small but costly documents through the built package, under README.md's bound.
import mappings
import tasks
import ../demo/bounded { convert_bounded }

data NotStopped { case: Text }
data WrongResult { case: Text }

// What an `each` does with `outer`, which isn't in its item.
data Case {
  name: Text,
  outer_shape: Text,
  per_item: Text,
  outer: Text,
  items: Size,
  reason: tasks.StopReason,
}

fn document(outer: Str, items: Size) -> Text {
  "\{\"outer\":{outer},\"lines\":[{List.filled(items, "1").join(",")}]}"
}

fn run(case: Case, small_outer: Str, expected: Str) {
  mapping = mappings.check(
    mappings.read_schema("\{\"outer\":\"{case.outer_shape}\",\"lines\":\{\"list\":\"integer\"}}"),
    mappings.read_schema(`{"x": {"list": "scalar?"}}`),
    mappings.read_rules("[\{\"to\":\"x\",\"each\":\"lines\",\"as\":\"l\",{case.per_item}}]"),
  )

  start = Clock.monotonic()
  if stop_reason(mapping, document(case.outer, case.items)) != case.reason {
    fail NotStopped { case: case.name }
  }

  Console.print("{case.name}: stopped after {(Clock.monotonic() - start).ms()} ms")
  if convert_bounded(mapping, document(small_outer, 2)) != expected {
    fail WrongResult { case: case.name }
  }
}

fn stop_reason(mapping: mappings.Mapping, text: Str) -> tasks.StopReason? {
  _ = convert_bounded(mapping, text) catch tasks.StopReport(report) { return report.reason }
  none
}

fn main() {
  equals = Case {
    name: "an equals",
    outer_shape: "number",
    per_item: `"where": {"field": "outer", "equals": 2}, "item": "l"`,
    outer: "7".repeat(200_000),
    items: 100_000,
    reason: :cpu,
  }

  run(equals, "2", `{"x":[1,1]}`)

  table = List.filled_by(250, i => "\"k{i}\":{i}").join(",")
  lookup = Case {
    name: "a lookup",
    outer_shape: "text",
    per_item: "\"item\":\{\"lookup\":\"outer\",\"table\":\{{table}}}",
    outer: "\"{"k".repeat(400_000)}\"",
    items: 200_000,
    reason: :cpu,
  }

  run(lookup, `"k7"`, `{"x":[7,7]}`)

  move = Case {
    name: "a move",
    outer_shape: "text",
    per_item: `"item": "outer"`,
    outer: "\"{"a".repeat(20_000)}\"",
    items: 10_000,
    reason: :memory,
  }

  run(move, `"a"`, `{"x":["a","a"]}`)
}

// Runs long, wide and deep inputs through the built package, and prints how long each takes.
import json
import mappings
import tasks

data WrongResult { case: Text }

fn run(
  case: Str,
  source: Str,
  target: Str,
  rules: Str,
  document: Str,
  expected: Str,
  unused: List<Text> = [],
) {
  start = Clock.monotonic()
  mapping = mappings.check(
    mappings.read_schema(source),
    mappings.read_schema(target),
    mappings.read_rules(rules),
  )
  is_right = mapping.unused_fields() == unused and mapping.convert_json(document) == expected
  if not is_right { fail WrongResult { case } }
  Console.print("{case}: {(Clock.monotonic() - start).ms()} ms")
}

fn listed(count: Size, item: fn(Int) -> Text) -> Text {
  List.filled_by(count, i => item(i)).join(",")
}

fn long_list(count: Size) {
  run(
    "{count} items",
    source: `{"a": {"list": {"record": {"b": "integer", "c": "text?"}}}}`,
    target: `{"x": {"list": "text"}}`,
    rules: `[{"to": "x", "each": "a", "as": "i", "item": {"from": "i.c", "fallback": {"join": ["i.b"]}}}]`,
    document: "\{\"a\":[{listed(count, i => "\{\"b\":{i}}")}]}",
    expected: "\{\"x\":[{listed(count, i => "\"{i}\"")}]}",
  )
}

fn counted_items(count: Size) {
  run(
    "{count} items, each told how many there are",
    source: `{"l":{"list":"integer?"}}`,
    target: `{"o":{"list":"integer"}}`,
    rules: `[{"to":"o","each":"l","as":"x","item":{"count":"l"}}]`,
    document: "\{\"l\":[{listed(count, i => "{i}")}]}",
    expected: "\{\"o\":[{listed(count, _ => "{count}")}]}",
    unused: ["l[]"],
  )
}

fn wide_record(count: Size) {
  run(
    "{count} guarded fields",
    source: "\{{listed(count, i => "\"a{i}\":\"integer?\"")}}",
    target: "\{{listed(count, i => "\"x{i}\":\"integer?\"")}}",
    rules: "[{listed(count, i => "\{\"when\":\{\"present\":\"a{i}\"},\"then\":[\{\"to\":\"x{i}\",\"from\":\"a{i}\"}]}")}]",
    document: "\{{listed(count, i => "\"a{i}\":{i}")}}",
    expected: "\{{listed(count, i => "\"x{i}\":{i}")}}",
  )
}

fn wide_copies(count: Size) {
  schema = "\{{listed(count, i => "\"a{i}\":\"text\"")}}"
  document = "\{{listed(count, i => "\"a{i}\":\"{i}\"")}}"
  run("{count} copied fields", schema, schema, `[{"copy":[]}]`, document, document)

  // Neither the names that a copy skips nor the fields that it leaves may be searched for each
  // field or each item.
  skipped = listed(count - 1, i => "\"a{i + 1}\"")
  run(
    "{count} items, each with one copied field of {count}",
    source: "\{\"r\":\{\"record\":{schema}},\"l\":\{\"list\":\"integer\"}}",
    target: "\{\"r\":\{\"record\":{schema}},\"l\":\{\"list\":\{\"record\":{schema.replace("text", "text?")}}}}",
    rules: "[\{\"copy\":[],\"except\":[\"l\"]},\{\"to\":\"l\",\"each\":\"l\",\"as\":\"i\",\"where\":\{\"present\":\"i\"},\"item\":\{\"fields\":[\{\"copy\":\"r\",\"except\":[{skipped}]}]}}]",
    document: "\{\"r\":{document},\"l\":[{listed(count, _ => "0")}]}",
    expected: "\{\"r\":{document},\"l\":[{listed(count, _ => `{"a0":"0"}`)}]}",
  )
}

fn deep_copy(depth: Size) {
  schema = `{"a":` + `{"list":`.repeat(depth) + `{"record":{"b":"text"}}` + "}".repeat(depth + 1)
  document = `{"a":` + "[".repeat(depth) + `{"b":"c"}` + "]".repeat(depth) + "}"
  item =
    `"each":"a","as":"a","item":{`.repeat(depth) + `"fields":[{"copy":"a"}]` + "}".repeat(depth)
  run("a copy {depth} deep", schema, schema, "[\{\"to\":\"a\",{item}}]", document, document)
}

fn nested_copies(depth: Size) {
  run(
    "a copy in each of {depth} nested records",
    source: `{"b":"text"}`,
    target: `{"b":"text","a":{"record":`.repeat(depth) + "\{}" + "}}".repeat(depth),
    rules: `[{"copy":[]},{"to":"a","fields":`.repeat(depth) + "[]" + "}]".repeat(depth),
    document: `{"b":"c"}`,
    expected: `{"b":"c","a":`.repeat(depth) + "\{}" + "}".repeat(depth),
  )
}

fn large_table(count: Size) {
  options = listed(count, i => "\"k{i}\"")
  run(
    "{count} options, each looked up",
    source: "\{\"a\":\{\"list\":\{\"one_of\":[{options}]}}}",
    target: `{"x": {"list": "integer"}}`,
    rules: "[\{\"to\":\"x\",\"each\":\"a\",\"as\":\"i\",\"item\":\{\"lookup\":\"i\",\"table\":\{{listed(count, i => "\"k{i}\":{i}")}}}}]",
    document: "\{\"a\":[{options}]}",
    expected: "\{\"x\":[{listed(count, i => "{i}")}]}",
  )
}

fn deep_lists(depth: Size) {
  schema = `{"a":` + `{"list":`.repeat(depth) + `"text"` + "}".repeat(depth + 1)
  document = `{"a":` + "[".repeat(depth) + `"b"` + "]".repeat(depth) + "}"
  item = `"each":"a","as":"a","item":{`.repeat(depth) + `"from":"a"` + "}".repeat(depth)
  run("lists {depth} deep", schema, schema, "[\{\"to\":\"a\",{item}}]", document, document)
}

fn long_chain(depth: Size) {
  chain = List
    .filled_by(depth, i => "\"if\":\{\"field\":\"a\",\"equals\":{i}},\"then\":\"a\",\"else\":\{")
    .join("")
  rules = "[\{\"to\":\"a\",{chain}\"constant\":0{"}".repeat(depth)}}]"
  run(
    "a chain of {depth} conditions",
    `{"a":"integer?"}`,
    `{"a":"integer"}`,
    rules,
    `{}`,
    `{"a":0}`,
  )
}

fn long_sum(case: Str, items: Str, total: Str) {
  run(
    case,
    source: `{"a":{"list":"decimal"}}`,
    target: `{"s":"number"}`,
    rules: `[{"to":"s","sum":"a"}]`,
    document: "\{\"a\":[{items}]}",
    expected: "\{\"s\":{total}}",
  )
}

// If each short item were carried through the long one, or padded to its length, these would take
// 20 billion steps.
fn long_sums() {
  nines = "9".repeat(200_000)
  ones = "1".repeat(200_000)
  long_sum("a sum of 1000000 cents", "0.01" + ",0.01".repeat(999_999), "10000.00")
  long_sum("a sum that goes up and down at 200000 nines", nines + ",1,-1".repeat(50_000), nines)
  long_sum("a sum with 200000 places", "0.{ones}" + ",1".repeat(100_000), "100000.{ones}")
}

fn long_order(count: Size) {
  run(
    "{count} lines, counted, picked from, flattened and added up",
    source: `{"a": {"list": {"record": {"b": "decimal_text", "c": {"list": "integer?"}}}}}`,
    target: `{"count": "integer", "first": "integer?", "sum": "decimal"}`,
    rules: `
      [
        {"to": "count", "count": "a", "as": "i", "where": {"field": "i.b", "equals": "0.5"}},
        {"to": "first", "first": {"flatten": {"each": "a", "as": "i", "item": "i.c"}}},
        {"to": "sum", "sum": {"each": "a", "as": "i", "item": {"number": "i.b"}}}
      ]
      `,
    document: `{"a":[` + `{"b":"0.5","c":[null]},`.repeat(count - 1) + `{"b":"-0.5","c":[7]}]}`,
    expected: "\{\"count\":{count - 1},\"first\":7,\"sum\":{count / 2 - 1}.0}",
  )
}

fn deep_picks(depth: Size) {
  rule = `"first":{"flatten":{`.repeat(depth / 2) + `"from":"a"` + "}".repeat(depth)
  run(
    "firsts and flattens {depth} deep",
    source: `{"a":` + `{"list":`.repeat(depth) + `"text"` + "}".repeat(depth + 1),
    target: `{"a":"text?"}`,
    rules: "[\{\"to\":\"a\",{rule}}]",
    document: `{"a":` + "[".repeat(depth) + `"b"` + "]".repeat(depth) + "}",
    expected: `{"a":"b"}`,
  )
}

fn left_out(count: Size) {
  case = "{count} unused fields and as many unknown ones"
  source = mappings.read_schema("\{{listed(count, i => "\"a.{i}\":\"integer?\"")}}")
  document = json.parse("\{{listed(count, i => "\"a.{i}\":{i},\"b{i}\":0")}}").tree()

  start = Clock.monotonic()
  mapping = mappings.check(source, mappings.Schema(), [])
  is_right = mapping.unused_fields().join(",") == listed(count, i => "[\"a.{i}\"]")
    and mapping.without_unknown_fields(document).json()
      == "\{{listed(count, i => "\"a.{i}\":{i}")}}"
  if not is_right { fail WrongResult { case } }
  Console.print("{case}: {(Clock.monotonic() - start).ms()} ms")
}

// Each kind of fault comes at the very end of a text, after many items and deep inside.
fn late_faults(count: Size, depth: Size) {
  case = "faults after {count} unknown items, {depth} deep"
  mapping = mappings.check(mappings.Schema(), mappings.Schema(), [])
  before = "\{\"x\":[{listed(count, i => "\{\"b\":\"\\u00e9{i}\"}")}]," + `"a":{`.repeat(depth)
  after = "}".repeat(depth + 1)
  schema = `{"a":` + `{"list":`.repeat(depth) + `"txt"` + after

  start = Clock.monotonic()
  is_right = answer(mapping, before + after) == "\{}"
    and answer(mapping, before + `"b":1,"b":2` + after) == "a.".repeat(depth) + "b is repeated"
    and answer(mapping, before + `"\ud83d":1` + after).ends_with("at byte {before.size + 1}")
    and (("{mappings.read_schema(schema).size}") catch e { e.at }) == "a" + ".list".repeat(depth)
  if not is_right { fail WrongResult { case } }
  Console.print("{case}: {(Clock.monotonic() - start).ms()} ms")
}

// This runs in a task, as a service's conversion would.
fn answer(mapping: mappings.Mapping, document: Str) -> Text {
  tasks.isolated(f: () => mapping.convert_json_ignoring_unknown(document)) catch e { "{e}" }
}

fn main() {
  long_list(1_000_000)
  counted_items(1_000_000)
  wide_record(100_000)
  wide_copies(100_000)
  large_table(100_000)
  long_sums()
  long_order(1_000_000)
  left_out(100_000)
  deep_lists(9_990)
  deep_copy(9_990)
  nested_copies(4_990)
  long_chain(9_990)
  deep_picks(9_990)
  late_faults(1_000_000, 9_990)
}

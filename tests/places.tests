// Tests that no two places in a target are spelled alike.
import mappings { Count, Expression, Kind, PerItem, Shape }
import ./support/helpers { problems, problems_found }

// The steps to a place, and a value of this kind that reads an unknown field there.
data Way { steps: List<Text>, kind: Kind, value: Expression }

// Each of these could be taken for some other step, or for a part of one.
const names: List<Text> = [
  "join",
  "number",
  "first",
  "count",
  "flatten",
  "sum",
  "[first]",
  `"first"`,
  "a[first]",
  "a.first",
  "a",
  "",
  "0",
  "[0]",
  "[]",
]

fn Way.inside(self, step: Str, take kind: Kind, take value: Expression) -> Way {
  Way { steps: [copy step] + @steps, kind, value }
}

// Each way that has one more step before these.
fn Way.longer(self) -> List<Way> {
  shape = Shape { kind: @kind }
  var ways = names.map(
    name => @inside(
      "field {name}",
      :record(Map.of_pairs([(copy name, shape)])),
      :record([:set(name, @value)]),
    )
  )
  ways.push(
    @inside("each item", :list(shape), :each(PerItem { list: ["l"], name: "i", item: @value }))
  )
  ways.push(@inside("item 0", :list(shape), :list([@value])))
  if @kind is :decimal_text { ways.push(@inside("number", :decimal, :number(@value))) }
  if @kind is :list(item) {
    ways.push(@inside("first", item.kind, :first(@value)))
    match item.kind {
      :list(_) => ways.push(@inside("flatten", item.kind, :flatten(@value)))
      :scalar => ways.push(@inside("join", :text, :join(@value, "")))
      :decimal => ways.push(@inside("sum", :decimal, :sum(@value)))
      else => {}
    }
  }

  ways
}

// Returns where the check reports the unknown field, or none if the way doesn't start at a record.
fn Way.place(self) -> Text? {
  :record(target) = @kind else return none
  :record(rules) = @value else return none
  found = problems_found(mappings.read_schema(`{"l":{"list":"text"}}`), target, rules)
  if found.is_empty() { panic("the source has no such field") }
  found.first_where(problem => problem.reason is :unknown_source(_))?.at
}

test "places with different steps are spelled differently, whatever the fields are called" {
  kinds = mappings.read_schema(
    `{"a":"decimal_text","b":{"list":"scalar"},"c":{"list":"decimal"},"d":{"list":{"list":"text"}}}`
  )
  var ways = kinds.values().map(shape => Way { steps: [], kind: shape.kind, value: :move(["?"]) })
  ways.push(Way { steps: ["count"], kind: :integer, value: :count(Count { list: ["?"] }) })

  var steps_to = Map<Text, List<Text>>()
  for _ in 0..3 {
    ways = ways.flat_map(way => way.longer())
    for way in ways {
      place = way.place() else continue
      expect steps_to.get_or_insert(place, way.steps) == way.steps
    }
  }

  // Otherwise the test would show little.
  for operand in ["join", "number", "first", "count", "flatten", "sum"] {
    expect steps_to.any((_, steps) => steps.has(operand))
  }
}

test "one place may have a quoted name, an operand, an item and a field" {
  source = `{"a.b":{"list":{"record":{"first":"text?"}}}}`
  target = `{"x.y":{"record":{"first":"integer"},"optional":true}}`
  expect problems(target, `[{"to":"x.y","first":{"from":["a.b"]}}]`, source) == [
    `["x.y"][first][].first: ["a.b"][].first may be absent, so it needs a guard or a fallback`,
    `["x.y"][first][].first: must be an integer, but ["a.b"][].first is text`,
  ]
}

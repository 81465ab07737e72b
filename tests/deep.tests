// Tests deeply nested documents. A native stack has room for any of these, so test/in_node.sh runs
// this file as JavaScript too.
import random { Rng }
import ./support/helpers { answers, checked }
import ./support/samples { plant, try_samples }

test "a field that's nested 9,990 deep is dropped or refused as any other is" {
  (open, close, step) = each(("[", "]", "[0]"), (`{"c":`, "}", ".c"))
  deep = open.repeat(9_989) + "[]" + close.repeat(9_989)
  mapping = checked(`{"a":"text?"}`, `[{"copy":[]}]`, `{"a":"text?"}`)
  expect answers(mapping, `{"a":"k","x":` + deep + "}") == ["x isn't in the schema", `{"a":"k"}`]
  expect answers(mapping, `{"a":` + deep + "}") == List.filled(2, "a must be text")

  repeat = open.repeat(9_990) + `{"b":1,"b":2}` + close.repeat(9_990)
  expect answers(mapping, `{"a":"k","x":` + repeat + "}")
    == List.filled(2, "x{step.repeat(9_990)}.b is repeated")
}

test "a deep document may have a byte-order mark, and its values arrive as they were" {
  schema = `{"n":"number","t":"text","r":{"record":{"u":"text?"}}}`
  deep = "[".repeat(200) + "]".repeat(200)
  document = "\u{feff}" + `{"x":` + deep + `,"r":{"u":null},"t":"\u00e9","n":1.50E+2}`
  expect answers(checked(schema, `[{"copy":[]}]`, schema), document)
    == ["x isn't in the schema", `{"n":1.50E+2,"t":"é","r":{"u":null}}`]
}

// What's written before and after a value to nest it, and the steps that then lead to it.
data Nest { open: Text = "", close: Text = "", steps: Text = "" }

// Each of these is one level.
const levels: List<Nest> = [
  Nest { open: "[", close: "]", steps: "[0]" },
  Nest { open: `[1,"[",`, close: ",null]", steps: "[2]" },
  Nest { open: `{"c":`, close: "}", steps: ".c" },
  Nest { open: `{"b":1,"":`, close: `,"c":2}`, steps: `[""]` },
]

fn nest(edit rng: Rng, depth: Size) -> Nest {
  drawn = List.filled_by(depth, _ => rng.below(levels.size))
  Nest {
    open: drawn.map(index => levels[index].open).join(""),
    close: drawn.reversed().map(index => levels[index].close).join(""),
    steps: drawn.map(index => levels[index].steps).join(""),
  }
}

test "nesting that's deeper than the schema makes no difference, wherever it is and whatever it holds" {
  set_time_limit(120s)
  innermost = each(`1`, `{"b":1,"b":2}`, `"\ud83d"`, `[1,]`)
  var converted = 0
  try_samples(18, (_, mapping, valid, edit rng) => {
    var document = copy valid
    place = plant(edit rng, edit document, :text("HERE"))

    // No sample's schema is as deep as the outer nest.
    outer = nest(edit rng, 6)
    inner = nest(edit rng, if rng.below(50) == 0 { 9_980 } else { 1 + rng.below(200) })
    around = document.json().replace(`"HERE"`, "{outer.open}HERE{outer.close}")
    deep = around.replace("HERE", inner.open + innermost + inner.close)

    // The spaces keep a fault at the same byte.
    shallow = answers(mapping, around.replace("HERE", " ".repeat(inner.open.size) + innermost))
    if innermost == `{"b":1,"b":2}` {
      repeat = "{place}{outer.steps}{inner.steps}.b is repeated"
      expect answers(mapping, deep).all(said => said == repeat.trim_prefix("."))
    } else {
      expect answers(mapping, deep) == shallow
    }

    if shallow[1].starts_with("\{") { converted += 1 }
  })

  // Otherwise the samples would show little.
  expect converted > 100 or innermost != "1"
}

test "a document that's nested past the parser's limit is refused" {
  var rng = random.new(19)
  around = nest(edit rng, each(10_000, 100_000))
  mapping = checked(`{}`, `[]`, `{}`)
  expect answers(mapping, `{"x":` + around.open + "1" + around.close + "}")
    == List.filled(2, "is nested too deeply: the limit is 10000 levels")
}

// Tests deeply nested documents. A native stack has room for any of these, so test/in_node.sh runs
// this file as JavaScript too.
import mappings { Mapping }
import ./helpers { checked }

// Returns what `convert_json` says, and then what `convert_json_ignoring_unknown` does.
fn answers(mapping: Mapping, text: Str) -> List<Text> {
  [
    mapping.convert_json(text) catch e { "{e}" },
    mapping.convert_json_ignoring_unknown(text) catch e { "{e}" },
  ]
}

test "a field that's nested 9,990 deep is dropped or refused as any other is" {
  (open, close, step) = each(("[", "]", "[0]"), (`{"c":`, "}", ".c"))
  deep = open.repeat(9_989) + "[]" + close.repeat(9_989)
  mapping = checked(`{"a":"text?"}`, `[{"copy":[]}]`, `{"a":"text?"}`)
  expect answers(mapping, `{"a":"k","x":` + deep + "}") == ["x isn't in the schema", `{"a":"k"}`]
  expect answers(mapping, `{"a":` + deep + "}") == List.filled(2, "a must be text")

  repeat = open.repeat(9_990) + `{"b":1,"b":2}` + close.repeat(9_990)
  expect answers(mapping, `{"a":"k","x":` + repeat + "}")
    == List.filled(2, "x{step.repeat(9_990)}.b is repeated")
}

// Tests that a repeated name is refused with its place.
import json
import mappings { Malformed }
import random { Rng }
import ./support/helpers { answers, checked, complaints, place_of }
import ./support/samples { any_name }

test "a table's repeated key is reported at its place" {
  rules = `[{"to":"n","lookup":"name","table":{"DE":"Germany","FR":"France","DE":"Denmark"}}]`
  expect mappings.read_rules(rules) fails Malformed { at: "[0].table.DE", reason: "is repeated" }
}

test "of several repeated names, the one whose second use comes first is reported" {
  mapping = checked(`{}`, `[]`, `{"lines":{"list":{"record":{"sku":"text"}}}}`)
  document = `{"lines":[{"sku":"a"},{"sku":"b","sku":"c"}],"lines":[]}`
  expect answers(mapping, document) == List.filled(2, "lines[1].sku is repeated")
}

// Writes random JSON, and notes the place of each repeated name as it's written.
fn write_value(edit rng: Rng, edit text: Text, edit repeats: List<Text>, place: Text, depth: Int) {
  if depth == 0 { return text.add(`"a"`) }

  is_list = rng.below(3) == 0
  text.add(if is_list { "[" } else { "\{" })
  var names = Set<Text>()
  for index in 0..rng.below(5) {
    if index > 0 { text.add(", ") }
    name = any_name(edit rng)
    inner = if is_list { "{place}[{index}]" } else { place_of(name, place) }
    if not is_list {
      if not names.add(name) { repeats.push(inner) }
      text.add(if name == "a" and rng.below(2) == 0 { `"\u0061":` } else { "{json.quote(name)}:" })
    }

    write_value(edit rng, edit text, edit repeats, inner, rng.below(depth))
  }

  text.add(if is_list { "]" } else { "}" })
}

test "every call that takes text reports the first repeat, and only if there is one" {
  var rng = random.new(16), with_several = 0
  for _ in 0..2000 {
    var text = "", repeats = List<Text>()
    write_value(edit rng, edit text, edit repeats, "", 8)
    if repeats.size > 1 { with_several += 1 }

    for complaint in complaints(text) {
      expect complaint.strip_suffix(" is repeated") == repeats.first()
    }
  }

  expect with_several > 200
}

test "a repeated name's place is given in full, however long, deep or odd it is" {
  (name, step) = each(("a".repeat(2000), "." + "a".repeat(2000)), (`\u009b\n`, `["\u009b\n"]`))
  depth = each(1, 9_999)
  text = `{"a":`.repeat(depth) + "\{\"{name}\":1,\"{name}\":2}" + "}".repeat(depth)
  expect complaints(text) == List.filled(4, "a{".a".repeat(depth - 1)}{step} is repeated")
}

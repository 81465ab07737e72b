// Tests dropping a document's unknown fields, from a tree and then from JSON text.
import json { Tree }
import mappings { Kind, Mismatch }
import random { Rng }
import ./support/helpers { answer, answer_ignoring_unknown, checked, name_mover }
import ./support/samples { try_samples }

test "unknown fields are refused unless the caller drops them" {
  mapping = checked(`{}`, `[]`, `{"a": {"list": {"record": {"b": "text"}}}}`)
  document = json.parse(`{"a": [{"x": 1, "b": "c"}], "y": null}`).tree()
  expect mapping.convert(document) fails Mismatch { at: "y", fault: :unknown_field }

  known = mapping.without_unknown_fields(document)
  expect known.json() == `{"a":[{"b":"c"}]}`
  expect mapping.convert(known).json() == `{}`

  mistyped = mapping.without_unknown_fields(json.parse(`{"a": {"x": 1}}`).tree())
  expect mapping.convert(mistyped) fails Mismatch { at: "a", .. }
}

test "a listed field is kept in its place, even if it's optional, null or of the wrong type" {
  source =
    `{"a": "text?", "b": "text?", "c": {"record": {"d": "text?"}, "optional": true}, "e": "text?"}`
  document = json.parse(`{"c": {"x": 1, "d": [{"y": 2}]}, "c.d": 3, "b": null, "a": " f"}`).tree()
  expect checked(`{}`, `[]`, source).without_unknown_fields(document).json()
    == `{"c":{"d":[{"y":2}]},"b":null,"a":" f"}`
}

fn maybe_add_unknown(edit rng: Rng, edit record: Tree, known: [Text]) {
  name = samples.any_name(edit rng)
  if not known.has(name) {
    _ = record.put(name, if rng.below(2) == 0 { :null } else { :text(name) })
  }
}

// Scatters unknown fields through a value's records.
fn padded(edit rng: Rng, value: Tree, kind: Kind) -> Tree {
  match (value, kind) {
    (:list(items), :list(shape)) => :list(items.map(item => padded(edit rng, item, shape.kind)))
    (:object(fields), :record(schema)) => {
      var record = json.from_members([])
      maybe_add_unknown(edit rng, edit record, schema.keys())
      for index, name in fields.names {
        _ = record.put(name, padded(edit rng, fields.values[index], schema[name].kind))
        maybe_add_unknown(edit rng, edit record, schema.keys())
      }

      record
    }
    else => value
  }
}

test "dropping the unknown fields that were added to a valid source gives it back" {
  try_samples(each(12, 13), (sample, mapping, document, edit rng) => {
    expect mapping.without_unknown_fields(document) == document
    expect mapping.without_unknown_fields(padded(edit rng, document, :record(sample.source)))
      == document
  })
}

test "unknown fields are dropped, and the rest is converted or refused as usual" {
  document = `{"x":{"y":[1]},"name":"Ann \ud83d\ude00","z":null}`
  expect name_mover().convert_json_ignoring_unknown(document) == `{"n":"Ann 😀"}`
  expect name_mover().convert_json(document) fails Mismatch { at: "x", fault: :unknown_field }
  expect name_mover().convert_json_ignoring_unknown(`{"x":1}`) fails Mismatch {
    at: "name",
    fault: :absent,
  }
}

test "half of a surrogate pair is refused, whether its field is moved or dropped" {
  document = each(`{"name":"Ann \ud83d","x":1}`, `{"name":"a","x":"\udc00"}`)
  expect name_mover().convert_json_ignoring_unknown(document) fails json.Error {
    cause: :invalid,
    ..,
  }

  expect name_mover().convert_json_ignoring_unknown(`{"name":"\\ud83d"}`) == `{"n":"\\ud83d"}`
}

fn nested(depth: Size) -> Text { "[".repeat(depth) + "]".repeat(depth) }

// Values that readers of JSON disagree about, and a few plain ones.
fn odd_value() -> List<u8> {
  each(
    concat([each(`"a"`, `null`, `1E400`, `01`, `NaN`, `[1,]`, `1 /**/`, "\"\n\"", `"\u0000"`)]),
    concat([each(`"\ud83d"`, `["\udc00"]`, `{"\ud83d":1}`, `"\ud83d\ude00"`, `"\\ud83d"`)]),
    concat([each(`{"a":1,"a":1}`, `[{"a":1,"\u0061":2}]`)]),
    concat([nested(each(101, 9_999, 10_000))]),
    concat(["\"", [0xff], "\""]),
  )
}

test "a value is read just as convert_json reads it, whether it's known or dropped" {
  start = each("", "\u{feff}") + `{"name": "a", "x": `
  text = concat([start, odd_value(), "}"])
  knows_x = checked(
    `{"n": "text", "x": "scalar?"}`,
    `[{"to": "n", "from": "name"}, {"to": "x", "from": "x"}]`,
    `{"name": "text", "x": "scalar?"}`,
  )
  expect answer_ignoring_unknown(knows_x, text) == answer(knows_x, text)

  strict = answer(name_mover(), text)
  expect answer_ignoring_unknown(name_mover(), text)
    == if strict == "x isn't in the schema" { `{"n":"a"}` } else { strict[..] }
}

test "unknown fields make no difference to the answer, even for an invalid source" {
  try_samples(14, (sample, mapping, valid, edit rng) => {
    // Leaving a field out often makes a source invalid.
    var document = copy valid
    _ = document.remove(samples.any_name(edit rng))

    strict = answer(mapping, document.json())
    expect answer_ignoring_unknown(mapping, document.json()) == strict
    with_unknown = padded(edit rng, document, :record(sample.source))
    expect answer_ignoring_unknown(mapping, with_unknown.json()) == strict
  })
}

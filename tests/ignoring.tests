// Tests converting JSON text whose unknown fields are to be dropped.
import json
import mappings { Mismatch }
import ./support/helpers { answer, answer_ignoring_unknown, checked, name_mover }
import ./support/samples { try_samples }
import ./unknown { padded }

test "unknown fields are dropped, and the rest is converted or refused as usual" {
  document = `{"x":{"y":[1]},"name":"Ann \ud83d\ude00","z":null}`
  expect name_mover().convert_json_ignoring_unknown(document) == `{"n":"Ann 😀"}`
  expect name_mover().convert_json(document) fails Mismatch { at: "x", fault: :unknown_field }
  expect name_mover().convert_json_ignoring_unknown(`{"x":1}`) fails Mismatch {
    at: "name",
    fault: :absent,
  }
}

test "half of a surrogate pair is refused, whether its field is moved or dropped" {
  document = each(`{"name":"Ann \ud83d","x":1}`, `{"name":"a","x":"\udc00"}`)
  expect name_mover().convert_json_ignoring_unknown(document) fails json.Error {
    cause: :invalid,
    ..,
  }

  expect name_mover().convert_json_ignoring_unknown(`{"name":"\\ud83d"}`) == `{"n":"\\ud83d"}`
}

fn nested(depth: Size) -> Text { "[".repeat(depth) + "]".repeat(depth) }

// Values that readers of JSON disagree about, and a few plain ones.
fn odd_value() -> List<u8> {
  each(
    concat([each(`"a"`, `null`, `1E400`, `01`, `NaN`, `[1,]`, `1 /**/`, "\"\n\"", `"\u0000"`)]),
    concat([each(`"\ud83d"`, `["\udc00"]`, `{"\ud83d":1}`, `"\ud83d\ude00"`, `"\\ud83d"`)]),
    concat([each(`{"a":1,"a":1}`, `[{"a":1,"\u0061":2}]`)]),
    concat([nested(each(101, 9_999, 10_000))]),
    concat(["\"", [0xff], "\""]),
  )
}

test "a value is read just as convert_json reads it, whether it's known or dropped" {
  start = each("", "\u{feff}") + `{"name": "a", "x": `
  text = concat([start, odd_value(), "}"])
  knows_x = checked(
    `{"n": "text", "x": "scalar?"}`,
    `[{"to": "n", "from": "name"}, {"to": "x", "from": "x"}]`,
    `{"name": "text", "x": "scalar?"}`,
  )
  expect answer_ignoring_unknown(knows_x, text) == answer(knows_x, text)

  strict = answer(name_mover(), text)
  expect answer_ignoring_unknown(name_mover(), text)
    == if strict == "x isn't in the schema" { `{"n":"a"}` } else { strict[..] }
}

test "unknown fields make no difference to the answer, even for an invalid source" {
  try_samples(14, (sample, mapping, valid, edit rng) => {
    // Leaving a field out often makes a source invalid.
    var document = copy valid
    _ = document.remove(samples.any_name(edit rng))

    strict = answer(mapping, document.json())
    expect answer_ignoring_unknown(mapping, document.json()) == strict
    with_unknown = padded(edit rng, document, :record(sample.source))
    expect answer_ignoring_unknown(mapping, with_unknown.json()) == strict
  })
}

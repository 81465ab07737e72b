import json
import mappings { Malformed, Mismatch }
import ./support/helpers { answer_ignoring_unknown, checked, complaints, name_mover }

test "a moved text keeps its characters, however they were escaped" {
  (written, arrived) = each(
    (` \"\\\n\r\t\u0000\u001f `, ` \"\\\n\r\t\u0000\u001f `),
    (`\/\u0041\u00e9\ud83d\ude00\ufffd`, `/Aé😀�`),
    (`\\ud83d`, `\\ud83d`),
  )

  expect name_mover().convert_json("\{\"name\":\"{written}\"}") == "\{\"n\":\"{arrived}\"}"
}

test "a name is the same name, however it's escaped" {
  mapping =
    checked(`{"\"\n": "text"}`, `[{"to": "\u0022\u000a", "from": "é"}]`, `{"\u00e9": "text"}`)
  expect mapping.convert_json(`{"\u00E9": "b"}`) == `{"\"\n":"b"}`
  expect mapping.convert_json(`{"é": "b", "\u00e9": "c"}`) fails Mismatch {
    at: "é",
    fault: :repeated,
  }
}

test "half of a surrogate pair is refused, since it can't arrive as it was" {
  half = each(`\ud83d`, `\uDE00`, `\ude00\ud83d`, `\ud83d x`)
  expect name_mover().convert_json("\{\"name\": \"{half}\"}") fails json.Error {
    cause: :invalid,
    ..,
  }

  expect mappings.read_schema("\{\"{half}\": \"text\"}") fails Malformed { .. }
  expect mappings.read_rules("[\{\"to\": \"a\", \"constant\": \"{half}\"}]") fails Malformed {
    at: "",
    reason: "has an escape for half of a surrogate pair at byte 26",
  }
}

test "names that differ in half of a surrogate pair aren't taken for a repeat" {
  expect name_mover().convert_json(`{"\ud83d": 1, "\ud83e": 2}`) fails json.Error {
    cause: :invalid,
    ..,
  }
}

test "the refusal of half of a surrogate pair gives its byte" {
  (document, byte) = each((`{"name":"Ann \ud83d","x":1}`, 13), (`{"name":"a","x":"\udc00"}`, 17))
  expect answer_ignoring_unknown(name_mover(), document)
    == "has an escape for half of a surrogate pair at byte {byte}"
}

type Piece = high | low | other

// A part of a list of strings, as it's written.
fn any_piece() -> (Str, Piece) {
  each(
    (each(`\ud800`, `\uDBFF`), Piece.high),
    (each(`\udc00`, `\uDFFF`), Piece.low),
    (each(`\\`, `ud800`, `\"`, `\ud7ff`, `é`, `","`), Piece.other),
  )
}

fn offset_of_refusal(text: Str) -> Size? {
  _ = name_mover().convert_json(text) catch json.Error(e) { return e.offset }
  none
}

test "every call that takes text gives the first half's byte, as it would a syntax error's" {
  start = each("", "\u{feff}") + `["`
  pieces = [any_piece(), any_piece(), any_piece()]
  written = pieces.map(piece => piece.0)
  text = start + written.join("") + `"]`

  half = [0, 1, 2].first_where(i => match pieces[i].1 {
    :high => i == 2 or pieces[i + 1].1 != :low
    :low => i == 0 or pieces[i - 1].1 != :high
    :other => false
  }) else {
    expect complaints(text).all(complaint => not complaint.contains("surrogate"))
    return
  }

  // This has a syntax error just where the half's backslash is.
  broken = start + written[..half].join("") + "\n" + written[half..].join("") + `"]`
  expect complaints(text) == complaints(broken).map(
    complaint => complaint.replace(
      "must be JSON, but has a syntax error",
      "has an escape for half of a surrogate pair",
    )
  )
  expect offset_of_refusal(text) == offset_of_refusal(broken)
}

// Parses any sender's JSON text. It refuses a repeated name and half of a surrogate pair, either of
// which would silently change a value.
import json { Tree }
import scan
import ../mismatches { Mismatch }
import ./parts { Malformed }
import ./walks

// Parses a document, which may be nested as deeply as its sender likes.
pub fn parse_document(source: [u8]) -> Tree fails json.Error | Mismatch {
  document = parse(source, shallow) catch json.Error { cause: :too_deep, .. } {
    return walks.tree(parse(source, deepest).root())
  }

  document.tree()
}

// Parses a schema or a list of rules.
pub fn parse_definition(source: [u8]) -> json.Doc fails Malformed {
  parse(source, deepest) catch e {
    fail match e {
      json.Error(error) => Malformed { at: "", reason: "{error.reason}" }
      Mismatch(repeat) => Malformed { at: repeat.at, reason: "is repeated" }
    }
  }
}

// The parser stops at 100 levels by default, which a long chain of conditions would reach. This is
// the most that it can read.
const deepest = json.Options { max_depth: 10_000 }

// `Doc.tree` takes half the time that `walks.tree` does, and any stack has room for this much of
// its recursion.
const shallow = json.Options { max_depth: 100 }

// A repeated name is a Mismatch, since a json.Error's message can't hold a place as it's spelled:
// it escapes the quotes, and cuts a long one short.
fn parse(source: [u8], limits: json.Options) -> json.Doc fails json.Error | Mismatch {
  document = json.parse_with(source, limits) catch json.Error { cause: :duplicate_name, .. } {
    deny_half_pair(source)  // The names may differ only in that.
    lenient = json.parse_with(source, json.Options { ..limits, allow_duplicates: true })
    place = walks.first_repeat(lenient.root()) else panic("the parser found a repeated name")
    fail Mismatch { at: place, fault: :repeated }
  }

  deny_half_pair(source)
  document
}

// The parser reads half of a surrogate pair as U+FFFD, which would change a moved text, and make
// different names or keys the same.
fn deny_half_pair(source: [u8]) fails json.Error {
  if not json.has_lone_surrogate(source) { return }

  // As for a syntax error, the offset counts a byte-order mark, and the message doesn't.
  offset = first_half_pair(source)
  byte = offset - if source.starts_with(byte_order_mark) { byte_order_mark.size } else { 0 }
  fail json.Error {
    path: "",
    reason: "has an escape for half of a surrogate pair at byte {byte}",
    offset,
  }
}

const byte_order_mark = "\u{feff}"

// Returns the offset of the escape. The source is JSON, so it has backslashes only in strings.
fn first_half_pair(source: [u8]) -> Size {
  var at = 0
  loop {
    decreases source.size - at

    at += source[at..].find('\\') else panic("the source has half of a pair")
    if source[at + 1] == 'u' {
      (_, size) = scan.unicode_escape(source[at..]) else return at
      at += size
    } else {
      at += 2
    }
  }
}

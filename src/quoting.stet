// Writes outside names and values for messages. JSON lets a string hold some control characters as
// they are, so `json.quote` and `Tree.json` aren't enough for that.
import json { Tree }

// Whether a character could start a new line, or give a terminal a command.
pub fn is_control(character: Char) -> Bool {
  character is '\u{0}'..='\u{1f}' | '\u{7f}'..='\u{9f}' | '\u{2028}' | '\u{2029}'
}

// Returns a JSON string that has no control character.
pub fn quote(text: Str) -> Text { escape_controls(json.quote(text)) }

// The same, for any value.
pub fn quote_value(value: Tree) -> Text { escape_controls(value.json()) }

// This JSON has no whitespace, so each control character is inside a string.
fn escape_controls(take written: Text) -> Text {
  if not written.chars.any(is_control) { return written }

  var escaped = ""
  for character in written.chars {
    if is_control(character) {
      escaped.add("\\u{Int(character).hex(4)}")
    } else {
      escaped.push_char(character)
    }
  }

  escaped
}

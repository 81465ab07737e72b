// The values that paths lead to at one point in a conversion.
import json { Tree }
import ./shapes { field }

pub type Input = source(read Tree)

// Returns the value at a path, or null if it's absent.
pub fn Input.get(self, path: [Text]) -> read Tree {
  from self

  :source(whole) = self
  var value: read Tree = whole
  for name in path { value = field(value, name) }
  value
}

// The values that paths lead to at one point in a conversion.
import json { Tree }
import ./shapes { field }

pub type Input = source(read Tree) | item(name: Str, value: read Tree, outer: read Input)

// Returns the value at a path, or null if it's absent.
pub fn Input.get(self, path: [Text]) -> read Tree {
  from self

  var value: read Tree = @whole()
  for index, name in path {
    value = if index == 0 { @named(name) } else { field(value, name) }
  }

  value
}

fn Input.whole(self) -> read Tree {
  match self {
    :source(document) => document
    :item(_, _, outer) => outer.whole()
  }
}

fn Input.named(self, name: Str) -> read Tree {
  from self

  match self {
    :source(document) => field(document, name)
    :item(item_name, value, outer) => if name == item_name { value } else { outer.named(name) }
  }
}

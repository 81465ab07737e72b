// The values that paths lead to at one point in a conversion.
import json { Tree }
import ./shapes { field }
import ./specs/validity { field_of }

pub type Input = source(read Tree) | item(name: Str, value: read Tree, outer: read Input)

// Returns the value at a path, or null if it's absent.
pub fn Input.get(self, path: [Text]) -> read Tree {
  from self
  claim identical(result, @value_at(path))

  var value: read Tree = @whole()
  for index, name in path {
    value = if index == 0 { @named(name) } else { field(value, name) }
  }

  value
}

fn Input.whole(self) -> read Tree {
  claim identical(result, @source_value())

  match self {
    :source(document) => document
    :item(_, _, outer) => outer.whole()
  }
}

fn Input.named(self, name: Str) -> read Tree {
  from self
  claim identical(result, @value_named(name))

  match self {
    :source(document) => field(document, name)
    :item(item_name, value, outer) => if name == item_name { value } else { outer.named(name) }
  }
}

// The claims above are written in terms of these definitions.

pub spec fn Input.value_at(self, path: [Text]) -> Tree {
  name = path.last() else return @source_value()
  if path.size == 1 { return @value_named(name) }
  field_of(@value_at(path[..path.size - 1]), name)
}

pub spec fn Input.source_value(self) -> Tree {
  match self {
    :source(document) => document
    :item(_, _, outer) => outer.source_value()
  }
}

pub spec fn Input.value_named(self, name: Str) -> Tree {
  match self {
    :source(document) => field_of(document, name)
    :item(item_name, value, outer) => if name == item_name {
      value
    } else {
      outer.value_named(name)
    }
  }
}

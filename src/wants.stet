// The shape that a value has to have. It's made from a target's shape without a copy, since a
// mapping may ask for a large one thousands of times.
import json { Tree }
import ./mismatches { Mismatch }
import ./places { item_place }
import ./shapes { Kind, Outline, Shape }
import ./specs/validity { conforms }

pub data Wanted { kind: WantedKind, is_optional: Bool }

pub type WantedKind =
  | plain(read Kind)
  | list_of(read WantedKind)  // Its items may be absent.

pub fn of(shape: Shape) -> Wanted {
  claim identical(result.as_shape(), shape)

  Wanted { kind: :plain(shape.kind), is_optional: shape.is_optional }
}

// What's wanted of the items, or none if it isn't a list that's wanted.
pub fn WantedKind.item(self) -> Wanted? {
  claim if result is some(item) {
    @as_kind() is :list(shape) and identical(item.as_shape(), shape)
  } else {
    @as_kind() is not :list(_)
  }

  match self {
    :plain(:list(shape)) => of(shape)
    :plain(_) => none
    :list_of(kind) => Wanted { kind, is_optional: true }
  }
}

pub fn WantedKind.outline(self) -> Outline {
  match self {
    :plain(kind) => kind.outline()
    :list_of(_) => :list
  }
}

// Returns the first place where a constant departs from what's wanted.
pub fn Wanted.mismatch(self, value: Tree) -> Mismatch? {
  claim (result is none) == conforms(value, @as_shape())

  if value is :null {
    return if @is_optional { none } else { Mismatch { fault: :absent } }
  }

  match (value, @kind) {
    (_, :plain(kind)) => mismatches.find_kind_mismatch(value, kind)
    (:list(items), :list_of(kind)) => {
      for index, item in items {
        mismatch = Wanted { kind, is_optional: true }.mismatch(item) else continue
        return mismatch.inside(item_place("", index))
      }

      none
    }
    else => Mismatch { fault: :expected(:list) }
  }
}

// The claims above are written in terms of these definitions.

pub spec fn Wanted.as_shape(self) -> Shape {
  Shape { kind: @kind.as_kind(), is_optional: @is_optional }
}

pub spec fn WantedKind.as_kind(self) -> Kind {
  match self {
    :plain(kind) => kind
    :list_of(item) => :list(Shape { kind: item.as_kind(), is_optional: true })
  }
}

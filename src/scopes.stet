// What the checker knows about the source at one point in a mapping.
import ./shapes { Shape }

pub type Scope = source(read Shape)

// What a path leads to. It may be absent if it's optional, or is inside something that is.
pub data Found { shape: read Shape, may_be_absent: Bool }

// Returns none if the source's schema has no such path.
pub fn Scope.find(self, path: [Text]) -> Found? {
  from self

  :source(whole) = self
  var shape: read Shape = whole, may_be_absent = false
  for name in path {
    :record(schema) = shape.kind else return none
    shape = try schema.get(name)
    may_be_absent = may_be_absent or shape.is_optional
  }

  Found { shape, may_be_absent }
}

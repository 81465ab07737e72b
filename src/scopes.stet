// What the checker knows about the source at one point in a mapping.
import ./shapes { Shape }
import ./syntax { Condition }

// Each case but the first adds to the scope around it.
pub type Scope =
  | source(read Shape)
  | branch(condition: read Condition, outcome: Bool, outer: read Scope)
  | item(name: Str, shape: read Shape, outer: read Scope)

// What a path leads to. It may be absent if it's optional, or is inside something that is, and no
// guard says otherwise.
pub data Found { shape: read Shape, may_be_absent: Bool }

// Returns none if the source's schema has no such path.
pub fn Scope.find(self, path: [Text]) -> Found? {
  from self

  var shape: read Shape = @whole(), may_be_absent = false
  for index, name in path {
    shape = try (if index == 0 { @named(name) } else { field_shape(shape, name) })
    may_be_absent = (may_be_absent or shape.is_optional) and not @guards(path[..=index])
  }

  Found { shape, may_be_absent }
}

fn Scope.whole(self) -> read Shape {
  match self {
    :source(shape) => shape
    :branch(_, _, outer) | :item(_, _, outer) => outer.whole()
  }
}

// Returns what a path's first name stands for. An item hides anything further out of that name.
fn Scope.named(self, name: Str) -> read Shape? {
  from self

  match self {
    :source(shape) => field_shape(shape, name)
    :branch(_, _, outer) => outer.named(name)
    :item(item_name, shape, outer) => if name == item_name { shape } else { outer.named(name) }
  }
}

fn field_shape(shape: Shape, name: Str) -> read Shape? {
  from shape

  :record(schema) = shape.kind else return none
  schema.get(name)
}

// Whether a condition around this point has established that the path is present.
fn Scope.guards(self, path: [Text]) -> Bool {
  match self {
    :source(_) => false
    :branch(condition, outcome, outer) =>
      establishes(condition, outcome, path) or outer.guards(path)
    // A guard further out was about whatever this name stood for there.
    :item(name, _, outer) => path.first() != name and outer.guards(path)
  }
}

// Whether the path has to be present if the condition came out this way.
fn establishes(condition: Condition, outcome: Bool, path: [Text]) -> Bool {
  match condition {
    // Whatever holds a present value is present too.
    :present(tested) | :equals(tested, _) => outcome and tested.first_items(path.size) == path
    :negated(inner) => establishes(inner, not outcome, path)
    :all_of(parts) => parts_establish(parts, outcome, path, all_agree: outcome)
    :any_of(parts) => parts_establish(parts, outcome, path, all_agree: not outcome)
  }
}

// If all of the parts had this outcome, any one of them will do. Otherwise there's no telling which
// part had it, so each has to establish the path.
fn parts_establish(parts: [Condition], outcome: Bool, path: [Text], all_agree: Bool) -> Bool {
  if all_agree {
    parts.any(part => establishes(part, outcome, path))
  } else {
    parts.all(part => establishes(part, outcome, path))
  }
}

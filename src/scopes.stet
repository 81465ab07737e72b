// What the checker knows about the source at one point in a mapping.
import ./shapes { Shape }
import ./syntax { Condition }

// Each case but the first adds to the scope around it.
pub type Scope =
  | source(read Shape)
  | branch(condition: read Condition, outcome: Bool, outer: read Scope)
  // The `list` that an item comes from is present, as if a condition around it had tested that.
  | item(name: Str, shape: read Shape, list: [Text], outer: read Scope)

// What a path leads to. It may be absent if it's optional, or is inside something that is, and no
// guard says otherwise.
pub data Found { shape: read Shape, may_be_absent: Bool }

// Returns none if the source's schema has no such path.
pub fn Scope.find(self, path: [Text]) -> Found? {
  from self
  claim (result is none) == (@shape_at(path) is none)
  claim if result is some(found) {
    identical(@shape_at(path), some(found.shape)) and found.may_be_absent != @is_certain(path)
  }

  // The whole source is at the far end of the scope, so it's only fetched if it's what is asked
  // for.
  first = path.first() else return Found { shape: @whole(), may_be_absent: false }
  proof known_path_has_known_start(self, path)
  var shape: read Shape = try @named(first)
  var may_be_absent = shape.is_optional and not @guards(path[..1])
  for index in 1..path.size {
    invariant identical(@shape_at(path[..index]), some(shape))
    invariant may_be_absent != @is_certain(path[..index])

    shape = try field_shape(shape, path[index])
    may_be_absent = (may_be_absent or shape.is_optional) and not @guards(path[..=index])
  }

  Found { shape, may_be_absent }
}

fn Scope.whole(self) -> read Shape {
  claim identical(result, @source_shape())

  match self {
    :source(shape) => shape
    :branch(_, _, outer) | :item(_, _, _, outer) => outer.whole()
  }
}

// Returns what a path's first name stands for. An item hides anything further out of that name.
fn Scope.named(self, name: Str) -> read Shape? {
  from self
  claim identical(result, @shape_named(name))

  match self {
    :source(shape) => field_shape(shape, name)
    :branch(_, _, outer) => outer.named(name)
    :item(item_name, shape, _, outer) => if name == item_name { shape } else { outer.named(name) }
  }
}

// Whether an item around this point has this name.
pub fn Scope.hides(self, name: Str) -> Bool {
  claim result == @is_hidden(name)

  match self {
    :source(_) => false
    :branch(_, _, outer) => outer.hides(name)
    :item(item_name, _, _, outer) => name == item_name or outer.hides(name)
  }
}

pub fn field_shape(shape: Shape, name: Str) -> read Shape? {
  from shape

  :record(schema) = shape.kind else return none
  schema.get(name)
}

// Whether a condition or an item around this point has established that the path is present.
pub fn Scope.guards(self, path: [Text]) -> Bool {
  claim result == @is_guarded(path)

  match self {
    :source(_) => false
    :branch(condition, outcome, outer) =>
      establishes(condition, outcome, path) or outer.guards(path)
    // A guard further out was about whatever this name stood for there.
    :item(name, _, list, outer) =>
      path.first() != name and (list.first_items(path.size) == path or outer.guards(path))
  }
}

// Whether the path has to be present if the condition came out this way.
fn establishes(condition: Condition, outcome: Bool, path: [Text]) -> Bool {
  claim result == implies_present(condition, outcome, path)

  match condition {
    // Whatever holds a present value is present too.
    :present(tested) | :equals(tested, _) => outcome and tested.first_items(path.size) == path
    :negated(inner) => establishes(inner, not outcome, path)
    :all_of(parts) => parts_establish(parts, outcome, path, all_agree: outcome)
    :any_of(parts) => parts_establish(parts, outcome, path, all_agree: not outcome)
  }
}

// If all of the parts had this outcome, any one of them will do. Otherwise there's no telling which
// part had it, so each has to establish the path.
fn parts_establish(parts: [Condition], outcome: Bool, path: [Text], all_agree: Bool) -> Bool {
  claim result
    == if all_agree {
      any part in parts { implies_present(part, outcome, path) }
    } else {
      every part in parts { implies_present(part, outcome, path) }
    }

  if all_agree {
    parts.any(part => establishes(part, outcome, path))
  } else {
    parts.all(part => establishes(part, outcome, path))
  }
}

// The claims above are written in terms of these definitions.

pub spec fn Scope.shape_at(self, path: [Text]) -> Shape? {
  name = path.last() else return @source_shape()
  if path.size == 1 { return @shape_named(name) }
  shape_inside(try @shape_at(path[..path.size - 1]), name)
}

proof fn known_path_has_known_start(scope: Scope, path: [Text]) {
  require not path.is_empty()
  claim if scope.shape_at(path) is not none { scope.shape_named(path[0]) is not none }

  if path.size > 1 { known_path_has_known_start(scope, path[..path.size - 1]) }
}

pub spec fn Scope.source_shape(self) -> Shape {
  match self {
    :source(shape) => shape
    :branch(_, _, outer) | :item(_, _, _, outer) => outer.source_shape()
  }
}

pub spec fn Scope.shape_named(self, name: Str) -> Shape? {
  match self {
    :source(shape) => shape_inside(shape, name)
    :branch(_, _, outer) => outer.shape_named(name)
    :item(item_name, shape, _, outer) => if name == item_name {
      shape
    } else {
      outer.shape_named(name)
    }
  }
}

pub spec fn Scope.is_hidden(self, name: Str) -> Bool {
  match self {
    :source(_) => false
    :branch(_, _, outer) => outer.is_hidden(name)
    :item(item_name, _, _, outer) => name == item_name or outer.is_hidden(name)
  }
}

pub spec fn shape_inside(shape: Shape, name: Str) -> Shape? {
  if shape.kind is :record(schema) { schema.get(name) } else { none }
}

// A path is certain to be present if it's guarded, or is a required part of one that's certain.
pub spec fn Scope.is_certain(self, path: [Text]) -> Bool {
  path.is_empty()
    or @is_guarded(path)
    or (@shape_at(path) is some(shape)
      and not shape.is_optional
      and @is_certain(path[..path.size - 1]))
}

pub spec fn Scope.is_guarded(self, path: [Text]) -> Bool {
  match self {
    :source(_) => false
    :branch(condition, outcome, outer) =>
      implies_present(condition, outcome, path) or outer.is_guarded(path)
    :item(name, _, list, outer) =>
      path.first() != name and (path.is_prefix_of(list) or outer.is_guarded(path))
  }
}

pub spec fn implies_present(condition: Condition, outcome: Bool, path: [Text]) -> Bool {
  match condition {
    :present(tested) | :equals(tested, _) => outcome and path.is_prefix_of(tested)
    :negated(inner) => implies_present(inner, not outcome, path)
    :all_of(parts) if outcome => any part in parts { implies_present(part, true, path) }
    :all_of(parts) => every part in parts { implies_present(part, false, path) }
    :any_of(parts) if outcome => every part in parts { implies_present(part, true, path) }
    :any_of(parts) => any part in parts { implies_present(part, false, path) }
  }
}

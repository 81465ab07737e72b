// Where each part of a moved value comes from, so that the guards on that part can be found.
import ./places { add_any_item, add_field, path_text }
import ./scopes { Scope }
import ./syntax { FieldPath }

// The value at a path, or a part of it.
pub type Origin = path([Text]) | field(name: Str, holder: read Origin) | item(holder: read Origin)

// Whether a condition or an item around this point has established that the part is present.
pub fn Origin.has_guard(self, scope: Scope) -> Bool {
  claim result == @is_guarded(scope)

  @find_path(scope) is some(path) and scope.guards(path)
}

// Returns none if no path leads to the part, as for a list's items. Nor does one lead to a field of
// the whole source whose name an item hides.
fn Origin.find_path(self, scope: Scope) -> FieldPath? {
  claim (result is not none) == @has_path(scope)
  claim if result is some(path) { path == @names() }

  match self {
    :path(names) => copy names
    :field(name, holder) => {
      var path = try holder.find_path(scope)
      if path.is_empty() and scope.hides(name) { return none }
      path.push(name)
      path
    }
    :item(_) => none
  }
}

// Spells the part as messages show it, as in `lines[].color`.
pub fn Origin.text(self) -> Text {
  match self {
    :path(names) => path_text(names)
    :field(name, holder) => {
      var text = holder.text()
      add_field(edit text, name)
      text
    }
    :item(holder) => {
      var text = holder.text()
      add_any_item(edit text)
      text
    }
  }
}

// The claims above are written in terms of these definitions.

pub spec fn Origin.is_guarded(self, scope: Scope) -> Bool {
  @has_path(scope) and scope.is_guarded(@names())
}

pub spec fn Origin.has_path(self, scope: Scope) -> Bool {
  match self {
    :path(_) => true
    :field(name, holder) =>
      holder.has_path(scope) and not (holder.names().is_empty() and scope.is_hidden(name))
    :item(_) => false
  }
}

pub spec fn Origin.names(self) -> [Text] {
  match self {
    :path(names) => names
    :field(name, holder) => holder.names() + [name]
    :item(holder) => holder.names()
  }
}

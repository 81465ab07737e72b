// Reads the values in parsed JSON as a json.Node does, but spells their places as a mismatch does.
// A json.Error's own path won't do, since it cuts names short and quotes none of them.
import json { Node, Tree }
import ../places { add_field, add_item, place_or_whole }

// JSON that isn't a schema or a list of rules.
pub data Malformed { at: Text, reason: Text }

Malformed is Shown {
  fn text(self) -> Text { "{place_or_whole(@at, :text)} {@reason}" }
}

// A value, which may be missing, and the way to it.
pub type Part { pub readonly node: Node, way: Way }

type Way = whole | member(name: Str, holder: read Way) | item(index: Int, holder: read Way)

pub fn whole(document: json.Doc) -> Part { Part { node: document.root(), way: :whole } }

fn Part.place(self) -> Text { @way.text() }

fn Way.text(self) -> Text {
  match self {
    :whole => ""
    :member(name, holder) => {
      var text = holder.text()
      add_field(edit text, name)
      text
    }
    :item(index, holder) => {
      var text = holder.text()
      add_item(edit text, index)
      text
    }
  }
}

pub fn Part.error(self, reason: Str) -> Malformed { Malformed { at: @place(), reason } }

fn Part.member(self, name: Str, node: Node) -> Part { Part { node, way: :member(name, @way) } }

fn Part.item(self, index: Int, node: Node) -> Part { Part { node, way: :item(index, @way) } }

// Whether this is an object that has the member, even if it's null.
pub inline fn Part.has(self, name: Str) -> Bool { @node.get(name) is not none }

// Returns a member of an object if it's there, even if it's null.
pub fn Part.get(self, name: Str) -> Part? { @member(name, try @node.get(name)) }

// Returns a member that may be left out, for which null is the same as none.
pub fn Part.optional(self, name: Str) -> Part? {
  node = try @node.get(name)
  if node.has_value() { @member(name, node) } else { none }
}

// Returns a member of an object, even if it's missing.
pub fn Part.at(self, name: Str) -> Part { @member(name, @node.at(name)) }

// Reads this value with one of Node's methods. `f` mustn't fail for a value inside it.
fn Part.read<T>(self, f: fn(Node) -> T fails json.Error) -> T fails Malformed {
  f(@node) catch e { fail @error("{e.reason}") }
}

pub fn Part.text(self) -> Text fails Malformed { @read(node => node.text()) }

pub fn Part.bool(self) -> Bool fails Malformed { @read(node => node.bool()) }

pub fn Part.tree(self) -> Tree fails Malformed { @read(node => node.tree()) }

// Reads each item of a list.
pub fn Part.list<T: Owned>(self, f: fn(Part) -> T fails Malformed) -> List<T> fails Malformed {
  var items = List<T>()
  for node in @read(node => node.items()) { items.push(f(@item(items.size, node))) }
  items
}

// Reads each member of an object.
pub fn Part.members<T: Owned>(self, f: fn(Part) -> T fails Malformed) -> Map<Text, T>
    fails Malformed {
  var members = Map<Text, T>()
  for member in @read(node => node.entries()) {
    members[member.name] = f(@member(member.name, member.value))
  }

  members
}

pub fn Part.deny_unknown_names(self, names: [Str]) fails Malformed {
  @node.deny_unknown_names(names) catch e {
    for member in @read(node => node.entries()) {
      if not names.has(member.name) { fail @member(member.name, member.value).error("{e.reason}") }
    }

    panic("an object is only refused for a name that isn't listed")
  }
}

// Goes through parsed JSON of any depth. A sender chooses that depth, and a JavaScript stack has
// room for only a few thousand calls, so nothing here may recurse.
import json { Node, Tree }
import ../places { add_field, add_item }

// How far a walk has come in one list or object. `index` and `name` are those of the latest value.
type Cursor = list(rest: json.Items, index: Int) | object(rest: json.Members, name: Str)

// Returns none for a value that holds no others.
fn Cursor.inside(node: Node) -> Cursor? {
  match node.value() {
    :list(items) => :list(items, -1)
    :object(members) => :object(members, "")
    else => none
  }
}

fn Cursor.next(edit self) -> Node? {
  match edit self {
    :list(rest, index) => {
      index += 1
      rest.next()
    }
    :object(rest, name) => {
      member = try rest.next()
      name = member.name
      member.value
    }
  }
}

// A list or an object, and its copy so far.
type Copying { cursor: Cursor, tree: Tree }

fn Copying.new(take cursor: Cursor) -> Copying {
  Copying { tree: if cursor is :list(_, _) { :list([]) } else { json.from_members([]) }, cursor }
}

fn Copying.add(edit self, take value: Tree) {
  _ = match @cursor {
    :list(_, _) => @tree.push(value)
    :object(_, name) => @tree.put(name, value)
  }
}

// Returns what `Node.tree` does, which is quicker but recurses.
// allow(may-not-terminate): each pass enters, passes or leaves a value, and the JSON has an end.
pub fn tree(root: Node) -> Tree fails json.Error {
  var inner = Copying(Cursor.inside(root) else return root.tree()), outer = List<Copying>()
  loop {
    if inner.cursor.next() is some(node) {
      if Cursor.inside(node) is some(cursor) {
        outer.push(replace(edit inner, Copying(cursor)))
      } else {
        inner.add(node.tree())
      }
    } else {
      holder = outer.pop() else return inner.tree
      finished = replace(edit inner, holder)
      inner.add(finished.tree)
    }
  }
}

// A list or an object, and the names that it has had so far.
type Searching { cursor: Cursor, names: Set<Str> = Set() }

// Returns the place of the repeated name whose second use comes first in the text.
// allow(may-not-terminate): each pass enters, passes or leaves a value, and the JSON has an end.
pub fn first_repeat(root: Node) -> Text? {
  var open: List<Searching> = [Searching { cursor: try Cursor.inside(root) }]
  loop {
    edit inner = try open.last()
    node = inner.cursor.next() else {
      open.pop()
      continue
    }

    if inner.cursor is :object(_, name) and not inner.names.add(name) { return place(open) }
    if Cursor.inside(node) is some(cursor) { open.push(Searching { cursor }) }
  }
}

fn place(open: [Searching]) -> Text {
  var text = ""
  for level in open {
    match level.cursor {
      :list(_, index) => add_item(edit text, index)
      :object(_, name) => add_field(edit text, name)
    }
  }

  text
}

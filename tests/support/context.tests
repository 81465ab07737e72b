// What the models know of the two schemas at one point in a mapping, which says what a copy takes.
import mappings { Expression, FieldCopy, Kind, Schema, Shape }

// `wanted` is the kind of the value that's being built.
pub data Context { source: Kind, wanted: Kind, items: Map<Text, Kind> = Map() }

pub fn of(source: Schema, target: Schema) -> Context {
  Context { source: :record(source), wanted: :record(target) }
}

pub fn Context.taken_by(self, copying: FieldCopy) -> List<Text> {
  var names = List<Text>()
  for name, _ in fields_of(@kind_at(copying.record)) {
    if fields_of(@wanted).has(name) and not copying.except.has(name) { names.push(name) }
  }

  names
}

pub fn Context.for_field(self, name: Str) -> Context {
  Context { ..self, wanted: fields_of(@wanted)[name].kind }
}

// The context of the values that stand directly inside this one.
pub fn Context.inside(self, expression: Expression) -> Context {
  var inner = copy self
  match expression {
    :list(_) => inner.wanted = item_of(@wanted)
    :each(per_item) => {
      inner.wanted = item_of(@wanted)
      inner.items[per_item.name] = item_of(@kind_at(per_item.list))
    }
    :first(_) | :flatten(_) | :sum(_) => inner.wanted = :list(Shape { kind: @wanted })
    :join(_, _) => inner.wanted = :list(Shape { kind: :scalar })
    else => {}
  }

  inner
}

fn Context.kind_at(self, path: [Text]) -> Kind {
  name = path.last() else return @source
  if path.size == 1 and @items.get(name) is some(item) { return item }
  fields_of(@kind_at(path[..path.size - 1]))[name].kind
}

fn fields_of(kind: Kind) -> Schema {
  :record(schema) = kind else panic("the check has found a record here")
  schema
}

fn item_of(kind: Kind) -> Kind {
  :list(item) = kind else panic("the check has found a list here")
  item.kind
}

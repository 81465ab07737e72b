// Makes random schemas, documents and mappings. Rules that were drawn blindly would hardly ever
// pass the check, so these mostly have the right types, and take no care over what may be absent.
import json { Tree }
import mappings {
  Condition, Count, Expression, FieldCopy, FieldPath, Kind, Mapping, PerItem, Rule, Schema, Shape,
  Table,
}
import random { Rng }
import ./helpers { place_of }

// A sample names its fields from one row. The names in a row are easily taken for each other, or
// for paths that are made of the others.
const name_sets: List<List<Text>> = [
  ["a", "b", "a.b"],
  ["a", "", "."],
  ["a", "a[]", "[]"],
  ["", `[""]`, "a[0]"],
  ["a", " a", "A"],
  ["\"", "\\", "é\n"],
]

// These differ in ways that trimming, folding case, normalizing, escaping or parsing would lose.
const texts: List<Text> = [
  "x",
  " x",
  "x\n",
  "X",
  "",
  "é",
  "e\u{301}",
  "\"\\\u{0}😀",
  "-0",
  "01",
  "null",
]

// Neither an Int nor an F64 can hold this.
const long_integer = "123456789012345678901234567891"

// Some of these are equal, and some would be changed by rounding.
const decimals: List<Text> = ["1", "1.0", "-0", "0", "-2.50", "99.99", "0.00000000000000000001"]

// A path that can be written at some point in a mapping, and the kind that it leads to.
pub data Source { path: FieldPath, kind: Kind }

pub data Sample { source: Schema, target: Schema, rules: List<Rule> }

// Calls `try_one` with each mapping that passes the check, and with several valid sources for it.
pub fn try_samples<E>(seed: u64, try_one: fn(Sample, Mapping, Tree, edit Rng) fails E) fails E {
  var rng = random.new(seed), accepted = 0
  for _ in 0..1000 {
    drawn = sample(edit rng)
    mapping = mappings.check(drawn.source, drawn.target, drawn.rules) catch _ { continue }
    accepted += 1
    for _ in 0..4 {
      document = value(edit rng, Shape { kind: :record(drawn.source) })
      try_one(drawn, mapping, document, edit rng)
    }
  }

  // Otherwise the samples would show little.
  expect 300 < accepted < 900
}

fn sample(edit rng: Rng) -> Sample {
  names = pick(edit rng, name_sets)
  if rng.below(10) == 0 { return sample_of_items(edit rng, names) }

  source = schema(edit rng, names, 2)
  sources = sources_in(:record(source), [])
  var target = schema(edit rng, names, 1)
  target[names[2]] = Shape { kind: pick(edit rng, sources).kind, is_optional: rng.below(2) == 0 }
  Sample { rules: rules(edit rng, target, sources, 3), source, target }
}

// Builds a record for each item of a list of records, which would otherwise seldom be drawn.
fn sample_of_items(edit rng: Rng, names: [Text]) -> Sample {
  var source = schema(edit rng, names, 1)
  item = Shape { kind: :record(schema(edit rng, names, 1)), is_optional: rng.below(4) == 0 }
  list = Source { path: [names[0]], kind: :list(item) }
  source[names[0]] = Shape { kind: list.kind }

  (name, inside) = name_items(edit rng, list, sources_in(:record(source), []))
  wanted = pick(edit rng, inside.filter(found => found.kind is :record(_))).kind
  :record(fields) = wanted else panic("it's a record")
  value = PerItem { list: list.path, name, item: :record(rules(edit rng, fields, inside, 1)) }
  target: Schema = Map.of_pairs([(copy names[1], Shape { kind: :list(Shape { kind: wanted }) })])
  Sample { source, target, rules: [:set(names[1], :each(value))] }
}

// Draws a schema, one of its records, and a condition that tests several of its fields.
pub fn guarded_record(edit rng: Rng) -> (Schema, Source, Condition) {
  source = schema(edit rng, pick(edit rng, name_sets), 2)
  sources = sources_in(:record(source), [])
  record = pick(edit rng, sources.filter(found => found.kind is :record(_)))
  test = Condition.all_of(List.filled_by(rng.below(8), _ => condition(edit rng, sources, 1)))
  (source, record, test)
}

// Draws a source, an `each` over a list inside one of its records, and a shape for the items.
pub fn each_in_record(edit rng: Rng) -> (Schema, PerItem, Shape) {
  names = pick(edit rng, name_sets)
  var holder = schema(edit rng, names, 1), source = schema(edit rng, names, 1)
  list = Source { path: [names[0], names[1]], kind: :list(shape(edit rng, names, 1)) }
  holder[names[1]] = Shape { kind: list.kind, is_optional: rng.below(2) == 0 }
  source[names[0]] = Shape { kind: :record(holder), is_optional: rng.below(4) > 0 }

  sources = sources_in(:record(source), [])
  wanted = Shape { kind: pick(edit rng, sources).kind }
  :each(drawn) = per_item(edit rng, list, wanted, sources, rng.below(3)) else panic("it's an each")
  (source, drawn, wanted)
}

fn pick<T: Copy + Owned>(edit rng: Rng, choices: [T]) -> T { choices[rng.below(choices.size)] }

pub fn any_name(edit rng: Rng) -> Text { pick(edit rng, pick(edit rng, name_sets)) }

fn schema(edit rng: Rng, names: [Text], depth: Int) -> Schema {
  var fields = Schema()
  for name in names {
    if rng.below(5) > 0 { fields[name] = shape(edit rng, names, depth) }
  }

  fields
}

fn shape(edit rng: Rng, names: [Text], depth: Int) -> Shape {
  kind: Kind = match rng.below(if depth > 0 { 14 } else { 9 }) {
    0 | 1 => :text
    2 => :integer
    3 => :number
    4 => :boolean
    5 => :scalar
    6 => :one_of(Set.of(["x", " x"]))
    7 => :decimal
    8 => :decimal_text
    9..=11 => :list(shape(edit rng, names, depth - 1))
    else => :record(schema(edit rng, names, depth - 1))
  }

  Shape { kind, is_optional: rng.below(2) == 0 }
}

pub fn value(edit rng: Rng, shape: Shape) -> Tree {
  if shape.is_optional and rng.below(3) == 0 { return :null }

  spellings: List<Text> = match shape.kind {
    :text => texts.map(text => json.quote(text))
    :integer => ["0", "1", "-0", "-1", long_integer]
    :decimal => decimals
    :decimal_text => decimals.map(decimal => json.quote(decimal))
    :number => ["1", "1.0", "2.50", "1.00000000000000000001", "1E400", "1e401"]
    :boolean => ["true", "false"]
    :scalar => [`"1"`, `" 1"`, `"true"`, "1", "1.0", "true"]
    :one_of(options) => options.map(option => json.quote(option))
    :list(item) => return :list(List.filled_by(rng.below(3), _ => value(edit rng, item)))
    :record(fields) => {
      var record = json.from_members([])
      for name, field in fields {
        member = value(edit rng, field)
        if member is not :null or rng.below(2) == 0 { _ = record.put(name, member) }
      }

      return record
    }
  }

  Tree.read_json(pick(edit rng, spellings)) else panic("each spelling is JSON")
}

// Puts a value somewhere in the JSON, in place of another or as a new member. Returns its place.
pub fn plant(edit rng: Rng, edit tree: Tree, planted: Tree, place: Text = "") -> Text {
  if rng.below(8) > 0 {
    if edit tree is :list(items) and not items.is_empty() {
      index = rng.below(items.size)
      return plant(edit rng, edit items[index], planted, "{place}[{index}]")
    }

    if tree is :object(fields) {
      name: Text = fields.names.get(rng.below(fields.names.size + 1)) else any_name(edit rng)
      var member: Tree = tree.get(name) else :null
      inner = plant(edit rng, edit member, planted, place_of(name, place))
      _ = tree.put(name, member)
      return inner
    }
  }

  tree = planted
  place
}

fn sources_in(kind: Kind, path: FieldPath) -> List<Source> {
  var sources: List<Source> = [Source { path, kind }]
  if kind is :record(fields) {
    for name, field in fields { sources += sources_in(field.kind, copy path + [name]) }
  }

  sources
}

fn rules(edit rng: Rng, target: Schema, sources: [Source], depth: Int) -> List<Rule> {
  var made = List<Rule>()
  if depth > 0 and rng.below(4) == 0 {
    test = condition(edit rng, sources, 2)
    then = rules(edit rng, target, sources, depth - 1)
    made.push(:when(test, then, rules(edit rng, target, sources, depth - 1)))
    if rng.below(8) > 0 { return made }
  }

  (copying, copied) = field_copy(edit rng, target, sources)
  for name, field in target {
    if not copied.has(name) and rng.below(12) > 0 {
      made.push(:set(name, expression(edit rng, field, sources, depth)))
    }
  }

  if not copied.is_empty() and rng.below(12) > 0 {
    made.insert(rng.below(made.size + 1), :copy_fields(copying))
  }

  made
}

// Draws a copy, and returns it with the fields that it's meant to take. There may be none.
fn field_copy(edit rng: Rng, target: Schema, sources: [Source]) -> (FieldCopy, List<Text>) {
  record = pick(edit rng, sources.filter(source => source.kind is :record(_)))
  :record(fields) = record.kind else panic("it's a record")
  var except = List<Text>(), copied = List<Text>()
  for name, field in fields {
    if target.get(name) is some(wanted) and is_alike(field.kind, wanted.kind) and rng.below(5) > 0 {
      copied.push(name)
    } else if target.has(name) or rng.below(2) == 0 {
      except.push(name)
    }
  }

  (FieldCopy(record.path, except), copied)
}

fn expression(edit rng: Rng, wanted: Shape, sources: [Source], depth: Int) -> Expression {
  alike = sources.filter(source => is_alike(source.kind, wanted.kind))
  keys = sources.filter(
    source => source.kind is :text | :decimal_text | :integer | :boolean | :one_of(_)
  )
  lists = sources.filter(source => source.kind is :list(_))
  inner = depth - 1
  match (rng.below(if depth > 0 { 10 } else { 2 }), wanted.kind) {
    (0 | 1, _) if not alike.is_empty() => :move(pick(edit rng, alike).path)
    (2, _) => :fallback(
      expression(edit rng, Shape { ..wanted, is_optional: true }, sources, inner),
      expression(edit rng, wanted, sources, inner),
    )
    (3, _) => :choice(
      condition(edit rng, if alike.is_empty() { sources } else { alike[..] }, 2),
      expression(edit rng, wanted, sources, inner),
      expression(edit rng, wanted, sources, inner),
    )
    (4, _) if not keys.is_empty() => lookup(edit rng, pick(edit rng, keys), wanted)
    (5..=7, :text | :scalar) => {
      parts = Shape { kind: :list(Shape { kind: :scalar }) }
      :join(expression(edit rng, parts, sources, depth), pick(edit rng, texts))
    }
    (5 | 6, :list(item)) if not lists.is_empty() =>
      per_item(edit rng, pick(edit rng, lists), item, sources, inner)
    (5..=7, :list(item)) =>
      :list(List.filled_by(rng.below(3), _ => expression(edit rng, item, sources, inner)))
    (5..=7, :record(fields)) => :record(rules(edit rng, fields, sources, inner))
    (4 | 6, :integer | :decimal | :number | :scalar) if not lists.is_empty() =>
      count(edit rng, pick(edit rng, lists), sources)
    (5 | 8, :decimal | :number | :scalar) =>
      :number(expression(edit rng, Shape { ..wanted, kind: :decimal_text }, sources, inner))
    (8, :list(_)) => :flatten(expression(edit rng, list_of(edit rng, wanted), sources, depth))
    (6 | 7, :integer | :decimal | :number | :scalar) => {
      item = Shape { kind: if wanted.kind is :integer { :integer } else { :decimal } }
      :sum(expression(edit rng, Shape { ..wanted, kind: :list(item) }, sources, depth))
    }
    (9, _) => :first(expression(edit rng, list_of(edit rng, wanted), sources, depth))
    else => :constant(value(edit rng, wanted))
  }
}

// A list of this kind. It and its items may each be optional.
fn list_of(edit rng: Rng, item: Shape) -> Shape {
  kind = Kind.list(Shape { ..item, is_optional: rng.below(2) == 0 })
  Shape { kind, is_optional: rng.below(2) == 0 }
}

fn is_alike(found: Kind, wanted: Kind) -> Bool {
  found == wanted or (wanted is :scalar and is_scalar(found))
}

fn is_scalar(kind: Kind) -> Bool { kind is not :list(_) | :record(_) }

fn lookup(edit rng: Rng, key: Source, wanted: Shape) -> Expression {
  keys: List<Text> = match key.kind {
    :integer => ["0", "1", "-1", long_integer]
    :decimal_text => decimals
    :boolean => ["true", "false"]
    :one_of(options) => options.keys()
    else => texts
  }

  var table = Table()
  for spelled in keys {
    if rng.below(5) > 0 { table[spelled] = value(edit rng, wanted) }
  }

  :lookup(key.path, table)
}

fn per_item(
  edit rng: Rng,
  list: Source,
  wanted: Shape,
  sources: [Source],
  depth: Int,
) -> Expression {
  (name, inside) = name_items(edit rng, list, sources)
  :each(PerItem {
    list: list.path,
    condition: if rng.below(2) == 0 { condition(edit rng, inside, 1) } else { :all_of([]) },
    item: expression(edit rng, wanted, inside, depth),
    name,
  })
}

fn count(edit rng: Rng, list: Source, sources: [Source]) -> Expression {
  if rng.below(4) == 0 { return :count(Count { list: list.path }) }

  (name, inside) = name_items(edit rng, list, sources)
  :count(Count { list: list.path, name, condition: condition(edit rng, inside, 1) })
}

// Draws a name for a list's items, and returns it with the paths that can then be written.
fn name_items(edit rng: Rng, list: Source, sources: [Source]) -> (Text, List<Source>) {
  :list(item) = list.kind else panic("only lists are passed")

  // The item's name usually hides a field, or an outer item.
  name: Text = pick(edit rng, sources).path.first() else pick(edit rng, texts)
  inside = sources.filter(source => source.path.first() != name) + sources_in(item.kind, [name])
  (name, inside)
}

fn condition(edit rng: Rng, sources: [Source], depth: Int) -> Condition {
  source = pick(edit rng, sources)
  match rng.below(if depth > 0 { 6 } else { 3 }) {
    0 if is_scalar(source.kind) =>
      :equals(source.path, value(edit rng, Shape { kind: source.kind }))
    3 => :negated(condition(edit rng, sources, depth - 1))
    4 => :all_of(List.filled_by(rng.below(3), _ => condition(edit rng, sources, depth - 1)))
    5 => :any_of(List.filled_by(rng.below(3), _ => condition(edit rng, sources, depth - 1)))
    else => :present(source.path)
  }
}

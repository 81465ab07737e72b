// Tests that a guard counts for a field whether it's moved by itself, moved with its whole
// record or copied.
import mappings { Condition, Expression, FieldCopy, FieldPath, Kind, Rule, Schema, Shape }
import random { Rng }
import ./support/helpers { problems, problems_found }
import ./support/samples { Source }

// Returns a record's kind with some optional fields made required, and adds those to `required`.
fn stricter(edit rng: Rng, record: Source, edit required: List<Source>) -> Kind {
  :record(fields) = record.kind else return record.kind
  var schema = Schema()
  for name, shape in fields {
    field = Source { path: record.path + [name], kind: shape.kind }
    is_optional = shape.is_optional and rng.below(2) == 0
    if shape.is_optional and not is_optional { required.push(field) }
    schema[name] = Shape { kind: stricter(edit rng, field, edit required), is_optional }
  }

  :record(schema)
}

// Whether the check lets a path fill a required field, under a condition and a guard on `holder`.
fn can_move(source: Schema, test: Condition, holder: [Text], path: FieldPath, kind: Kind) -> Bool {
  target: Schema = Map.of_pairs([
    ("x", Shape { kind: :record(Map.of_pairs([("y", Shape { kind })])), is_optional: true }),
  ])
  value = Expression.record([:set("y", :move(path))])
  guard = Condition.all_of([test, :present(copy holder)])
  problems_found(source, target, [:when(guard, [:set("x", value)], [])]).is_empty()
}

test "a record can be moved whole just if each of its fields could be moved by itself" {
  var rng = random.new(each(14, 15)), guarded = 0
  for _ in 0..1000 {
    (source, record, test) = samples.guarded_record(edit rng)
    var required = List<Source>()
    wanted = stricter(edit rng, record, edit required)

    is_safe = required.all(
      field => can_move(source, test, field.path[..field.path.size - 1], field.path, field.kind)
    )
    expect can_move(source, test, record.path, record.path, wanted) == is_safe
    if is_safe and not required.is_empty() { guarded += 1 }
  }

  // Otherwise the samples would show little.
  expect 50 < guarded < 500
}

test "a copy has just the problems that a move of each of its fields would" {
  var rng = random.new(each(16, 17)), accepted = 0, refused = 0
  for _ in 0..1000 {
    (source, record, test) = samples.guarded_record(edit rng)
    var required = List<Source>()
    :record(target) = stricter(edit rng, record, edit required) else panic("it's a record")
    if target.is_empty() { continue }

    moves = target.keys().map(name => Rule.set(name, :move(record.path + [name])))
    copies: List<Rule> = [:copy_fields(FieldCopy(record.path))]
    found = problems_found(source, target, [:when(test, copies, copies)])
    expect found == problems_found(source, target, [:when(test, moves, moves)])
    if found.is_empty() { accepted += 1 } else { refused += 1 }
  }

  // Otherwise the samples would show little.
  expect accepted > 100 and refused > 100
}

test "a guard on an item doesn't count for the source's field that the item hides" {
  source = `{"a": "text?", "b": {"list": "text?"}}`
  target = `{"x": {"list": {"record": {"a": "text", "b": {"list": "text?"}}}}}`
  rest = `"each": "b", "where": {"present": "a"}, "item": {"from": []}}]`
  expect problems(target, `[{"to": "x", "as": "i", ` + rest, source) == []
  expect problems(target, `[{"to": "x", "as": "a", ` + rest, source)
    == ["x[].a: the source.a may be absent, so it needs a guard or a fallback"]
}

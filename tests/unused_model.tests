// Tries `unused_fields` on random mappings: it lists all that's unused, and nothing that's used.
import json { Tree }
import mappings { Condition, Expression, Kind, Rule, Shape }
import random { Rng }
import ./support/context { Context }
import ./support/helpers { place_of }
import ./support/samples { try_samples }

// A rule either reads all of a place, or only tests it or passes through it.
type Use = whole(Text) | touched(Text)

// The place that each item's name stands for.
type Items = Map<Text, Text>

fn place_at(path: [Text], items: Items) -> Text {
  name = path.last() else return ""
  if path.size == 1 and items.get(name) is some(place) { return place }
  place_of(name, place_at(path[..path.size - 1], items))
}

fn path_uses(path: [Text], items: Items) -> List<Use> {
  List.filled_by(path.size, last => Use.touched(place_at(path[..=last], items)))
}

fn condition_uses(condition: Condition, items: Items) -> List<Use> {
  match condition {
    :present(path) | :equals(path, _) => path_uses(path, items)
    :negated(inner) => condition_uses(inner, items)
    :all_of(parts) | :any_of(parts) => parts.flat_map(part => condition_uses(part, items))
  }
}

fn rule_uses(rules: [Rule], items: Items, here: Context) -> List<Use> {
  rules.flat_map(rule => match rule {
    :set(name, value) => uses(value, items, here.for_field(name))
    :when(test, then, otherwise) =>
      condition_uses(test, items) + rule_uses(then, items, here) + rule_uses(otherwise, items, here)
    :copy_fields(copying) => path_uses(copying.record, items) + here.taken_by(copying)
      .map(name => Use.whole(place_of(name, place_at(copying.record, items))))
  })
}

fn uses(expression: Expression, items: Items, here: Context) -> List<Use> {
  inner = here.inside(expression)
  match expression {
    :move(path) | :lookup(path, _) => path_uses(path, items) + [Use.whole(place_at(path, items))]
    :constant(_) => []
    :fallback(first, second) => uses(first, items, inner) + uses(second, items, inner)
    :list(parts) => parts.flat_map(part => uses(part, items, inner))
    :record(rules) => rule_uses(rules, items, inner)
    :choice(test, then, otherwise) =>
      condition_uses(test, items) + uses(then, items, inner) + uses(otherwise, items, inner)
    :join(operand, _) | :number(operand) | :first(operand) | :flatten(operand) | :sum(operand) =>
      uses(operand, items, inner)
    :each(per_item) => {
      var inside = copy items
      inside[per_item.name] = "{place_at(per_item.list, items)}[]"
      path_uses(per_item.list, items)
        + condition_uses(per_item.condition, inside)
        + uses(per_item.item, inside, inner)
    }
    :count(count) => {
      var inside = copy items
      inside[count.name] = "{place_at(count.list, items)}[]"
      path_uses(count.list, items) + condition_uses(count.condition, inside)
    }
  }
}

// The outermost places, at or inside this one, that have no use.
fn left_over(kind: Kind, place: Text, used: [Use]) -> List<Text> {
  if used.has(:whole(place)) { return [] }
  if place != "" and not used.has(:touched(place)) { return [place] }

  match kind {
    :list(item) => left_over(item.kind, "{place}[]", used)
    :record(schema) =>
      schema.keys().flat_map(name => left_over(schema[name].kind, place_of(name, place), used))
    else => []
  }
}

test "the unused fields are just those that the model leaves over" {
  try_samples(each(7, 8, 9), (sample, mapping, _, edit _) => {
    used = rule_uses(sample.rules, Items(), context.of(sample.source, sample.target))
    expect mapping.unused_fields() == left_over(:record(sample.source), "", used)
  })
}

// Draws new values for the unused places in a document.
fn redrawn(edit rng: Rng, value: Tree, shape: Shape, place: Str, unused: [Text]) -> Tree {
  if unused.has(place) { return samples.value(edit rng, shape) }

  match (value, shape.kind) {
    (:list(items), :list(item)) =>
      :list(items.map(each => redrawn(edit rng, each, item, "{place}[]", unused)))
    (:object(_), :record(schema)) => {
      var record = copy value
      for name, field in schema {
        inner = place_of(name, place)
        member = redrawn(edit rng, value.get(name) else :null, field, inner, unused)
        if member != :null or value.get(name) is not none { _ = record.put(name, member) }
      }

      record
    }
    else => value
  }
}

test "changing the unused fields never changes a result" {
  try_samples(each(4, 5, 6), (sample, mapping, document, edit rng) => {
    shape = Shape { kind: :record(sample.source) }
    other = redrawn(edit rng, document, shape, "", mapping.unused_fields())
    expect mapping.convert(other) == mapping.convert(document)
  })
}

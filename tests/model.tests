// Compares the package with a slow, plain reading of README.md, on random mappings.
import json { Tree }
import mappings { Condition, Expression, Rule }
import ../src/sums { plain_sum }
import ./support/context { Context }
import ./support/samples { try_samples }

data World { document: Tree, items: Map<Text, Tree> = Map() }

fn World.at(self, path: [Text]) -> Tree {
  if path.first() is some(name) and @items.get(name) is some(item) { return dig(item, path[1..]) }
  dig(@document, path)
}

fn dig(value: Tree, path: [Text]) -> Tree {
  [name, ..] = path else return value
  dig(value.get(name) else return :null, path[1..])
}

fn World.writes(self, rules: [Rule], here: Context) -> List<(Text, Tree)> {
  rules.flat_map(rule => match rule {
    :set(name, value) => [(copy name, @value(value, here.for_field(name)))]
    :when(test, then, otherwise) => @writes(if @passes(test) { then } else { otherwise }, here)
    :copy_fields(copying) =>
      here.taken_by(copying).map(name => (copy name, dig(@at(copying.record), [name])))
  })
}

fn World.value(self, expression: Expression, here: Context) -> Tree {
  inner = here.inside(expression)
  match expression {
    :move(path) => @at(path)
    :constant(value) => value
    :fallback(first, second) =>
      @value(if @value(first, inner) == :null { second } else { first }, inner)
    :list(items) => :list(items.map(item => @value(item, inner)))
    :record(rules) => {
      writes = @writes(rules, inner)
      expect Set.of(writes.map(write => write.0)).size == writes.size

      var record = json.from_members([])
      for (name, value) in writes {
        if value != :null { _ = record.put(name, value) }
      }

      record
    }
    :choice(test, then, otherwise) => @value(if @passes(test) { then } else { otherwise }, inner)
    :lookup(path, table) => {
      key = @at(path)
      if key == :null { return :null }
      table.get(if key.as_int() is some(n) { "{n}" } else { plain_text(key) }) else :null
    }
    :join(parts, separator) => {
      :list(items) = @value(parts, inner) else return :null
      :text(items.map(item => plain_text(item)).join(separator))
    }
    :each(per_item) => {
      :list(items) = @at(per_item.list) else return :null
      var mapped = List<Tree>()
      for item in items {
        var inside = copy self
        inside.items[per_item.name] = item
        if inside.passes(per_item.condition) { mapped.push(inside.value(per_item.item, inner)) }
      }

      :list(mapped)
    }
    :number(operand) => {
      :text(text) = @value(operand, inner) else return :null
      Tree.read_json(text) else panic("decimal text is JSON")
    }
    :count(count) => {
      :list(items) = @at(count.list) else return :null
      json.from_int(items.count(item => {
        var inside = copy self
        inside.items[count.name] = item
        inside.passes(count.condition)
      }))
    }
    :first(list) => {
      :list(items) = @value(list, inner) else return :null
      items.filter(item => item != :null).first() else :null
    }
    :flatten(lists) => {
      :list(inner_lists) = @value(lists, inner) else return :null
      var all = List<Tree>()
      for list in inner_lists.filter(list => list != :null) {
        :list(items) = list else panic("the check lets only lists be flattened")
        for item in items { all.push(item) }
      }

      :list(all)
    }
    :sum(list) => {
      :list(items) = @value(list, inner) else return :null
      Tree.read_json(plain_sum(items.map(item => item.json()))) else panic("a sum is JSON")
    }
  }
}

fn plain_text(value: Tree) -> Text {
  if value is :text(text) { text } else { value.json() }
}

// One spelling for all equal values, such as 1 and 1.0.
fn by_value(value: Tree) -> Text {
  json.normalize(value.json()) catch _ { panic("a Tree is JSON") }
}

fn World.passes(self, condition: Condition) -> Bool {
  match condition {
    :present(path) => @at(path) != :null
    :equals(path, value) => by_value(@at(path)) == by_value(value)
    :negated(inner) => not @passes(inner)
    :all_of(parts) => parts.count(part => @passes(part)) == parts.size
    :any_of(parts) => parts.count(part => @passes(part)) > 0
  }
}

test "a conversion gives what the model does, and writes no field twice" {
  try_samples(each(1, 2, 3), (sample, mapping, document, edit _) => {
    top = context.of(sample.source, sample.target)
    expect mapping.convert(document) == World { document }.value(:record(sample.rules), top)
  })
}

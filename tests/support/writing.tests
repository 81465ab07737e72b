// Writes schemas and rules as JSON, in README.md's format.
import json { Tree }
import mappings { Condition, Expression, Rule, Schema, Shape }

type Members = List<(Text, Tree)>

fn object(members: Members) -> Tree {
  var tree = json.from_members([])
  for (name, value) in members { _ = tree.put(name, value) }
  tree
}

pub fn schema_json(schema: Schema) -> Tree {
  object(schema.map((name, shape) => (copy name, shape_json(shape))))
}

fn shape_json(shape: Shape) -> Tree {
  mark = if shape.is_optional { "?" } else { "" }
  optional: (Text, Tree) = ("optional", :bool(shape.is_optional))
  match shape.kind {
    :text => :text("text{mark}")
    :integer => :text("integer{mark}")
    :decimal => :text("decimal{mark}")
    :decimal_text => :text("decimal_text{mark}")
    :number => :text("number{mark}")
    :boolean => :text("boolean{mark}")
    :scalar => :text("scalar{mark}")
    :one_of(options) => object([("one_of", texts_json(options.keys())), optional])
    :list(item) => object([("list", shape_json(item)), optional])
    :record(schema) => object([("record", schema_json(schema)), optional])
  }
}

fn texts_json(texts: [Text]) -> Tree { :list(texts.map(text => Tree.text(text))) }

fn path_json(path: [Text]) -> Tree {
  if path.is_empty() or path.any(name => name.contains(".")) { return texts_json(path) }
  :text(path.join("."))
}

pub fn rules_json(rules: [Rule]) -> Tree {
  :list(rules.map(rule => match rule {
    :set(name, value) => with_member(expression_json(value), "to", :text(name))
    :when(test, then, otherwise) => object([
      ("when", condition_json(test)),
      ("then", rules_json(then)),
      ("else", rules_json(otherwise)),
    ])
    :copy_fields(copying) =>
      object([("copy", path_json(copying.record)), ("except", texts_json(copying.except))])
  }))
}

fn with_member(take tree: Tree, name: Str, take value: Tree) -> Tree {
  _ = tree.put(name, value)
  tree
}

fn expression_json(expression: Expression) -> Tree {
  match expression {
    :move(path) => object([("from", path_json(path))])
    :constant(value) => object([("constant", value)])
    // An object has room for only one fallback, so a chain of them is nested the other way.
    :fallback(:fallback(first, second), third) =>
      expression_json(:fallback(first, :fallback(second, third)))
    :fallback(first, second) =>
      with_member(expression_json(first), "fallback", expression_json(second))
    :list(items) => object([("list", :list(items.map(expression_json)))])
    :record(rules) => object([("fields", rules_json(rules))])
    :choice(test, then, otherwise) => object([
      ("if", condition_json(test)),
      ("then", expression_json(then)),
      ("else", expression_json(otherwise)),
    ])
    :lookup(path, table) => object([
      ("lookup", path_json(path)),
      ("table", object(table.map((key, value) => (copy key, copy value)))),
    ])
    :join(parts, separator) =>
      object([("join", expression_json(parts)), ("with", :text(separator))])
    :each(per_item) => object([
      ("each", path_json(per_item.list)),
      ("as", :text(per_item.name)),
      ("where", condition_json(per_item.condition)),
      ("item", expression_json(per_item.item)),
    ])
    :number(text) => object([("number", expression_json(text))])
    :count(count) => object([
      ("count", path_json(count.list)),
      ("as", :text(count.name)),
      ("where", condition_json(count.condition)),
    ])
    :first(list) => object([("first", expression_json(list))])
    :flatten(lists) => object([("flatten", expression_json(lists))])
    :sum(list) => object([("sum", expression_json(list))])
  }
}

fn condition_json(condition: Condition) -> Tree {
  match condition {
    :present(path) => object([("present", path_json(path))])
    :equals(path, value) => object([("field", path_json(path)), ("equals", value)])
    :negated(inner) => object([("not", condition_json(inner))])
    :all_of(parts) => object([("all", :list(parts.map(condition_json)))])
    :any_of(parts) => object([("any", :list(parts.map(condition_json)))])
  }
}

// Reads schemas and rules, in the format that README.md describes.
import ../shapes { Kind, Schema, Shape }
import ../syntax { Condition, Count, Expression, FieldCopy, FieldPath, PerItem, Rule, no_where }
import ./parser { parse_definition }
import ./parts { Malformed, Part }

pub fn read_schema(source: [u8]) -> Schema fails Malformed {
  schema_in(parts.whole(parse_definition(source)))
}

pub fn read_rules(source: [u8]) -> List<Rule> fails Malformed {
  rules_in(parts.whole(parse_definition(source)))
}

// A shape, a value and a condition each have a table of the forms that they may take as an object.
// A form is known by one member, its `key`, and may have the `others` too. If an object has several
// keys, the first row wins, and the rest are refused.
table ShapeForm | key: Str | others: List<Str> {
  one_of        | "one_of" | ["optional"]
  list          | "list"   | ["optional"]
  record        | "record" | ["optional"]
}

// Any value may also have a `fallback`.
table ValueForm | key: Str   | others: List<Str> {
  move          | "from"     | []
  constant      | "constant" | []
  list          | "list"     | []
  record        | "fields"   | []
  choice        | "if"       | ["then", "else"]
  lookup        | "lookup"   | ["table"]
  join          | "join"     | ["with"]
  each          | "each"     | ["as", "where", "item"]
  number        | "number"   | []
  count         | "count"    | ["as", "where"]
  first         | "first"    | []
  flatten       | "flatten"  | []
  sum           | "sum"      | []
}

table ConditionForm | key: Str  | others: List<Str> {
  present           | "present" | []
  equals            | "equals"  | ["field"]
  negated           | "not"     | []
  all_of            | "all"     | []
  any_of            | "any"     | []
}

// allow(may-not-terminate): each call reads a part of the last one's JSON, which has an end.
fn schema_in(part: Part) -> Schema fails Malformed { part.members(shape_in) }

fn shape_in(part: Part) -> Shape fails Malformed {
  if part.node.as_text() is some(word) {
    kind = kind_named(word.trim_suffix("?")) else fail part.error(
      "must be text, integer, decimal, decimal_text, number, boolean or scalar, with a ? if it's optional"
    )
    return Shape { kind, is_optional: word.ends_with("?") }
  }

  form = ShapeForm.all.first_where(form => part.has(form.key))
    else fail part.error("must be a type's name, or have one_of, list or record")
  part.deny_unknown_names([form.key] + form.others)

  main = part.at(form.key)
  kind: Kind = match form {
    :one_of => :one_of(options_in(main))
    :list => :list(shape_in(main))
    :record => :record(schema_in(main))
  }

  Shape { kind, is_optional: part.optional("optional")?.bool() else false }
}

fn options_in(part: Part) -> Set<Text> fails Malformed {
  options = part.list(option => option.text())
  if options.is_empty() { fail part.error("must have 1 or more items") }
  Set.of(options)
}

table kind_named(name: Str) -> Kind? {
  "text"         => :text
  "integer"      => :integer
  "decimal"      => :decimal
  "decimal_text" => :decimal_text
  "number"       => :number
  "boolean"      => :boolean
  "scalar"       => :scalar
  else           => none
}

// allow(may-not-terminate): each call reads a part of the last one's JSON, which has an end.
fn rules_in(part: Part) -> List<Rule> fails Malformed { part.list(rule_in) }

fn rule_in(part: Part) -> Rule fails Malformed {
  condition = part.get("when") else return set_or_copy_in(part)
  part.deny_unknown_names(["when", "then", "else"])
  otherwise = if part.optional("else") is some(rules) { rules_in(rules) } else { [] }
  :when(condition_in(condition), rules_in(part.at("then")), otherwise)
}

fn set_or_copy_in(part: Part) -> Rule fails Malformed {
  // Most rules have a target, and needn't be searched for `copy`. Reading their value refuses it.
  if part.node.at("to").as_text() is some(name) { return :set(name, expression_with(part, ["to"])) }
  if part.has("copy") { return :copy_fields(copy_in(part)) }
  fail why_no_target(part)
}

// Chooses the error for a rule whose `to` isn't text. Null is taken for a rule with no members.
fn why_no_target(rule: Part) -> Malformed {
  if rule.node.value() is not :object(_) | :null { return rule.error("must be an object") }
  target = rule.at("to")
  target.error(if target.node.has_value() { "must be a string" } else { "is needed" })
}

fn copy_in(part: Part) -> FieldCopy fails Malformed {
  part.deny_unknown_names(["copy", "except"])
  record = path_in(part.at("copy"))
  names = part.optional("except") else return FieldCopy(record)
  FieldCopy(record, except: names.list(name => name.text()))
}

fn expression_in(part: Part) -> Expression fails Malformed {
  match part.node.value() {
    :text(dotted) => :move(syntax.path(dotted))
    :list(_) => :list(part.list(expression_in))
    :object(_) => expression_with(part, [])
    else => fail part.error("must be a path, a list or an object")
  }
}

// Reads an object as an expression. The caller reads the members named in `outer_names`.
fn expression_with(part: Part, outer_names: [Str]) -> Expression fails Malformed {
  form = ValueForm.all.first_where(form => part.has(form.key)) else fail part.error(
    "must have from, constant, list, fields, if, lookup, join, each, number, count, first, flatten or sum"
  )
  part.deny_unknown_names([form.key, "fallback"] + form.others + outer_names)

  main = part.at(form.key)
  expression: Expression = match form {
    :move => :move(path_in(main))
    :constant => :constant(main.tree())
    :list => :list(main.list(expression_in))
    :record => :record(rules_in(main))
    :choice => {
      otherwise = if part.optional("else") is some(value) {
        expression_in(value)
      } else {
        :constant(:null)
      }

      :choice(condition_in(main), expression_in(part.at("then")), otherwise)
    }
    :lookup => :lookup(path_in(main), part.at("table").members(entry => entry.tree()))
    :join => :join(expression_in(main), part.optional("with")?.text() else "")
    :each => :each(PerItem {
      list: path_in(main),
      name: part.at("as").text(),
      condition: if part.optional("where") is some(test) { condition_in(test) } else { no_where },
      item: expression_in(part.at("item")),
    })
    :number => :number(expression_in(main))
    :count => :count(count_in(part))
    :first => :first(expression_in(main))
    :flatten => :flatten(expression_in(main))
    :sum => :sum(expression_in(main))
  }

  fallback = part.optional("fallback") else return expression
  :fallback(expression, expression_in(fallback))
}

fn count_in(part: Part) -> Count fails Malformed {
  list = path_in(part.at("count"))
  test = part.optional("where")
    else return Count { list, name: part.optional("as")?.text() else "" }
  Count { list, name: part.at("as").text(), condition: condition_in(test) }
}

// allow(may-not-terminate): each call reads a part of the last one's JSON, which has an end.
fn condition_in(part: Part) -> Condition fails Malformed {
  form = ConditionForm.all.first_where(form => part.has(form.key))
    else fail part.error("must have present, equals, not, all or any")

  // Of two names that are equally near a misspelled one, the first is suggested.
  part.deny_unknown_names(form.others + [form.key])

  main = part.at(form.key)
  match form {
    :present => :present(path_in(main))
    :equals => :equals(path_in(part.at("field")), main.tree())
    :negated => :negated(condition_in(main))
    :all_of => :all_of(main.list(condition_in))
    :any_of => :any_of(main.list(condition_in))
  }
}

// A path is dotted text, or else a list of names, which may themselves have dots.
fn path_in(part: Part) -> FieldPath fails Malformed {
  if part.node.value() is :list(_) {
    part.list(name => name.text())
  } else {
    syntax.path(part.text())
  }
}

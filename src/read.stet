// Reads schemas and rules from JSON. README.md describes the format.
import json { Node }
import ./syntax { Condition, Expression, FieldPath, PerItem, Rule, Table }
import ./shapes { Kind, Schema, Shape }

// JSON that isn't a schema or a list of rules. It stands in for a json.Error, whose message hides
// the names of fields in case they're private, which these aren't.
pub data Malformed { at: Text, reason: Text }

Malformed is Shown {
  fn text(self) -> Text { "{if @at.is_empty() { "the text" } else { @at }} {@reason}" }
}

pub fn read_schema(source: [u8]) -> Schema fails Malformed {
  schema_in(parse(source).root()) catch e { fail malformed(e) }
}

pub fn read_rules(source: [u8]) -> List<Rule> fails Malformed {
  rules_in(parse(source).root()) catch e { fail malformed(e) }
}

// The parser stops at 100 levels by default, which a long chain of conditions would reach. This is
// the most that it can read.
const deepest_json = 10_000

pub fn parse(source: [u8]) -> json.Doc fails json.Error {
  document = json.parse_with(source, json.Options { max_depth: deepest_json })

  // The parser reads every such half as U+FFFD, which would change a moved text, and make different
  // names or keys the same.
  if json.has_lone_surrogate(source) {
    fail json.Error { path: "", reason: "has an escape for half of a surrogate pair" }
  }

  document
}

fn malformed(e: json.Error) -> Malformed { Malformed { at: e.path, reason: "{e.reason}" } }

// allow(may-not-terminate): each call reads a part of the last one's JSON, which has an end.
fn schema_in(node: Node) -> Schema fails json.Error {
  var schema = Schema()
  for member in node.entries() { schema[member.name] = shape_in(member.value) }
  schema
}

fn shape_in(node: Node) -> Shape fails json.Error {
  if node.as_text() is some(word) {
    kind = kind_named(word.trim_suffix("?")) else fail node.error(
      "must be text, integer, number, boolean or scalar, with a ? if it's optional"
    )
    return Shape { kind, is_optional: word.ends_with("?") }
  }

  form = form_of(node, ["one_of", "list", "record"])
    else fail node.error("must be a type's name, or have one_of, list or record")
  node.deny_unknown_names([form, "optional"])
  kind: Kind = match form {
    "one_of" => :one_of(Set.of(node.at(form).list(min_items: 1, f: option => option.text())))
    "list" => :list(shape_in(node.at(form)))
    else => :record(schema_in(node.at(form)))
  }

  Shape { kind, is_optional: node.at("optional").opt_bool() else false }
}

table kind_named(name: Str) -> Kind? {
  "text"    => :text
  "integer" => :integer
  "number"  => :number
  "boolean" => :boolean
  "scalar"  => :scalar
  else      => none
}

// allow(may-not-terminate): each call reads a part of the last one's JSON, which has an end.
fn rules_in(node: Node) -> List<Rule> fails json.Error { node.list(f: rule_in) }

fn rule_in(node: Node) -> Rule fails json.Error {
  condition = node.get("when") else return :set(node.at("to").text(), expression_with(node, ["to"]))
  node.deny_unknown_names(["when", "then", "else"])
  otherwise = if node.get("else") is some(rules) { rules_in(rules) } else { [] }
  :when(condition_in(condition), rules_in(node.at("then")), otherwise)
}

fn expression_in(node: Node) -> Expression fails json.Error {
  match node.value() {
    :text(dotted) => :move(syntax.path(dotted))
    :list(_) => :list(node.list(f: expression_in))
    :object(_) => expression_with(node, [])
    else => fail node.error("must be a path, a list or an object")
  }
}

// The ways to write an expression as an object. Each is known by one member, its key, and may
// have these others.
table Form | key: Str   | others: List<Str> {
  move     | "from"     | []
  constant | "constant" | []
  list     | "list"     | []
  record   | "fields"   | []
  choice   | "if"       | ["then", "else"]
  lookup   | "lookup"   | ["table"]
  join     | "join"     | ["with"]
  each     | "each"     | ["as", "where", "item"]
}

// Reads an object as an expression. The caller reads the members named in `outer_names`.
fn expression_with(node: Node, outer_names: [Str]) -> Expression fails json.Error {
  form = Form.all.first_where(form => node.get(form.key) is not none)
    else fail node.error("must have from, constant, list, fields, if, lookup, join or each")
  node.deny_unknown_names([form.key, "fallback"] + form.others + outer_names)

  main = node.at(form.key)
  expression: Expression = match form {
    :move => :move(path_in(main))
    :constant => :constant(main.tree())
    :list => :list(main.list(f: expression_in))
    :record => :record(rules_in(main))
    :choice => {
      otherwise = if node.get("else") is some(value) {
        expression_in(value)
      } else {
        :constant(:null)
      }

      :choice(condition_in(main), expression_in(node.at("then")), otherwise)
    }
    :lookup => :lookup(path_in(main), table_in(node.at("table")))
    :join => :join(expression_in(main), node.at("with").opt_text() else "")
    :each => :each(PerItem {
      list: path_in(main),
      name: node.at("as").text(),
      condition: if node.get("where") is some(test) { condition_in(test) } else { :all_of([]) },
      item: expression_in(node.at("item")),
    })
  }

  fallback = node.get("fallback") else return expression
  :fallback(expression, expression_in(fallback))
}

fn table_in(node: Node) -> Table fails json.Error {
  var table = Table()
  for member in node.entries() { table[member.name] = member.value.tree() }
  table
}

// allow(may-not-terminate): each call reads a part of the last one's JSON, which has an end.
fn condition_in(node: Node) -> Condition fails json.Error {
  form = form_of(node, ["present", "equals", "not", "all", "any"])
    else fail node.error("must have present, equals, not, all or any")
  node.deny_unknown_names(if form == "equals" { ["field", "equals"] } else { [form] })

  main = node.at(form)
  match form {
    "present" => :present(path_in(main))
    "equals" => :equals(path_in(node.at("field")), main.tree())
    "not" => :negated(condition_in(main))
    "all" => :all_of(main.list(f: condition_in))
    else => :any_of(main.list(f: condition_in))
  }
}

// A path is dotted text, or else a list of names, which may themselves have dots.
fn path_in(node: Node) -> FieldPath fails json.Error {
  if node.value() is :list(_) {
    node.list(f: name => name.text())
  } else {
    syntax.path(node.text())
  }
}

// Returns the first of these names that the object has.
fn form_of(node: Node, names: [Str]) -> Str? {
  from names

  names.first_where(name => node.get(name) is not none)
}

// Tests reading schemas and rules. malformed.tests has more on where a mistake is reported.
import mappings { Malformed, Shape, read_rules, read_schema }
import ./support/helpers {
  checked, complaint_about_rules, complaint_about_schema, mistake_in_rules,
}

test "a schema has every kind of shape" {
  schema = read_schema(`
    {
      "a": "text", "b": "integer?", "c": "number", "d": "boolean", "e": "scalar?",
      "f": {"one_of": ["x", "y"]},
      "g": {"list": "text?", "optional": true},
      "h": {"record": {"i": "text"}},
      "j": "decimal", "k": "decimal_text?"
    }
    `)

  expect schema == Map.of_pairs([
    ("a", Shape { kind: :text }),
    ("b", Shape { kind: :integer, is_optional: true }),
    ("c", Shape { kind: :number }),
    ("d", Shape { kind: :boolean }),
    ("e", Shape { kind: :scalar, is_optional: true }),
    ("f", Shape { kind: :one_of(Set.of(["x", "y"])) }),
    ("g", Shape { kind: :list(Shape { kind: :text, is_optional: true }), is_optional: true }),
    ("h", Shape { kind: :record(Map.of_pairs([("i", Shape { kind: :text })])) }),
    ("j", Shape { kind: :decimal }),
    ("k", Shape { kind: :decimal_text, is_optional: true }),
  ])
}

test "a malformed schema is refused, with the place" {
  expect complaint_about_schema(`{"a": {"list": "txt"}}`)
    == "a.list must be text, integer, decimal, decimal_text, number, boolean or scalar, with a ? if it's optional"
  expect complaint_about_schema(`{"a": {"b": "text"}}`)
    == "a must be a type's name, or have one_of, list or record"
  expect complaint_about_schema(`{"a": {"list": "text", "optinal": true}}`)
    == "a.optinal isn't allowed here. Did you mean optional?"
  expect complaint_about_schema(`{"a": {"one_of": []}}`) == "a.one_of must have 1 or more items"
  expect complaint_about_schema(`{"a": "text", "a": "integer"}`) == "a is repeated"
}

test "rules move, set constants, and build lists and records" {
  expect read_rules(`
    [
      {"to": "a", "from": "x.y"},
      {"to": "b", "from": ["x.y"], "fallback": {"constant": null}},
      {"to": "c", "list": ["x", ["y"]]},
      {"to": "d", "fields": [{"to": "e", "constant": true}]}
    ]
    `)
    == [
      :set("a", :move(["x", "y"])),
      :set("b", :fallback(:move(["x.y"]), :constant(:null))),
      :set("c", :list([:move(["x"]), :list([:move(["y"])])])),
      :set("d", :record([:set("e", :constant(:bool(true)))])),
    ]
}

test "a malformed rule is refused, with the place" {
  expect complaint_about_rules(`[{"from": "x"}]`) == "[0].to is needed"
  expect complaint_about_rules(`[1]`) == "[0] must be an object"
  expect complaint_about_rules(`[{"to": "a", "form": "x"}]`)
    == "[0] must have from, constant, list, fields, if, lookup, join, each, "
      + "number, count, first, flatten or sum"
  expect complaint_about_rules(`[{"to": "a", "from": "x", "constant": 1}]`)
    == "[0].constant isn't allowed here"
  expect complaint_about_rules(`[{"to": "a", "from": "x", "fallback": 0}]`)
    == "[0].fallback must be a path, a list or an object"
  expect complaint_about_rules(`[{"when": {"exists": "x"}, "then": []}]`)
    == "[0].when must have present, equals, not, all or any"
}

test "a rule with a bad to is told what's wrong with it" {
  (rules, complaint) = each(
    (`[{"to":1,"from":"a"}]`, "[0].to must be a string"),
    (`[{"to":null,"from":"a"}]`, "[0].to is needed"),
    (`[null]`, "[0].to is needed"),
    (`[{"to":1,"copy":[]}]`, "[0].to isn't allowed here"),
    (`[[]]`, "[0] must be an object"),
  )
  expect complaint_about_rules(rules) == complaint
}

test "a name that's as near to field as to equals is taken for field" {
  expect complaint_about_rules(`[{"when":{"field":"a","equals":1,"equalsfield":1},"then":[]}]`)
    == "[0].when.equalsfield isn't allowed here. Did you mean field?"
}

fn in_either_order(a: Str, b: Str) -> Text { each("{a},{b}", "{b},{a}") }

test "of two forms in one object, the same member is blamed whichever is written first" {
  expect complaint_about_rules(`[{"to":"a",` + in_either_order(`"constant":1`, `"from":"a"`) + "}]")
    == "[0].constant isn't allowed here"
  expect complaint_about_rules(
    `[{"when":{` + in_either_order(`"any":[]`, `"present":"a"`) + `},"then":[]}]`
  ) == "[0].when.any isn't allowed here"
  expect complaint_about_schema(`{"a":{` + in_either_order(`"record":{}`, `"list":"text"`) + "}}")
    == "a.record isn't allowed here"
}

// Each word of README.md's format, with a value that it may have, and one misspelled word.
const members: List<Str> = [
  `"to": "z"`,
  `"when": {"all": []}`,
  `"then": []`,
  `"else": []`,
  `"copy": "z"`,
  `"except": []`,
  `"from": "z"`,
  `"constant": 1`,
  `"lookup": "z"`,
  `"table": {}`,
  `"join": []`,
  `"with": ""`,
  `"if": {"all": []}`,
  `"each": "z"`,
  `"as": "z"`,
  `"where": {"all": []}`,
  `"item": "z"`,
  `"number": "z"`,
  `"count": "z"`,
  `"first": "z"`,
  `"flatten": "z"`,
  `"sum": "z"`,
  `"fields": []`,
  `"list": []`,
  `"fallback": "z"`,
  `"present": "z"`,
  `"field": "z"`,
  `"equals": 1`,
  `"not": {"all": []}`,
  `"all": []`,
  `"any": []`,
  `"esle": []`,
]

fn member(name: Str) -> Str {
  members.first_where(member => member.starts_with("\"{name}\"")) else panic("it's listed")
}

// Each kind of object in rules: the text around it, the members that it needs, and those that it
// may have besides.
fn any_form() -> ((Str, Str), Str, Str) {
  rule = (`[`, `]`)
  value = (`[{"to": "a", "list": [`, `]}]`)
  condition = (`[{"then": [], "when": `, `}]`)
  each(
    (rule, "to from", "fallback"),
    (rule, "when then", "else"),
    (rule, "copy", "except"),
    (value, "from", "fallback"),
    (value, "constant", "fallback"),
    (value, "lookup table", "fallback"),
    (value, "join", "with fallback"),
    (value, "if then", "else fallback"),
    (value, "each as item", "where fallback"),
    (value, "number", "fallback"),
    (value, "count", "as fallback"),
    (value, "count as", "where fallback"),
    (value, "first", "fallback"),
    (value, "flatten", "fallback"),
    (value, "sum", "fallback"),
    (value, "fields", "fallback"),
    (value, "list", "fallback"),
    (condition, "present", ""),
    (condition, "field equals", ""),
    (condition, "not", ""),
    (condition, "all", ""),
    (condition, "any", ""),
  )
}

test "a member that would be ignored is refused" {
  ((before, after), needed, allowed) = any_form()
  form = needed.words().map(name => member(name)).join(", ")
  accepted = members.filter(
    extra => complaint_about_rules("{before}\{{form}, {extra}}{after}") == "accepted"
  )
  expect accepted == allowed.words().map(name => member(name))
}

test "a null member is the same as none if it may be left out, and is refused otherwise" {
  ((before, after), needed, allowed) = any_form()
  form = needed.words().map(name => member(name)).join(", ")
  plain = read_rules("{before}\{{form}}{after}")
  for extra in members {
    name = extra.cut(':').0
    rules = "{before}\{{form}, {name}: null}{after}"

    // A count's `as` is only needed for a `where` that's there.
    word = name.trim_chars("\"")
    if allowed.words().has(word) or (needed == "count" and word == "where") {
      expect read_rules(rules) == plain
    } else {
      expect read_rules(rules) fails Malformed { .. }
    }
  }
}

test "rules may have null for what's unset" {
  schema = `{"a":"text","l":{"list":"text"}}`
  document = `{"a":"k","l":["x"]}`
  rules = each(
    `[{"copy":[],"except":null}]`,
    `[{"to":"a","from":"a","fallback":null},{"to":"l","each":"l","as":"x","where":null,"item":"x"}]`,
    `[{"copy":[]},{"when":{"present":"a"},"then":[],"else":null}]`,
  )
  expect checked(schema, rules, schema).convert_json(document) == document

  count = `[{"to":"n","count":"l","as":null,"where":null}]`
  expect checked(`{"n":"integer"}`, count, schema).convert_json(document) == `{"n":1}`
}

test "null doesn't excuse a member that isn't allowed, or stand for one that's needed" {
  (rules, place) = each(
    (`[{"copy":[],"with":null}]`, "[0].with"),
    (`[{"when":{"present":"a"},"then":null}]`, "[0].then"),
    (`[{"to":"n","count":"l","as":null,"where":{"present":"a"}}]`, "[0].as"),
  )
  expect mistake_in_rules(rules) == place
}

test "in a shape, only optional may be null" {
  form = each(`"list": "text"`, `"record": {}`, `"one_of": ["x"]`)
  expect read_schema("\{\"a\": \{{form}, \"optional\": null}}")
    == read_schema("\{\"a\": \{{form}}}")

  other = each("list", "record", "one_of", "with")
  expect read_schema("\{\"a\": \{{form}, \"{other}\": null}}") fails Malformed { .. }
}

test "a member that may be left out is still refused if it has the wrong type" {
  expect complaint_about_schema(`{"a": {"list": "text", "optional": "true"}}`)
    == "a.optional must be true or false"
  expect complaint_about_rules(`[{"to": "a", "join": [], "with": 0}]`)
    .starts_with("[0].with must be")
  expect complaint_about_rules(`[{"to": "a", "count": "b", "as": 0}]`).starts_with("[0].as must be")
}

test "a name that could be taken for another place is quoted" {
  expect read_schema(`{"prices":{"record":{"1.5":"txt"}}}`) fails Malformed {
    at: `prices.record["1.5"]`,
    ..,
  }

  expect read_schema(`{"":"txt"}`) fails Malformed { at: `[""]`, .. }
}

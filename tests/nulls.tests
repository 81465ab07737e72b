// Tests that in rules and schemas, null for a member that may be left out is the same as none.
import mappings
import ./support/helpers { checked }

const schema = `{"a":"text","l":{"list":"text"}}`
const document = `{"a":"k","l":["x"]}`

test "rules may have null for what's unset" {
  rules = each(
    `[{"copy":[],"except":null}]`,
    `[{"to":"a","from":"a","fallback":null},{"to":"l","each":"l","as":"x","where":null,"item":"x"}]`,
    `[{"copy":[]},{"when":{"present":"a"},"then":[],"else":null}]`,
  )
  expect checked(schema, rules, schema).convert_json(document) == document

  count = `[{"to":"n","count":"l","as":null,"where":null}]`
  expect checked(`{"n":"integer"}`, count, schema).convert_json(document) == `{"n":1}`
}

test "null doesn't excuse a member that isn't allowed, or stand for one that's needed" {
  (rules, place) = each(
    (`[{"copy":[],"with":null}]`, "[0].with"),
    (`[{"when":{"present":"a"},"then":null}]`, "[0].then"),
    (`[{"to":"n","count":"l","as":null,"where":{"present":"a"}}]`, "[0].as"),
  )
  expect (("{mappings.read_rules(rules).size} rules") catch e { e.at }) == place
}

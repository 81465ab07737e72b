# mappings

This Stet package turns one shape of JSON record into another, such as a shop's order into a warehouse's shipment. It replaces the code that an integration would need to copy each field.

You describe the two shapes with *schemas*, and write the mapping between them as a list of *rules*. The package checks those before any document arrives. It makes sure that every required field of the target is filled, that every type fits, and that every optional field of the source is handled. A mapping that passes is proved to turn every valid source into a target of the right shape.

Start with the example below. After it come the [reference](#reference) for schemas and rules, the [costs and limits](#costs-and-limits), and an account of [what's proved](#whats-proved) and [what's only tested](#whats-only-tested).

## Checking a mapping and converting a document
Add the package to your program with `stet add DIR acme/mappings`, where DIR is this folder and `acme` is any scope that you like. This program reads two schemas and the rules between them, checks the mapping, and converts one document:

```stet
import acme/mappings

fn main() {
  source =
    mappings.read_schema(`{"first": "text", "last": "text", "phone": "text?", "age": "integer"}`)
  target = mappings.read_schema(`{"name": "text", "phone": "text"}`)
  rules = mappings.read_rules(`
    [
      {"to": "name", "join": ["first", "last"], "with": " "},
      {"to": "phone", "from": "phone", "fallback": {"constant": "unknown"}}
    ]
    `)

  mapping = mappings.check(source, target, rules)
  Console.print(mapping.convert_json(`{"first": "Ada", "last": "Byron", "age": 36}`))
  Console.print("Unused: {mapping.unused_fields().join(", ")}")
}
```
```
{"name":"Ada Byron","phone":"unknown"}
Unused: age
```

Call `check` once, and then convert any number of documents with the mapping that it returns. The last line lists the fields of the source that no rule uses, which helps you to notice one that you forgot.

The `?` in `"text?"` says that the source may have no phone, but the target needs one. If you leave out the fallback, `check` fails, and says where in the target the problem is:

```
phone: phone may be absent, so it needs a guard or a fallback
```

A document that doesn't match the source's schema is refused. That includes one with a field that the schema doesn't list, even if the field is null. If your sender has more fields than you care to describe, call `convert_json_ignoring_unknown` in place of `convert_json`, and they're dropped.

These are the package's calls:

| Call | What it does | How it fails |
|-|-|-|
| `read_schema(json)`, `read_rules(json)` | They read the formats below. You can also build a `Schema` or a `List<Rule>` in code. | They fail with `Malformed`. |
| `check(source, target, rules)` | It returns a `Mapping`. | It fails with `Refused`, which lists the `problems`. |
| `mapping.convert_json(json)` | It converts JSON text to JSON text. | It fails with `Mismatch` if the source isn't valid or repeats a name, and with `json.Error` if the text can't be read. |
| `mapping.convert_json_ignoring_unknown(json)` | It does the same, but drops the fields that the source's schema doesn't list. | It fails in the same ways. |
| `mapping.convert(tree)` | It converts a `json.Tree`. | It fails with `Mismatch` if the source isn't valid. |
| `mapping.without_unknown_fields(tree)` | It drops the unknown fields from a `json.Tree`. | It can't fail. |
| `mapping.unused_fields()` | It lists what no rule reads or tests, as in `lines[].price`. | It can't fail. |

There's a larger example in demo/, which `stet run demo/main.stet` builds and runs.

## Reference

### Schemas
A schema is an object with a shape for each field. An optional value may be *absent*, which is missing or null.

| Shape | Holds | To make it optional |
|-|-|-|
| `"text"`, `"number"`, `"boolean"` | That JSON type | `"text?"` |
| `"integer"` | A number of any size with no fraction or exponent, so not 1.0 or 1e0 | `"integer?"` |
| `"decimal"` | A number with no exponent, of any length | `"decimal?"` |
| `"decimal_text"` | Text that's exactly such a JSON number, like `"19.90"` or `"-3"`, but not `"+1"`, `"007"`, `".5"` or `"1e3"` | `"decimal_text?"` |
| `"scalar"` | Any of those | `"scalar?"` |
| `{"one_of": ["open", "paid"]}` | One of these texts | Add `"optional": true` |
| `{"list": SHAPE}` | An array | The same |
| `{"record": SCHEMA}` | An object | The same |

A type fits itself and anything wider: an integer fits a decimal, a decimal fits a number, a `decimal_text` fits text, and a `one_of` fits text or a `one_of` with more options. Conditions, lookups and joins treat a decimal as a number, and a `decimal_text` as text. Nothing is converted silently, so to make text of a number, join it, and to make a decimal of a `decimal_text`, use `number`.

### Rules
A mapping is a list of rules, which build one record.

| Rule | What it does |
|-|-|
| `{"to": NAME, …}` | Writes one field, or leaves it out if the value is absent. The other members are a value from the next table. |
| `{"when": CONDITION, "then": RULES, "else": RULES}` | Applies one list of rules or the other. `else` is optional. |
| `{"copy": PATH, "except": [NAME, …]}` | Copies the fields that have the same name on both sides, from the source's record at PATH. `except` is optional. |

| Value | What it gives |
|-|-|
| `{"from": PATH}`, or just `"buyer.name"` | The source's value |
| `{"constant": JSON}` | That value. Null is absent. |
| `{"lookup": PATH, "table": {KEY: JSON, …}}` | The table's entry. The source is text, a `decimal_text`, a `one_of`, an integer or a boolean. |
| `{"join": VALUE, "with": TEXT}` | Text made from a list of scalars, none of which may be absent. `with` is optional. |
| `{"if": CONDITION, "then": VALUE, "else": VALUE}` | One value or the other. With no `else`, the other is absent. |
| `{"each": PATH, "as": NAME, "where": CONDITION, "item": VALUE}` | A list with a value for each item of the source's list. Inside, a path that starts with NAME leads into the item. `where` is optional. |
| `{"fields": RULES}` | A record |
| `{"list": [VALUE, …]}`, or just `[VALUE, …]` | A list |
| `{"number": VALUE}` | A decimal with the same spelling as a `decimal_text`. Plain text is refused. |
| `{"first": VALUE}` | A list's first item that isn't absent. There may be none, so it always needs a fallback or an optional target. |
| `{"count": PATH, "as": NAME, "where": CONDITION}` | An integer: how many items of the source's list meet the condition. NAME works as in an `each`. Without `where` it counts them all, even nulls, and needs no `as`. |
| `{"flatten": VALUE}` | The items of a list of lists, in order, one level deep. An absent inner list adds nothing. An absent item of one stays, so the target must allow it. |
| `{"sum": VALUE}` | The exact sum of a list of integers or decimals, none of which may be absent. It's a decimal, and fits an integer only if its items do. |

Any of these objects may add `"fallback": VALUE`, which is used if the value is absent. A lookup is absent if its key is absent or isn't in the table, a `number` is absent if its text is, and a `join`, `each`, `first`, `count`, `flatten` or `sum` is absent if its list is.

In rules and schemas, null for a member that may be left out is the same as leaving it out. Those are `except`, either `else`, `where`, `fallback`, `with`, `optional`, and the `as` of a `count` with no `where`. A member that isn't allowed is malformed, even if it's null.

A PATH is names joined by dots. If a name has a dot in it, write a list of names, as in `{"from": ["a.b", "c"]}`. The empty list is the whole source.

| Condition | Passes if |
|-|-|
| `{"present": PATH}` | The value isn't absent |
| `{"field": PATH, "equals": JSON}` | The value is this scalar. Numbers are compared by value, so 1 equals 1.0. |
| `{"not": CONDITION}`, `{"all": [CONDITION, …]}`, `{"any": [CONDITION, …]}` | As they say |

### Guards
A value that may be absent can only go to an optional target, unless it has a fallback or a *guard*. That's a condition around it which establishes that it's present. Where `present` or `equals` has passed for `shipping.zip`, the check knows that `shipping.zip` is there, and so are `shipping` and its required fields. It follows that through `not`, `all` and `any`, into `then`, `else` and an `each`'s `item`. A guard on a field also counts where its record is moved whole.

An `each` builds no item unless its list is there, so its `item` is checked as if `{"present": PATH}` had passed around the `each`. Inside an `each` over `order.lines`, an optional `order` is known to be there, and so is a required `order.id`. That doesn't reach the `each`'s own `fallback`, and an item's name hides these guards as it does others.

A lookup can fill a required target without a fallback if its key is present, and the table lists every option of a `one_of` or both booleans.

The check doesn't reason across conditions, so it refuses some safe mappings. It doesn't see that two separate `when`s exclude each other, and says that a field which both write may be written twice. Nor does it see that `email` with the fallback `phone` has a value, where `any` has established that one of them is present. Write either with a nested `else`:

```json
[
  {"when": {"present": "email"}, "then": [{"to": "contact", "from": "email"}], "else": [
    {"when": {"present": "phone"}, "then": [{"to": "contact", "from": "phone"}], "else": [
      {"to": "contact", "constant": "unknown"}
    ]}
  ]}
]
```

### Copying fields with the same name
A `copy` takes each field that both the source's record at PATH and the record that's being built list under exactly the same name, other than those in `except`. It may stand wherever a rule may, and PATH may be an item's name, or `[]` for the whole source. Here is a source's schema, a target's, and the rules between them:

```json
{"id": "integer", "total": "decimal_text", "note": "text?", "secret": "text"}
{"note": "text?", "total": "decimal", "id": "number"}
[{"copy": [], "except": ["total"]}, {"to": "total", "number": "total"}]
```

They turn `{"note":"hi","total":"19.90","secret":"x","id":7}` into `{"id":7,"note":"hi","total":19.90}`, and `secret` is unused.

- The fields come where the rule stands, in the order of the source's schema. An absent value is left out, and a record or a list is copied whole.
- Each field is checked as a move of it would be, and a problem is reported at that field of the target. Its type has to fit, and if it may be absent, it needs a guard or an optional target. To give a field a rule of its own, list it in `except`, or it would be written twice.
- The check also refuses a PATH that isn't a record, a name in `except` that the source's record doesn't list, and a copy with no field to take.
- A copy uses the fields that it takes, and no others.
- It has no `to`. To copy into a nested record, put it among that record's `fields`.

In code, that copy is `:copy_fields(mappings.FieldCopy([], except: ["total"]))`.

### Totals, counts and picks
Values may stand inside one another, so an `each` can make the list that's added up, picked from or flattened. This is demo/totals.stet:

```stet
import acme/mappings

fn main() {
  source = mappings.read_schema(`
    {
      "phones": {"list": {"record": {"type": "text", "number": "text?"}}},
      "lines": {"list": {"record": {"sku": "text", "amount": "decimal_text", "gift": "boolean?"}}},
      "parcels": {"list": {"record": {"codes": {"list": "text", "optional": true}}}}
    }
    `)
  target = mappings.read_schema(`
    {"mobile": "text", "lines": "integer", "gifts": "integer", "total": "decimal",
      "codes": {"list": "text"}}
    `)
  rules = mappings.read_rules(`
    [
      {"to": "mobile", "fallback": {"constant": "none"}, "first": {
        "each": "phones", "as": "p", "where": {"field": "p.type", "equals": "mobile"},
        "item": "p.number"
      }},
      {"to": "lines", "count": "lines"},
      {"to": "gifts", "count": "lines", "as": "l", "where": {"field": "l.gift", "equals": true}},
      {"to": "total", "sum": {"each": "lines", "as": "l", "item": {"number": "l.amount"}}},
      {"to": "codes", "flatten": {"each": "parcels", "as": "p", "item": "p.codes"}}
    ]
    `)
  order = `
    {
      "phones": [{"type": "home", "number": "1"}, {"type": "mobile", "number": "2"}],
      "lines": [
        {"sku": "a", "amount": "19.90"},
        {"sku": "b", "amount": "0.1", "gift": true},
        {"sku": "c", "amount": "-5"}
      ],
      "parcels": [{"codes": ["X", "Y"]}, {}, {"codes": ["Z"]}]
    }
    `

  mapping = mappings.check(source, target, rules)
  Console.print(mapping.convert_json(order))
  Console.print("Unused: {mapping.unused_fields().join(", ")}")
}
```
```
{"mobile":"2","lines":3,"gifts":1,"total":15.00,"codes":["X","Y","Z"]}
Unused: lines[].sku
```

**A sum is exact, at any size.** It has as many digits after the point as the item that has most, with no exponent, no needless leading zero and no minus on zero. An empty list gives `0`. The check refuses items of the type `number`, whose exponent could call for a billion digits.

A `count` uses its list and what its condition tests, and nothing else in the items. The other four use what their operand uses. A problem with an operand is placed inside its target, in brackets, as at `total[sum]` or `total[sum][][number]`, so it can't be taken for a field.

`flatten` also gives a join an optional part, as in `{"join": {"flatten": [["first"], {"if": {"present": "middle"}, "then": ["middle"]}, ["last"]]}, "with": " "}`.

### JSON text
If you have a document as text, give it to a call that takes text, since your own parse may change it. `json.parse` silently replaces half of a surrogate pair, such as the `\ud83d` of an emoji that was cut in two, with U+FFFD. `convert` and `without_unknown_fields` can't tell that it did, but the calls that take text refuse such a document.

`convert_json_ignoring_unknown` reads the text exactly as `convert_json` does, with the same limits and refusals, even inside a field that it drops.

## Costs and limits
Most work grows in step with the size of its input. Each of these takes about a second or less: a list of a million items, a record of 100,000 fields that are moved or copied, and a table of 100,000 keys. A sum's time grows in step with the total length of its items, so it takes well under a second to add a million items, or to add 100,000 short ones to one of 200,000 digits. The cases below cost more.

### A small document can cost a lot
- **A list of records costs its length times the width of their schema,** even if no rule reads outside an item. A million empty items against 2,000 optional fields take about 6 s.
- **A field outside an item is paid for again at every item,** if a rule inside an `each`, or a `count`'s condition, reads it. So a sender who makes both the field and the list long can make the time grow with the square of the document's size, and for a move the memory too. An `equals` has taken 23 s on a document of 400 KB, a lookup in 250 keys has taken 14 s on 800 KB, and a move has turned 40 KB into 200 MB. A `count` with no `where` is the exception, as it takes no longer for a long list than for a short one.

The package sets no limit on a conversion's work, since it has to convert every valid source. So any mapping may need a bound if you don't trust the sender. Bound each conversion with `tasks.isolated`:

```stet
import acme/mappings
import tasks

// Stops the conversion, and fails with a StopReport, after a second of work or at about 64 MB.
pub fn convert_bounded(mapping: mappings.Mapping, document: [u8]) -> Text {
  limits = tasks.Limits { cpu: :total(1s), memory: 64 << 20 }
  tasks.isolated(limits, f: () => mapping.convert_json(document))
}

fn main() {
  source = mappings.read_schema(`{"version": "number", "lines": {"list": "integer"}}`)
  target = mappings.read_schema(`{"items": {"list": "integer"}}`)
  rules = mappings.read_rules(`
    [{"to": "items", "each": "lines", "as": "l", "where": {"field": "version", "equals": 2}, "item": "l"}]
    `)
  mapping = mappings.check(source, target, rules)

  costly = `{"version":` + "7".repeat(200_000) + `,"lines":[1` + ",1".repeat(99_999) + "]}"
  for document in [costly, `{"version":2,"lines":[1,2]}`] {
    answer = convert_bounded(mapping, document) catch tasks.StopReport(_) { "Stopped" }
    Console.print(answer)
  }
}
```
```
Stopped
{"items":[1,2]}
```

A stop ends only that conversion, and the runtime logs it to standard error. A document that's refused fails as usual, and the other calls that convert can be bounded in the same way. Choose limits that leave room for your largest honest document. The one on memory is loose, so a conversion may briefly use two or three times as much, and a JavaScript build enforces neither.

### Some large mappings are slow to check
- Many copies out of one wide record are slow. It takes about 12 s to check 10,000 copies out of 100,000 fields.
- A chain of 300 `when`s that each copy 1,000 fields takes 4 s, and that grows with the square of the chain.
- One `all` that guards 30,000 fields takes 2 s, and that grows with the square of their number.
- A mapping that's nested 9,990 deep takes a few seconds. The check's memory grows with the square of the depth, and `first`s and `flatten`s that are nested so deeply take 1.2 GB.

Once it's checked, a mapping keeps the names of the fields that its copies take, once for each different list of them.

### Depth
A deep document can't stop a call that takes text. `convert_json` and `convert_json_ignoring_unknown` answer alike in a native build and in JavaScript, however deeply a sender nests a document. One of over 100 levels may take about twice as long to read. Any JSON text of over 10,000 levels or 1 GiB is refused.

The depth of your own schemas and rules may still exhaust the stack, which is far smaller in JavaScript. So may your own call of `tree()` on a deep document, before `convert` is given it.

## What's proved
These hold for all schemas, rules and documents, unless the stack or the memory runs out. The proofs start once JSON text has been read, and they don't say how long a call takes.
- **A mapping that passes the check turns every valid source into a target of the right shape.** The result has every required field, no unknown one and the right type in each, at every depth.
- **A required target is never missing or null,** even if an optional source is absent. The converter makes up no default to fill it.
- **No target field is written twice.**
- **Each field gets the value that its rule says,** down to the bytes of a text and the spelling of a number. The result has just the fields that your rules write, in their order, at every depth.
- **A copy takes just the fields that both schemas list and `except` doesn't.** Each value arrives as it was, and an absent one is left out.
- **A sum is never rounded, and is spelled the same whatever the order of its items.** It has as many digits after the point as the item that has most.
- **A field that's listed as unused can't change a result.** Two valid sources that differ only in that field are converted alike. The field still has to match its schema, or the source is refused.
- `unused_fields` finds every field that no rule reads or tests, including those that a copy leaves behind, and no other. If a whole record or list is unused, it's listed in place of what it holds.
- `without_unknown_fields` drops each field that the schema doesn't list, at every depth, and keeps every other field and value.
- `convert` refuses every source that doesn't match its schema.
- `check` accepts every mapping that follows the typing rules, and no other. Those rules refuse some safe mappings, as "Guards" explains.
- `check`, `convert`, `unused_fields` and `without_unknown_fields` always end, and never panic.

The exact definitions are in src/specs/. There, validity.stet defines "valid" and "the right shape", typing.stet has the typing rules, meaning.stet says what each rule gives, exact_total.stet defines a sum, and uses.stet defines a use. A copy's fields are defined by copy_choice.stet, and by `between` in src/syntax.stet.

## What's only tested
The proofs stop at these points, and tests take over.
- **Reading and writing JSON text is only tested.** The proofs are about schemas, rules and `json.Tree`s, so they don't cover `read_schema` or `read_rules`. `convert_json` and `convert_json_ignoring_unknown` call the proved `convert`, but what they do before and after it is only tested, as is that they answer alike if there's no unknown field.
- **Recognizing and comparing numbers is only tested.** The proofs trust the code that says whether a value is an `integer`, a `decimal` or a `decimal_text`, whether two numbers are the same for `equals`, and whether a number that an integer is compared with is whole.
- **Messages are only tested.** The tests check what each problem or mismatch says, that no message has a raw control character from a name or a value, and that no two places are spelled alike. They also check where a repeated name or half of a surrogate pair is reported.
- **The spelling and the order of some results are only tested.** The tests check how an unused field is spelled, as in `lines[].price` or `prices["1.5"]`, and that the list is in the schema's order with no repeats. They also check the order of the fields that `without_unknown_fields` keeps.
- **It's only tested that a document's depth never stops a call that takes text.** tests/deep.tests nests values to the parser's limit, and test/in_node.sh runs it as JavaScript too.
- **No cost is proved.** test/large.stet runs long lists, wide records, large tables, long sums and deep mappings, and prints their times. Other tests check that a `count` with no `where` doesn't go through its list, and that the bound above stops a costly `equals`, lookup or move. The times of the slow cases were measured by hand.

Besides examples, the tests compare thousands of random mappings with plain models of conversion and of `unused_fields`, and pass them through JSON text. Random copies have to have the same problems as moves of their fields. Their names may be empty or have dots, brackets, spaces or escapes, and their texts and numbers are ones that trimming or rounding would change. Random sums are compared with big integers.

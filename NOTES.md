# Notes

## Open questions about the spec
There are none.

## Rules that must always hold
1. A mapping that passes the check converts every valid source, and the result has the target's shape.
2. A required target never depends on an optional source without a guard or a fallback.
3. No target field is written twice.
4. A source that doesn't match its schema is refused, and never half converted.
5. Each target field gets the value that its rule gives, and a value that's moved or copied arrives as it was. No number is rounded, and no text is trimmed or has its case or accents changed, even when it's joined, looked up or compared. A call that takes JSON text refuses a value that it can't read unchanged.
6. A field that's listed as unused has no effect on any result. Every unused field is listed, by itself or as part of what holds it, even one that a copy leaves behind.
7. Dropping unknown fields drops only those that the source's schema doesn't list. So on a document that has none, `convert_json_ignoring_unknown` answers just as `convert_json` does.
8. No message has a raw control character from a name or a value, and no two places are spelled alike.
9. A sum is never rounded, and is spelled the same whatever the order of its items.
10. How deeply a sender nests a document never stops a call that converts from text, natively or in JavaScript.

## Other rules
These are the ones that neither SPEC.md nor README.md gives.

### Checking
- Fitting goes by type alone. A `number` never fits an integer, even if its text has no point. A `one_of` doesn't fit a `decimal_text`, even if each option spells a decimal, and nor does joined text.
- A record that's moved whole needs a place in the target for each of its fields. Guards don't count inside its lists, whose items only an `each` can guard.
- Two rules may write the same field only in opposite branches of one `when`.
- Both branches of a condition are checked, and count as using their fields, even if one can never be taken.
- The check refuses a table's key that the source's type can never have, or an `equals` value that nothing of that type equals, since it's probably misspelled. So a decimal may be compared with any number, and an integer with any whole one, such as 1.0 or 1e3, but an integer's key is spelled as an integer.

### Names
- `to` is one field's name, dots and all, and so is a name in `except`. That one may be repeated, and needn't be in the target's schema.
- An item's name hides a field of the source or an outer item with the same name, along with the guards on it. A copy of `[]` still takes the source's own field.

### Converting
- A mapping can't tell null from missing, and a rule can't write a null field. An absent item of a list is written as null, and a null inside a constant, or inside a record that's moved whole, stays as it is.
- `first` takes an empty text, list or record, 0 and false as present.
- A join spells a number as the source did. A lookup takes the integer -0 as 0.
- A moved text keeps its characters, but not how they were escaped, so `"\u00e9"` is written as `"é"`. A converted document has only the escapes that JSON needs.

### Places
- In every place that the package spells, a name that's empty or has a dot, a square bracket or a control character is written as a JSON string in brackets, as in `prices["1.5"]`.
- A message calls the whole "the text", "the value", "the target" or "the source". A top-level field whose name is those words is quoted there, as in `["the value"] is required`.
- A problem with a `count`'s list is at `name[count]`, but one with its condition is at `name`, as one with an `each`'s is.
- A problem with a copy's path or its `except`, or that it has no field to take, is reported at the record that's being built. A misfit inside a copied list or record is placed inside the field, as at `geo[]`.
- Among the unused fields, `lines[]` means that only the number of items is used.

### Messages
- The control characters are U+0000 to U+001F, U+007F to U+009F, U+2028 and U+2029. Each is escaped in a place, and in a key, an option or a value that a message quotes.
- A problem or a mismatch names the first ten options of a `one_of`, and counts the rest.
- A refused mapping may have more problems than are listed, since a value isn't looked into if its target is unknown or of another kind. A refused source is reported by its first mismatch.

### JSON text
- A schema or a list of rules is refused for a repeated name, or for half of a surrogate pair anywhere in it, as a document is.
- A repeated name is reported at its place. If there are several, it's the one whose second use comes first in the text. In a document, the `Mismatch` has the fault `repeated`.
- Half of a surrogate pair is reported by the byte of the first such escape's backslash. As for a syntax error, that's counted from 0, after any byte-order mark. A syntax error is reported before it, and a repeated name after it.

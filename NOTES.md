# Notes

## Open questions about the spec
There are none.

## Rules that must always hold
1. A mapping that passes the check converts every valid source, and the result has the target's shape.
2. A required target never depends on an optional source without a guard or a fallback.
3. No target field is written twice.
4. A source that doesn't match its schema is refused, and never half converted.
5. A value that's moved or copied arrives as it was. No number is rounded.
6. A field that's listed as unused has no effect on any result, and every unused field is listed, by itself or as part of what holds it.
7. Each target field gets the value that its rule gives. No text is trimmed, or has its case or accents changed, when it's joined, looked up or compared.
8. `without_unknown_fields` drops only the fields that the source's schema doesn't list.
9. A call that takes JSON text never changes a moved value silently.
10. On a document with no unknown fields, `convert_json_ignoring_unknown` answers just as `convert_json` does.
11. No message has a raw control character from a name or a value, and no two places are spelled alike.
12. A sum is never rounded, and is spelled the same whatever the order of its items.
13. A field that a copy leaves behind, and that no other rule uses, is listed as unused.
14. How deeply a sender nests a document never stops a call that converts from text, natively or in JavaScript.

## Other rules
- A field that the source's schema doesn't list is refused, even if it's null, unless the caller drops it.
- Null and missing are both absent. So a mapping can't tell them apart, and a rule can't write a null field. A null inside a record that's moved whole, or inside a constant, stays as it is.
- A field that's only tested counts as used.
- A conversion has no limit on its work, since it has to convert every valid source.
- The check doesn't reason across conditions.
- An integer may have any size, but no fraction or exponent, so 1.0 is a decimal, and 1e0 is only a number.
- `equals` compares numbers and decimals by value, so 1 equals 1.0. It compares a `decimal_text` as text, and so does a lookup, so "1" isn't "1.0" and "-0" isn't "0".
- A `one_of` doesn't fit a `decimal_text`, even if each option spells a decimal, and nor does joined text.
- A `number` never fits an integer, even if its text has no point.
- A sum of one item is spelled as any sum is, so -0.0 gives 0.0.
- `first` takes an empty text, list or record, 0 and false as present.
- A join spells a number as the source did. A lookup takes the integer -0 as 0.
- A target's fields come in the order of the rules. An absent item of a list is written as null.
- `to` is one field's name, dots and all. A nested record is built with `fields`.
- Two rules may write the same field only in opposite branches of one `when`. Two separate `when`s can't, even if their conditions exclude each other.
- Both branches of a condition are checked, and count as using their fields, even if one can never be taken.
- A record that's moved whole needs a place in the target for each of its fields. Guards on its fields count, except inside a list, whose items only an `each` can guard.
- Each field that a copy takes is checked as a move of it would be. So if the copy's record may be absent, it needs a guard or optional targets, and a misfit inside a list or a record is placed inside the field, as at `geo[]`.
- A copy doesn't give way to another rule. A field that both write is written twice, unless it's in `except`.
- A name in `except` may be repeated, and needn't be in the target's schema. It's one field's name, dots and all.
- A copy of `[]` takes the source's own fields, even one whose name an item hides.
- A problem with a copy's path or its `except`, or that it has no field to take, is reported at the record that's being built.
- The check refuses a table's key that the source's type can never have, or an `equals` value that nothing of that type equals, since it's probably misspelled. So a decimal may be compared with any number, and an integer with any whole one, such as 1.0 or 1e3, but an integer's key is spelled as an integer.
- An item's name hides a field of the source or an outer item with the same name, along with the guards on it.
- If a whole record or list is unused, it's listed in place of what it holds. `lines[]` means that only the number of items is used.
- In every place that the package spells, a name that's empty or has a dot, a square bracket or a control character is written as a JSON string in brackets, as in `prices["1.5"]`.
- A message calls the whole "the text", "the value", "the target" or "the source". A top-level field whose name is those words is quoted there, as in `["the value"] is required`.
- The control characters are U+0000 to U+001F, U+007F to U+009F, U+2028 and U+2029. Each is escaped in a place, and in a key, an option or a value that a message quotes. A converted document has only the escapes that JSON needs.
- A problem with the list that's joined to make `name` is reported at `name[join]`, and one with another operand at `name[number]`, `name[first]`, `name[count]`, `name[flatten]` or `name[sum]`. A problem with a `count`'s condition is at `name`, as one with an `each`'s is.
- A problem or a mismatch names the first ten options of a `one_of`, and counts the rest.
- A refused mapping may have more problems than are listed, since a value isn't looked into if its target is unknown or of another kind.
- A refused source is reported by its first mismatch.
- A moved text keeps its characters, but not how they were escaped, so `"\u00e9"` is written as `"é"`.
- JSON text is refused if an object repeats a name, if it has half of a surrogate pair anywhere, or if it's over the parser's limits of 10,000 levels and 1 GiB.
- A repeated name is reported at its place. If there are several, it's the one whose second use comes first in the text. In a document it's a `Mismatch`, with the fault `repeated`.
- Half of a surrogate pair is reported by the byte of the first such escape's backslash. As for a syntax error, that's counted from 0, after any byte-order mark. A syntax error is reported before it, and a repeated name after it.

# Reviews

## 2027-01-07, of ddaa14d
**No bug was found.** Some inputs are slow, and those are listed below for the owner to decide.

### What was tried
All of it ran through built callers, which aren't committed.
- 30,000 random mappings with four documents each, made together with their answers by a separate model in Python. They had copies among every other kind of value, item names that hide fields, odd names, nulls, and numbers such as `-0` and `0e99999999999999999`. Both calls that take text, and `unused_fields`, always gave the model's answer.
- 90,000 of those with a few bytes damaged, in a schema, the rules or the document. None caused a panic, or a message with a raw control character.
- By hand: malformed copies and schemas, text that's nearly a decimal, bad UTF-8, byte-order marks, and a repeated name, half of a surrogate pair and a syntax error in one text.
- 100,000 copied fields in shuffled order, split between two copies, or all of the wrong type, each in about a second. Schemas, rules and documents nested close to the parser's limit, both in `main` and in a task.
- As an installed package: a copy built in code and checked against two targets, and one mapping shared by eight tasks for 20,000 documents.

### For the owner to decide
Each of these is slow only at a size that few users would reach, or is a gap that README.md already names. The times are from a busy machine.

README.md doesn't name these two:
1. **A list of sparse records costs its length times the width of their schema.** Take the source `{"l":{"list":{"record":{"a0":"text?",…}}}}`, the rule `{"to":"n","count":"l"}` and the document `{"l":[{},{},…]}`. With 2,000 optional fields, a million items (3 MB) took 13 s to convert. With 100,000 fields, 100,000 items (300 KB) took 85 s, and with 100 fields they took 0.1 s. No rule here reads outside an item, which is the only case that "A small document can cost a lot" warns of, so a user could wrongly think that an untrusted sender needs no bound.
2. **Many copies out of one wide record are slow to check.** Take a flat source of 100,000 texts, and a target that groups them into 10,000 records of ten, each built by `{"to":"r0","fields":[{"copy":[]}]}`. `check` took 46 s, and 0.08 s for the same mapping written as moves. With 1,000 records of a hundred it took 5 s, and with 10,000 fields in 1,000 records, 0.3 s.

README.md names these, and they were seen again:

3. **A field outside an item is paid for at every item.** The README's own `equals` took 46 s on 400 KB with no bound. A `{"copy":[]}` inside an `each` does as a move does, and turned 40 KB into 200 MB.
4. **A long chain of `when`s with copies is slow to check.** With 1,000 fields in each copy, a chain of 300 took 7 s, and one of 1,000 (67 KB of rules) took 87 s. `first`s and `flatten`s nested 9,990 deep took 1.2 GB.
5. **A caller's own parse can change a text.** Through `json.parse` and `convert`, a copied `"Ann \ud83d"` arrives as "Ann " and U+FFFD, with no warning. The calls that take text refuse it.

# Reviews

## 2027-01-07, of ddaa14d
**No bug was found.** Some inputs are slow, and those are listed below for the owner to decide.

### What was tried
All of it ran through built callers, which aren't committed.
- 30,000 random mappings with four documents each, made together with their answers by a separate model in Python. They had copies among every other kind of value, item names that hide fields, odd names, nulls, and numbers such as `-0` and `0e99999999999999999`. Both calls that take text, and `unused_fields`, always gave the model's answer.
- 90,000 of those with a few bytes damaged, in a schema, the rules or the document. None caused a panic, or a message with a raw control character.
- By hand: malformed copies and schemas, text that's nearly a decimal, bad UTF-8, byte-order marks, and a repeated name, half of a surrogate pair and a syntax error in one text.
- 100,000 copied fields in shuffled order, split between two copies, or all of the wrong type, each in about a second. Schemas, rules and documents nested close to the parser's limit, both in `main` and in a task.
- As an installed package: a copy built in code and checked against two targets, and one mapping shared by eight tasks for 20,000 documents.

### For the owner to decide
Each of these is slow only at a size that few users would reach, or is a gap that README.md already names. The times are from a busy machine.

README.md doesn't name these two:
1. **A list of sparse records costs its length times the width of their schema.** Take the source `{"l":{"list":{"record":{"a0":"text?",…}}}}`, the rule `{"to":"n","count":"l"}` and the document `{"l":[{},{},…]}`. With 2,000 optional fields, a million items (3 MB) took 13 s to convert. With 100,000 fields, 100,000 items (300 KB) took 85 s, and with 100 fields they took 0.1 s. No rule here reads outside an item, which is the only case that "A small document can cost a lot" warns of, so a user could wrongly think that an untrusted sender needs no bound.
2. **Many copies out of one wide record are slow to check.** Take a flat source of 100,000 texts, and a target that groups them into 10,000 records of ten, each built by `{"to":"r0","fields":[{"copy":[]}]}`. `check` took 46 s, and 0.08 s for the same mapping written as moves. With 1,000 records of a hundred it took 5 s, and with 10,000 fields in 1,000 records, 0.3 s.

README.md names these, and they were seen again:

3. **A field outside an item is paid for at every item.** The README's own `equals` took 46 s on 400 KB with no bound. A `{"copy":[]}` inside an `each` does as a move does, and turned 40 KB into 200 MB.
4. **A long chain of `when`s with copies is slow to check.** With 1,000 fields in each copy, a chain of 300 took 7 s, and one of 1,000 (67 KB of rules) took 87 s. `first`s and `flatten`s nested 9,990 deep took 1.2 GB.
5. **A caller's own parse can change a text.** Through `json.parse` and `convert`, a copied `"Ann \ud83d"` arrives as "Ann " and U+FFFD, with no warning. The calls that take text refuse it.

## 2027-01-07, a second review, of e66f5a5
**One small bug was found, in where a problem is reported.** No document was converted wrongly. This review looked where the one above didn't, and its five gaps still stand.

### The bug
**A `first`'s operand and a target's field named `first` are spelled as the same place.**
- Input: the source `{"owner":{"record":{"first":"text"}}}`, the target `{"name":{"record":{"first":"text"}}}`, and the rules `[{"to":"name","first":"owner","fallback":{"fields":[{"to":"first","from":"owner"}]}}]`.
- The right answer: two problems at two places that can be told apart. One is about the list that `name` is picked from, and the other about the field `first` of `name`. NOTES.md's rule 11 and README.md both say that no two places are spelled alike.
- What it did: it gave both the place `name.first`, so they contradict each other.
  ```
  name.first: must be a list, but owner is a record
  name.first: must be text, but owner is a record
  ```
  With `ownr` for `owner` in both rules, it gives the very same line twice. Without the fallback, the user is still told that `name.first` must be a list, though their schema says that it's text. The mapping is rightly refused each time. NOTES.md also gives `name.first` as the operand's place, so two of its rules disagree for such a target.

### What was tried
All of it ran through built callers of the installed package, which aren't committed.
- What `check` refuses: 60,000 random mappings, of which 41,915 are wrong, against a separate model in Python. They had guards under `not`, `all` and `any`, hidden names, copies and whole records, but no lookups or constants. The verdicts always agreed.
- 160,000 `equals` on numbers, against exact arithmetic, with padded exponents near 10^15, 2^63 and 10^30.
- 6,000 records of up to 300 names, escaped at random, half with a repeat. 20,000 texts with backslashes and halves of surrogate pairs at varied offsets.
- By hand: null, missing and escaped members of rules and schemas. Hostile documents of up to 18 MB, with look-alike names, a million repeats, or a repeat 9,990 deep, each in under a second.
- Trees that were built in code and then had members removed, sorted and added. A JavaScript build, with wide records, long sums, odd names and deep input.

### For the owner to decide
6. **In a JavaScript build, a 20 KB document can stop the call.** With the source `{"a":"text?"}`, the document `{"a":"k","x":[[…]]}` nested 9,990 deep is within the parser's limit, but both calls that take text throw `Aborted`, for lack of stack. At 5,000 deep they answer, as a native build does at 9,990, and later calls still work. README.md excepts the stack from its proofs, but doesn't say that a sender can exhaust it through a field that would be dropped.
7. **Writing "of N" on each item costs the square of the list.** `{"to":"o","each":"l","as":"x","item":{"count":"l"}}` took 0.2 s for 10,000 items, and over 20 s for 100,000 (200 KB), though the count has no `where`. It's a case of gap 3, but one that an honest sender reaches. README.md's bound does stop it.
8. **Two safe mappings are refused, and "Guards" names neither.** An `each` over `order.lines` doesn't establish that an optional `order` is present, so a required item `order.id` needs `"where":{"present":"order"}`. And `"equals":1.0` on an integer is refused with "it's never 1.0", though NOTES.md says that 1 equals 1.0. So is `1e3` on a decimal.

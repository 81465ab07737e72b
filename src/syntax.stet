// A mapping, as data. Nothing here has been checked.
import json { Tree }
import ./shapes { Schema }

// The names that lead to a value in the source, or in an item that a PerItem has named. An empty
// path is the whole source.
pub type FieldPath = List<Text>

// Writes to the record that's being built.
pub type Rule =
  | set(field: Text, value: Expression)
  | when(condition: Condition, then: List<Rule>, otherwise: List<Rule>)
  | copy_fields(FieldCopy)

// Takes each field that both the source's `record` and the record that's being built list under the
// same name, other than those in `except`.
pub type FieldCopy {
  pub record: FieldPath,
  pub except: List<Text>,
  // The fields that it takes, in the source's order. There are none until it's resolved.
  internal readonly fields: Frozen<List<Text>> = Frozen.of([]),
}
  claim every j in 0..@fields.size {
    every i in 0..j { @fields[i] != @fields[j] }
  }

pub FieldCopy is Equal

pub fn FieldCopy.new(take record: FieldPath, take except: List<Text> = []) -> FieldCopy {
  FieldCopy { record, except }
}

// The lists of fields that a mapping's copies take. Each is kept once, since a large record may be
// copied in thousands of places.
internal type FieldLists = Set<Frozen<List<Text>>>

// Chooses the fields, given the schemas of the two records.
internal fn FieldCopy.resolve(
  self,
  source: Schema,
  target: Schema,
  edit lists: FieldLists,
) -> FieldCopy {
  claim identical(result, @between(source, target))

  skipped = Set.of(@except)
  fields = Frozen.of(source.keys().filter(name => target.has(name) and not skipped.has(name)))
  if lists.position(fields) is some(index) {
    return FieldCopy { ..self, fields: lists.key_at(index) }
  }

  lists.add(fields)
  FieldCopy { ..self, fields }
}

// This copy, once it takes each field that both schemas list and `except` doesn't, in the source's
// order.
internal spec fn FieldCopy.between(self, source: Schema, target: Schema) -> FieldCopy {
  names = source.keys().filter(name => target.has(name) and not @except.has(name))
  FieldCopy { ..self, fields: Frozen.of(names) }
}

// Gives a value, or is absent.
pub type Expression =
  | move(FieldPath)
  | constant(Tree)                    // Null is absent.
  | fallback(Expression, Expression)  // The first, or the second if the first is absent.
  | list(List<Expression>)
  | record(List<Rule>)
  | choice(condition: Condition, then: Expression, otherwise: Expression)
  | lookup(key: FieldPath, table: Table)  // Absent if the key is absent or isn't in the table.
  | join(parts: Expression, separator: Text)  // Makes text of a list of scalars.
  | each(PerItem)  // Absent if the list is.
  | number(text: Expression)  // Makes a decimal of decimal text, with the same spelling.
  | count(Count)  // Absent if the list is.
  | first(list: Expression)  // The first item that isn't absent, if there is one.
  | flatten(lists: Expression)  // The items of each inner list that isn't absent.
  | sum(list: Expression)  // Adds integers or decimals exactly.

// The condition of an `each` or a `count` that has no `where`. Every item meets it.
pub const no_where: Condition = :all_of([])

// `==` would say the same, but it isn't proved never to run out of stack.
pub fn is_no_where(condition: Condition) -> Bool { condition is :all_of([]) }

// Makes a list with one `item` for each item of the source's `list` that meets `condition`. In both
// of those, a path that starts with `name` leads into the source's item.
pub data PerItem { list: FieldPath, name: Text, condition: Condition = no_where, item: Expression }

// Counts the items of the source's `list` that meet `condition`, in which a path that starts with
// `name` leads into the item. Without a condition, it needs no name.
pub data Count { list: FieldPath, name: Text = "", condition: Condition = no_where }

// A key that's an integer or a boolean is spelled as it is in JSON.
pub type Table = Map<Text, Tree>

pub type Condition =
  | present(FieldPath)
  | equals(FieldPath, Tree)  // False if the value is absent.
  | negated(Condition)
  | all_of(List<Condition>)
  | any_of(List<Condition>)

// Splits a path such as "buyer.name" at its dots.
pub fn path(dotted: Str) -> FieldPath { dotted.split('.').map(name => copy name) }

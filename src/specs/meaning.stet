// What a mapping means, for proofs. The converter is proved to give just these values.
import json { Tree }
import ../inputs { Input }
import ../numbers
import ../syntax { Condition, Count, Expression, PerItem, Rule, Table }
import ./exact_total
import ./validity { field_of }

// All that a Tree holds, in a form that a spec can build.
pub spec type Value =
  | null
  | bool(Bool)
  | number(spelling: List<u8>)
  | text(List<u8>)
  | list(List<Value>)
  | record(List<Member>)

pub spec data Member { name: Text, value: Value }

pub spec fn value_of(tree: Tree) -> Value {
  match tree {
    :null => :null
    :bool(truth) => :bool(truth)
    :number(number) => :number(number.source.bytes)
    :text(text) => :text(text.bytes)
    :list(items) => :list(items.map(item => value_of(item)))
    :object(fields) => :record(paired(fields.names, fields.values.map(value => value_of(value))))
  }
}

spec fn paired(names: [Text], values: [Value]) -> [Member] {
  name = names.last() else return []
  value = values.last() else return []
  paired(names[..names.size - 1], values[..values.size - 1]) + [Member { name, value }]
}

// The fields that these rules write, in order.
pub spec fn written(rules: [Rule], input: Input) -> [Member] {
  rules.flat_map(rule => written_by(rule, input))
}

pub spec fn written_by(rule: Rule, input: Input) -> [Member] {
  match rule {
    :set(name, expression) => {
      value = given(expression, input)
      if value is :null { [] } else { [Member { name, value }] }
    }
    :when(condition, then, otherwise) => if passes(condition, input) {
      written(then, input)
    } else {
      written(otherwise, input)
    }
    :copy_fields(copying) => copied(copying.fields, input.value_at(copying.record))
  }
}

// The fields with these names that the record has, in the order of the names.
pub spec fn copied(names: [Text], record: Tree) -> [Member] {
  names.flat_map(name => {
    value = value_of(field_of(record, name))
    if value is :null { [] } else { [Member { name, value }] }
  })
}

// The value that an expression gives, or null if it's absent.
pub spec fn given(expression: Expression, input: Input) -> Value {
  match expression {
    :move(path) => value_of(input.value_at(path))
    :constant(value) => value_of(value)
    :fallback(first, second) => if given(first, input) is :null {
      given(second, input)
    } else {
      given(first, input)
    }
    :list(items) => :list(items.map(item => given(item, input)))
    :record(rules) => :record(written(rules, input))
    :choice(condition, then, otherwise) => if passes(condition, input) {
      given(then, input)
    } else {
      given(otherwise, input)
    }
    :lookup(path, table) => value_of(entry(table, input.value_at(path)) else :null)
    :join(parts, separator) => match given(parts, input) {
      :list(values) => :text(values.map(value => spelled(value)).join(separator.bytes))
      else => :null
    }
    :each(each) => match input.value_at(each.list) {
      :list(items) => :list(given_for_items(each, items, input))
      else => :null
    }
    :number(text) => number_of(given(text, input))
    :count(count) => match input.value_at(count.list) {
      :list(items) => :number(signed_decimal(counted(count, items, input)))
      else => :null
    }
    :first(list) => first_of(given(list, input))
    :flatten(lists) => flattening_of(given(lists, input))
    :sum(list) => sum_of(given(list, input))
  }
}

// One value for each item that meets the condition, in order.
pub spec fn given_for_items(each: PerItem, items: [Tree], input: Input) -> [Value] {
  last = items.last() else return []
  inside = Input.item(each.name, last, input)
  earlier = given_for_items(each, items[..items.size - 1], input)
  if passes(each.condition, inside) { earlier + [given(each.item, inside)] } else { earlier }
}

pub spec fn counted(count: Count, items: [Tree], input: Input) -> Int {
  items.count(item => passes(count.condition, :item(count.name, item, input)))
}

pub spec fn number_of(text: Value) -> Value {
  if text is :text(spelling) { :number(spelling) } else { :null }
}

pub spec fn first_of(list: Value) -> Value {
  items_in(list).first_where(item => item is not :null) else :null
}

pub spec fn flattening_of(lists: Value) -> Value {
  :list(inner_lists) = lists else return :null
  :list(inner_lists.flat_map(inner => items_in(inner)))
}

pub spec fn sum_of(list: Value) -> Value {
  :list(items) = list else return :null
  :number(exact_total.total(items.map(item => spelled(item))))
}

pub spec fn items_in(list: Value) -> [Value] {
  if list is :list(items) { items } else { [] }
}

pub spec fn entry(table: Table, key: Tree) -> Tree? {
  match key {
    :text(text) => table.get(text)
    :number(number) => if number.source == "-0" { table.get("0") } else { table.get(number.source) }
    :bool(truth) => if truth { table.get("true") } else { table.get("false") }
    :null | :list(_) | :object(_) => none
  }
}

// The check lets only a scalar be spelled.
pub spec fn spelled(scalar: Value) -> [u8] {
  match scalar {
    :text(bytes) | :number(bytes) => bytes
    :bool(truth) => if truth { "true" } else { "false" }
    :null | :list(_) | :record(_) => ""
  }
}

pub spec fn passes(condition: Condition, input: Input) -> Bool {
  match condition {
    :present(path) => input.value_at(path) is not :null
    :equals(path, value) => match input.value_at(path) {
      :text(_) | :bool(_) => value == input.value_at(path)
      :number(found) => value is :number(wanted) and numbers.are_equal(found, wanted)
      :null | :list(_) | :object(_) => false
    }
    :negated(inner) => not passes(inner, input)
    :all_of(parts) => every part in parts { passes(part, input) }
    :any_of(parts) => any part in parts { passes(part, input) }
  }
}

// Whether a rule's field holds the source's very value, if the rule is a plain move, and the same
// for each field of a copy. This uses none of the definitions above, so it doesn't share their
// mistakes.
pub spec fn arrives_intact(rule: Rule, input: Input, record: Tree) -> Bool {
  match rule {
    :set(name, :move(path)) => field_of(record, name) == input.value_at(path)
    :copy_fields(copying) => every name in copying.fields {
      field_of(record, name) == field_of(input.value_at(copying.record), name)
    }
    else => true
  }
}

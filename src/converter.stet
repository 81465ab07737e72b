// Runs rules that have passed the check, on a source that matches its schema. Null stands for an
// absent value.
//
// No result is tested here. The ProofOnly parameters say what the check knew at the same point in
// the mapping, so that each result can be proved to have the shape that was wanted. Each is also
// proved to be the value that specs/meaning.stet defines.
import json { Tree }
import ./inputs { Input }
import ./lemmas/soundness { agrees, item_shape, record_schema }
import ./numbers
import ./scopes { Scope }
import ./shapes { Schema, Shape }
import ./specs/meaning { value_of }
import ./specs/typing
import ./specs/validity { conforms, has, is_record_of }
import ./sums
import ./syntax { Condition, Count, Expression, FieldCopy, PerItem, Rule, Table }

pub fn build_record(
  rules: [Rule],
  input: Input,
  schema: ProofOnly<Schema>,
  scope: ProofOnly<Scope>,
) -> Tree {
  proved require agrees(input, scope), typing.builds(rules, schema, scope)
  claim is_record_of(result, schema)
  claim value_of(result) == :record(meaning.written(rules, input))
  claim every rule in rules { meaning.arrives_intact(rule, input, result) }

  var record = json.from_members([])
  apply_rules(edit record, rules, input, schema, scope)
  record
}

fn apply_rules(
  edit record: Tree,
  rules: [Rule],
  input: Input,
  schema: ProofOnly<Schema>,
  scope: ProofOnly<Scope>,
) {
  proved require agrees(input, scope), typing.are_sound(rules, schema, scope)
  proved require is_part_of(record, schema)
  proved require every name: Text {
    if any rule in rules { typing.may_write(rule, name) } { not has(record, name) }
  }

  claim is_part_of(record, schema)
  claim every name: Text {
    if record.member_named(name) != (old record).member_named(name) {
      has(record, name) and any rule in rules { typing.may_write(rule, name) }
    }
  }

  claim every name, shape in schema {
    if not shape.is_optional and typing.must_write(rules, name) { has(record, name) }
  }

  claim members(record) == members(old record) + meaning.written(rules, input)
  claim every rule in rules { meaning.arrives_intact(rule, input, record) }

  for index, rule in rules {
    // The earlier rules have added just what they mean, and it stays as they left it.
    invariant members(record) == members(old record) + meaning.written(rules[..index], input)
    invariant every i in 0..index { meaning.arrives_intact(rules[i], input, record) }

    // Only the earlier rules' fields have been added, so this rule's are still free.
    invariant every name: Text {
      if record.member_named(name) != (old record).member_named(name) {
        has(record, name) and any i in 0..index { typing.may_write(rules[i], name) }
      }
    }

    apply_rule(edit record, rule, input, schema, scope)
  }
}

fn apply_rule(
  edit record: Tree,
  rule: Rule,
  input: Input,
  schema: ProofOnly<Schema>,
  scope: ProofOnly<Scope>,
) {
  proved require agrees(input, scope), typing.is_sound(rule, schema, scope)
  proved require is_part_of(record, schema)
  proved require every name: Text {
    if typing.may_write(rule, name) { not has(record, name) }
  }

  claim is_part_of(record, schema)
  claim every name: Text {
    if record.member_named(name) != (old record).member_named(name) {
      has(record, name) and typing.may_write(rule, name)
    }
  }

  claim every name, shape in schema {
    if not shape.is_optional and typing.always_writes(rule, name) { has(record, name) }
  }

  claim members(record) == members(old record) + meaning.written_by(rule, input)
  claim meaning.arrives_intact(rule, input, record)

  match rule {
    :set(name, expression) => {
      value = evaluate(expression, input, proof_only(schema[name]), scope)
      if value is not :null { write(edit record, name, value) }
    }
    :when(condition, then, otherwise) => if holds(condition, input) {
      apply_rules(edit record, then, input, schema, proof_only(:branch(condition, true, scope)))
    } else {
      apply_rules(
        edit record,
        otherwise,
        input,
        schema,
        proof_only(:branch(condition, false, scope)),
      )
    }
    :copy_fields(copying) => copy_fields(edit record, copying, input, schema, scope)
  }
}

fn copy_fields(
  edit record: Tree,
  copying: FieldCopy,
  input: Input,
  schema: ProofOnly<Schema>,
  scope: ProofOnly<Scope>,
) {
  proved require agrees(input, scope), typing.can_copy(copying, schema, scope)
  proved require is_part_of(record, schema), every name in copying.fields { not has(record, name) }
  claim is_part_of(record, schema)
  claim every name: Text {
    if record.member_named(name) != (old record).member_named(name) {
      has(record, name) and copying.fields.has(name)
    }
  }

  claim every name, shape in schema {
    if not shape.is_optional and copying.fields.has(name) { has(record, name) }
  }

  claim members(record) == members(old record) + meaning.written_by(:copy_fields(copying), input)
  claim meaning.arrives_intact(:copy_fields(copying), input, record)

  source = input.get(copying.record)
  for index, name in copying.fields {
    invariant members(record)
      == members(old record) + meaning.copied(copying.fields[..index], source)

    proof soundness.copied_value_conforms(name, copying.record, schema, input, scope)
    value = shapes.field(source, name)
    if value is not :null { write(edit record, name, value) }
  }
}

// Every field that a rule writes goes through here.
fn write(edit record: Tree, name: Str, take value: Tree) {
  // No target field is written twice.
  proved require record is :object(_) and not has(record, name)
  claim members(record)
    == members(old record) + [meaning.Member { name, value: value_of(old value) }]

  _ = record.put(name, value)
}

fn evaluate(
  expression: Expression,
  input: Input,
  wanted: ProofOnly<Shape>,
  scope: ProofOnly<Scope>,
) -> Tree {
  proved require agrees(input, scope), typing.gives(expression, wanted, scope)
  claim conforms(result, wanted)
  claim value_of(result) == meaning.given(expression, input)
  claim if expression is :move(path) { result == input.value_at(path) }

  match expression {
    :move(path) => {
      proof soundness.moved_value_conforms(path, wanted, input, scope)
      input.get(path)
    }
    :constant(value) => value
    :fallback(first, second) => {
      value = evaluate(first, input, proof_only(Shape { ..wanted, is_optional: true }), scope)
      if value is :null { evaluate(second, input, wanted, scope) } else { value }
    }
    :list(items) => :list(evaluate_all(items, input, proof_only(item_shape(wanted)), scope))
    :record(rules) => build_record(rules, input, proof_only(record_schema(wanted)), scope)
    :choice(condition, then, otherwise) => if holds(condition, input) {
      evaluate(then, input, wanted, proof_only(:branch(condition, true, scope)))
    } else {
      evaluate(otherwise, input, wanted, proof_only(:branch(condition, false, scope)))
    }
    :lookup(path, table) => look_up(path, table, input, wanted, scope)
    :join(parts, separator) => {
      match evaluate(parts, input, proof_only(typing.scalars(wanted.is_optional)), scope) {
        :null => :null
        :list(items) => :text(joined(items, separator))
        else => panic("the check lets only a list be joined")
      }
    }
    :each(each) => map_items(each, input, wanted, scope)
    :number(text) => as_number(
      evaluate(text, input, proof_only(typing.decimal_text(wanted.is_optional)), scope),
      wanted,
    )
    :count(count) => count_items(count, input, wanted, scope)
    :first(list) =>
      first_item(evaluate(list, input, proof_only(typing.list_of(wanted)), scope), wanted)
    :flatten(lists) =>
      flattened(evaluate(lists, input, proof_only(typing.list_of(wanted)), scope), wanted)
    :sum(list) => summed(evaluate(list, input, proof_only(typing.addends(wanted)), scope), wanted)
  }
}

fn as_number(value: Tree, wanted: ProofOnly<Shape>) -> Tree {
  proved require wanted.kind is :decimal | :number | :scalar
  proved require conforms(value, typing.decimal_text(wanted.is_optional))
  claim conforms(result, wanted)
  claim value_of(result) == meaning.number_of(value_of(value))

  if value is :null { return :null }
  :text(text) = value else panic("the check lets only text be made a number")
  :number(json.Number.of(text) else panic("decimal text spells a number"))
}

fn first_item(take list: Tree, wanted: ProofOnly<Shape>) -> Tree {
  proved require wanted.is_optional, conforms(list, typing.list_of(wanted))
  claim conforms(result, wanted)
  claim value_of(result) == meaning.first_of(value_of(old list))

  if list is :null { return :null }
  :list(items) = take list else panic("the check lets only a list have a first item")
  for item in take items {
    if item is not :null { return item }
  }

  :null
}

fn flattened(take lists: Tree, wanted: ProofOnly<Shape>) -> Tree {
  proved require wanted.kind is :list(_), conforms(lists, typing.list_of(wanted))
  claim conforms(result, wanted)
  claim value_of(result) == meaning.flattening_of(value_of(old lists))

  if lists is :null { return :null }
  :list(inner_lists) = take lists else panic("the check lets only a list be flattened")
  spec values = inner_lists.map(inner => value_of(inner))
  var all = List<Tree>()
  for index, inner in take inner_lists {
    invariant all.map(item => value_of(item))
      == values[..index].flat_map(done => meaning.items_in(done))

    if take inner is :list(items) { all.append(items) }
  }

  :list(all)
}

fn summed(list: Tree, wanted: ProofOnly<Shape>) -> Tree {
  proved require wanted.kind is :integer | :decimal | :number | :scalar
  proved require conforms(list, typing.addends(wanted))
  claim conforms(result, wanted)
  claim value_of(result) == meaning.sum_of(value_of(list))

  if list is :null { return :null }
  :list(items) = list else panic("the check lets only a list be added up")
  :number(sums.sum(items.map(item => spelling(item).bytes)))
}

fn evaluate_all(
  items: [Expression],
  input: Input,
  wanted: ProofOnly<Shape>,
  scope: ProofOnly<Scope>,
) -> List<Tree> {
  proved require agrees(input, scope), every item in items { typing.gives(item, wanted, scope) }
  claim every value in result { conforms(value, wanted) }
  claim result.map(value => value_of(value)) == items.map(item => meaning.given(item, input))

  var values = List<Tree>()
  for item in items { values.push(evaluate(item, input, wanted, scope)) }
  values
}

fn map_items(
  each: PerItem,
  input: Input,
  wanted: ProofOnly<Shape>,
  scope: ProofOnly<Scope>,
) -> Tree {
  proved require agrees(input, scope), typing.each_gives(each, wanted, scope)
  claim conforms(result, wanted)
  claim value_of(result) == meaning.given(:each(each), input)

  proof soundness.value_has_its_shape(each.list, input, scope)
  list = input.get(each.list)
  if list is :null { return :null }
  :list(items) = list else panic("the check lets only a list be mapped by item")

  spec item_scope =
    Scope.item(each.name, item_shape(scope.shape_at(each.list) else wanted), each.list, scope)
  var mapped = List<Tree>()
  for item in items {
    item_input = Input.item(each.name, item, input)
    if holds(each.condition, item_input) {
      mapped.push(
        evaluate(
          each.item,
          item_input,
          proof_only(item_shape(wanted)),
          proof_only(:branch(each.condition, true, item_scope)),
        )
      )
    }
  }

  :list(mapped)
}

fn count_items(
  count: Count,
  input: Input,
  wanted: ProofOnly<Shape>,
  scope: ProofOnly<Scope>,
) -> Tree {
  proved require agrees(input, scope), typing.count_gives(count, wanted, scope)
  claim conforms(result, wanted)
  claim value_of(result) == meaning.given(:count(count), input)

  proof soundness.value_has_its_shape(count.list, input, scope)
  list = input.get(count.list)
  if list is :null { return :null }
  :list(items) = list else panic("the check lets only a list be counted")

  // An `each` may ask for this at every item, so the list isn't gone through without need.
  if syntax.is_no_where(count.condition) { return json.from_int(items.size) }
  json.from_int(items.count(item => holds(count.condition, :item(count.name, item, input))))
}

fn look_up(
  path: [Text],
  table: Table,
  input: Input,
  wanted: ProofOnly<Shape>,
  scope: ProofOnly<Scope>,
) -> Tree {
  proved require agrees(input, scope), typing.lookup_gives(path, table, wanted, scope)
  claim conforms(result, wanted)
  claim result == (meaning.entry(table, input.value_at(path)) else :null)

  proof soundness.value_has_its_shape(path, input, scope)
  key = input.get(path)
  if key is :null { return :null }

  // JSON has two ways to write the integer 0.
  is_minus_zero = key is :number(number) and number.source == "-0"
  table.get(if is_minus_zero { "0" } else { spelling(key) }) else :null
}

fn joined(parts: [Tree], separator: Str) -> Text {
  proved require every part in parts { part is :text(_) | :number(_) | :bool(_) }
  claim result == parts.map(part => meaning.spelled(value_of(part))).join(separator.bytes)

  var text = ""
  for index, part in parts {
    if index > 0 { text.add(separator) }
    text.add(spelling(part))
  }

  text
}

fn spelling(scalar: Tree) -> Str {
  proved require scalar is :text(_) | :number(_) | :bool(_)
  claim result == meaning.spelled(value_of(scalar))

  match scalar {
    :text(text) => text
    :number(number) => number.source
    :bool(true) => "true"
    :bool(false) => "false"
    :null | :list(_) | :object(_) => panic("the check lets only a scalar be spelled")
  }
}

fn holds(condition: Condition, input: Input) -> Bool {
  claim soundness.allows(input, condition, result)
  claim result == meaning.passes(condition, input)

  match condition {
    :present(path) => input.get(path) is not :null
    :equals(path, value) => is_same_scalar(input.get(path), value)
    :negated(inner) => not holds(inner, input)
    :all_of(parts) => parts.all(part => holds(part, input))
    :any_of(parts) => parts.any(part => holds(part, input))
  }
}

fn is_same_scalar(a: Tree, b: Tree) -> Bool {
  match (a, b) {
    (:text(x), :text(y)) => x == y
    (:bool(x), :bool(y)) => x == y
    (:number(x), :number(y)) => numbers.are_equal(x, y)
    else => false
  }
}

spec fn members(record: Tree) -> [meaning.Member] {
  if value_of(record) is :record(found) { found } else { [] }
}

// Whether a record that's being built has only the schema's fields so far, each of the right shape.
spec fn is_part_of(record: Tree, schema: Schema) -> Bool {
  record is :object(_) and every name: Text {
    if record.member_named(name) is some(value) {
      schema.get(name) is some(shape) and conforms(value, shape)
    }
  }
}

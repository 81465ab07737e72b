// Finds the problems with a mapping. Each function is told the shape that the target wants, and
// `at`, the place in the target that its problems are about.
import json { Tree }
import ./mismatches
import ./numbers
import ./origins { Origin }
import ./places { any_item_place, field_place, item_place, operand_place, path_text }
import ./problems { Problem, Reason }
import ./scopes { Found, Scope }
import ./shapes { Kind, Schema, Shape, is_integer, required }
import ./specs/typing
import ./specs/validity { conforms }
import ./syntax { Condition, Count, Expression, FieldCopy, FieldPath, PerItem, Rule, Table }
import ./wants { Wanted, WantedKind }

// Checks the rules that build one record.
pub fn check_record(rules: [Rule], schema: Schema, scope: Scope, at: Str) -> List<Problem> {
  claim result.is_empty() == typing.builds(rules, schema, scope)

  check_rules(rules, schema, scope, at) + check_filled(schema, always_written(rules), at)
}

fn check_filled(schema: Schema, filled: Set<Text>, at: Str) -> List<Problem> {
  claim result.is_empty() == every name, shape in schema { shape.is_optional or filled.has(name) }

  var problems = List<Problem>()
  for name, shape in schema {
    if not shape.is_optional and not filled.has(name) {
      problems += problem(field_place(at, name), :unfilled)
    }
  }

  problems
}

fn check_rules(rules: [Rule], schema: Schema, scope: Scope, at: Str) -> List<Problem> {
  claim result.is_empty() == typing.are_sound(rules, schema, scope)

  var problems = List<Problem>(), written = Set<Text>()
  for index, rule in rules {
    invariant problems.is_empty() == typing.are_sound(rules[..index], schema, scope)
    invariant every name: Text {
      written.has(name) == any i in 0..index { typing.may_write(rules[i], name) }
    }

    names = ever_written(rule)
    problems += check_rule(rule, schema, scope, at) + check_overlap(names, written, at)
    written.add_all(names)
  }

  problems
}

fn check_overlap(names: Set<Text>, written: Set<Text>, at: Str) -> List<Problem> {
  claim result.is_empty() == every name in names { not written.has(name) }

  var problems = List<Problem>()
  for name in names {
    if written.has(name) { problems += problem(field_place(at, name), :written_twice) }
  }

  problems
}

// The fields that a rule writes in any of its branches.
fn ever_written(rule: Rule) -> Set<Text> {
  claim every name: Text { result.has(name) == typing.may_write(rule, name) }

  var names = Set<Text>()
  match rule {
    :set(name, _) => _ = names.add(name)
    :when(_, then, otherwise) => {
      for inner in then { names.add_all(ever_written(inner)) }
      for inner in otherwise { names.add_all(ever_written(inner)) }
    }
    :copy_fields(copying) => names.extend(copying.fields)
  }

  names
}

// The fields that these rules write whichever way their conditions go.
fn always_written(rules: [Rule]) -> Set<Text> {
  claim every name: Text { result.has(name) == typing.must_write(rules, name) }

  var names = Set<Text>()
  for rule in rules {
    match rule {
      :set(name, _) => _ = names.add(name)
      :when(_, then, otherwise) =>
        names.add_all(always_written(then).intersection(always_written(otherwise)))
      :copy_fields(copying) => names.extend(copying.fields)
    }
  }

  names
}

fn check_rule(rule: Rule, schema: Schema, scope: Scope, at: Str) -> List<Problem> {
  claim result.is_empty() == typing.is_sound(rule, schema, scope)

  match rule {
    :set(name, value) => {
      place = field_place(at, name)
      shape = schema.get(name) else return problem(place, :unknown_target)
      check_expression(value, wants.of(shape), scope, place)
    }
    :when(condition, then, otherwise) => check_condition(condition, scope, at)
      + check_rules(then, schema, :branch(condition, true, scope), at)
      + check_rules(otherwise, schema, :branch(condition, false, scope), at)
    :copy_fields(copying) => check_copy(copying, schema, scope, at)
  }
}

fn check_copy(copying: FieldCopy, schema: Schema, scope: Scope, at: Str) -> List<Problem> {
  claim result.is_empty() == typing.can_copy(copying, schema, scope)

  source = path_text(copying.record)
  found = scope.find(copying.record) else return problem(at, :unknown_source(source))
  :record(fields) =
    found.shape.kind else return problem(at, :not_a_record(source, found.shape.kind.outline()))

  var problems = List<Problem>()
  for name in copying.except {
    if not fields.has(name) {
      problems += problem(at, :unknown_source(path_text(copy copying.record + [name])))
    }
  }

  if copying.fields.is_empty() { problems += problem(at, :nothing_to_copy(source)) }
  for name in copying.fields {
    problems += check_copied(name, copying.record, found, schema, scope, field_place(at, name))
  }

  problems
}

// Checks one field that's copied from the `record` at this path, as a move of it would be checked.
fn check_copied(
  name: Str,
  path: [Text],
  record: Found,
  schema: Schema,
  scope: Scope,
  at: Str,
) -> List<Problem> {
  proved require identical(scope.shape_at(path), some(record.shape))
  proved require record.may_be_absent != scope.is_certain(path)
  claim result.is_empty() == typing.can_copy_field(name, path, schema, scope)

  // Messages call a field of the whole source by its name alone, unless an item has that name.
  alone: FieldPath = [name]
  record_origin = Origin.path(path)
  origin: Origin = if path.is_empty() and not scope.hides(name) {
    :path(alone)
  } else {
    :field(name, record_origin)
  }

  shape =
    scopes.field_shape(record.shape, name) else return problem(at, :unknown_source(origin.text()))
  wanted = schema.get(name) else return problem(at, :unknown_target)

  may_be_absent = record.may_be_absent or shape.is_optional
  is_unguarded = may_be_absent and not wanted.is_optional and not origin.has_guard(scope)
  presence = if is_unguarded { problem(at, :unguarded(origin.text())) } else { [] }
  presence + check_fit(shape.kind, wanted.kind, origin, scope, at)
}

fn check_condition(condition: Condition, scope: Scope, at: Str) -> List<Problem> {
  claim result.is_empty() == typing.is_testable(condition, scope)

  match condition {
    :present(path) => if scope.find(path) is none {
      problem(at, :unknown_source(path_text(path)))
    } else {
      []
    }
    :equals(path, value) => {
      source = path_text(path)
      found = scope.find(path) else return problem(at, :unknown_source(source))
      kind = found.shape.kind
      if kind is :list(_) | :record(_) {
        return problem(at, :not_comparable(source, kind.outline()))
      }

      // A test that can never pass is nearly always a misspelling.
      if not can_equal(kind, value) {
        return problem(at, :never_equal(source, kind.outline(), value))
      }

      []
    }
    :negated(inner) => check_condition(inner, scope, at)
    :all_of(parts) | :any_of(parts) => {
      var problems = List<Problem>()
      for part in parts { problems += check_condition(part, scope, at) }
      problems
    }
  }
}

fn can_equal(kind: Kind, value: Tree) -> Bool {
  claim result == typing.may_equal(kind, value)

  match (kind, value) {
    (:integer, :number(number)) => numbers.is_whole(number)
    (:decimal, :number(_)) => true
    else => mismatches.find_kind_mismatch(value, kind) is none
  }
}

fn check_expression(
  expression: Expression,
  wanted: Wanted,
  scope: Scope,
  at: Str,
) -> List<Problem> {
  claim result.is_empty() == typing.gives(expression, wanted.as_shape(), scope)

  match expression {
    :move(path) => {
      found = scope.find(path) else return problem(at, :unknown_source(path_text(path)))
      check_presence(found.may_be_absent, wanted, path, at)
        + check_move(found.shape.kind, wanted.kind, :path(path), scope, at)
    }
    :constant(value) => {
      mismatch = wanted.mismatch(value) else return []
      problem(at, :constant_misfit(mismatch))
    }
    :fallback(first, second) => {
      optional = Wanted { ..wanted, is_optional: true }
      check_expression(first, optional, scope, at) + check_expression(second, wanted, scope, at)
    }
    :list(items) => {
      wanted_item =
        wanted.kind.item() else return problem(at, :built_misfit(:list, wanted.kind.outline()))
      var problems = List<Problem>()
      for index, item in items {
        problems += check_expression(item, wanted_item, scope, item_place(at, index))
      }

      problems
    }
    :record(rules) => {
      :plain(:record(schema)) =
        wanted.kind else return problem(at, :built_misfit(:record, wanted.kind.outline()))
      check_record(rules, schema, scope, at)
    }
    :choice(condition, then, otherwise) => check_condition(condition, scope, at)
      + check_expression(then, wanted, :branch(condition, true, scope), at)
      + check_expression(otherwise, wanted, :branch(condition, false, scope), at)
    :lookup(path, table) => check_lookup(path, table, wanted, scope, at)
    :join(parts, _) => {
      if wanted.kind is not :plain(:text | :scalar) {
        return problem(at, :built_misfit(:text, wanted.kind.outline()))
      }

      check_expression(parts, wants.of(parts_shape(wanted)), scope, operand_place(at, :join))
    }
    :each(each) => check_each(each, wanted, scope, at)
    :number(text) => check_number(text, wanted, scope, at)
    :count(count) => check_count(count, wanted, scope, at)
    :first(list) => check_first(list, wanted, scope, at)
    :flatten(lists) => check_flatten(lists, wanted, scope, at)
    :sum(list) => check_sum(list, wanted, scope, at)
  }
}

fn check_number(text: Expression, wanted: Wanted, scope: Scope, at: Str) -> List<Problem> {
  claim result.is_empty() == typing.gives(:number(text), wanted.as_shape(), scope)

  if wanted.kind is not :plain(:decimal | :number | :scalar) {
    return problem(at, :built_misfit(:decimal, wanted.kind.outline()))
  }

  shape = Shape { kind: :decimal_text, is_optional: wanted.is_optional }
  check_expression(text, wants.of(shape), scope, operand_place(at, :number))
}

fn check_each(each: PerItem, wanted: Wanted, scope: Scope, at: Str) -> List<Problem> {
  claim result.is_empty() == typing.each_gives(each, wanted.as_shape(), scope)

  source = path_text(each.list)
  found = scope.find(each.list) else return problem(at, :unknown_source(source))
  :list(item_shape) =
    found.shape.kind else return problem(at, :not_a_list(source, found.shape.kind.outline()))
  wanted_item =
    wanted.kind.item() else return problem(at, :built_misfit(:list, wanted.kind.outline()))

  item_scope = Scope.item(each.name, item_shape, each.list, scope)
  check_presence(found.may_be_absent, wanted, each.list, at)
    + check_condition(each.condition, item_scope, at)
    + check_expression(
      each.item,
      wanted_item,
      :branch(each.condition, true, item_scope),
      any_item_place(at),
    )
}

fn check_count(count: Count, wanted: Wanted, scope: Scope, at: Str) -> List<Problem> {
  claim result.is_empty() == typing.count_gives(count, wanted.as_shape(), scope)

  if wanted.kind is not :plain(:integer | :decimal | :number | :scalar) {
    return problem(at, :built_misfit(:count, wanted.kind.outline()))
  }

  source = path_text(count.list)
  place = operand_place(at, :count)
  found = scope.find(count.list) else return problem(place, :unknown_source(source))
  :list(item_shape) =
    found.shape.kind else return problem(place, :not_a_list(source, found.shape.kind.outline()))

  check_presence(found.may_be_absent, wanted, count.list, place)
    + check_condition(count.condition, :item(count.name, item_shape, count.list, scope), at)
}

fn check_first(list: Expression, wanted: Wanted, scope: Scope, at: Str) -> List<Problem> {
  claim result.is_empty() == typing.gives(:first(list), wanted.as_shape(), scope)

  presence = if wanted.is_optional { [] } else { problem(at, :open_first) }
  wanted_list = Wanted { kind: :list_of(wanted.kind), is_optional: true }
  presence + check_expression(list, wanted_list, scope, operand_place(at, :first))
}

fn check_flatten(lists: Expression, wanted: Wanted, scope: Scope, at: Str) -> List<Problem> {
  claim result.is_empty() == typing.gives(:flatten(lists), wanted.as_shape(), scope)

  if wanted.kind.item() is none {
    return problem(at, :built_misfit(:list, wanted.kind.outline()))
  }

  wanted_lists = Wanted { ..wanted, kind: :list_of(wanted.kind) }
  check_expression(lists, wanted_lists, scope, operand_place(at, :flatten))
}

fn check_sum(list: Expression, wanted: Wanted, scope: Scope, at: Str) -> List<Problem> {
  claim result.is_empty() == typing.gives(:sum(list), wanted.as_shape(), scope)

  // The items are never of the kind `number`, whose exponent could call for a billion digits.
  item: Kind = match wanted.kind {
    :plain(:integer) => :integer
    :plain(:decimal | :number | :scalar) => :decimal
    else => return problem(at, :built_misfit(:sum, wanted.kind.outline()))
  }

  shape = Shape { kind: :list(required(item)), is_optional: wanted.is_optional }
  check_expression(list, wants.of(shape), scope, operand_place(at, :sum))
}

// What a join needs. If its whole list is absent then so is the text, but each part has to be
// there.
fn parts_shape(wanted: Wanted) -> Shape {
  Shape { kind: :list(required(:scalar)), is_optional: wanted.is_optional }
}

fn check_lookup(
  path: [Text],
  table: Table,
  wanted: Wanted,
  scope: Scope,
  at: Str,
) -> List<Problem> {
  claim result.is_empty() == typing.lookup_gives(path, table, wanted.as_shape(), scope)

  source = path_text(path)
  found = scope.find(path) else return problem(at, :unknown_source(source))
  kind = found.shape.kind
  if kind is not :text | :decimal_text | :one_of(_) | :integer | :boolean {
    return problem(at, :not_a_key(source, kind.outline()))
  }

  check_presence(found.may_be_absent, wanted, path, at)
    + check_entries(table, kind, wanted, source, at)
    + if wanted.is_optional { [] } else { check_coverage(table, kind, source, at) }
}

fn check_entries(table: Table, kind: Kind, wanted: Wanted, source: Str, at: Str) -> List<Problem> {
  claim result.is_empty() == every key, value in table {
    typing.is_key_of(key, kind) and conforms(value, wanted.as_shape())
  }

  var problems = List<Problem>()
  for key, value in table {
    if not can_occur(key, kind) {
      problems += problem(at, :never_equal(source, kind.outline(), :text(key)))
    }

    if wanted.mismatch(value) is some(mismatch) {
      problems += problem(at, :entry_misfit(key, mismatch))
    }
  }

  problems
}

// Whether some value of this kind is looked up by this key.
fn can_occur(key: Str, kind: Kind) -> Bool {
  claim result == typing.is_key_of(key, kind)

  match kind {
    :one_of(options) => options.has(key)
    :boolean => key is "true" | "false"
    :integer => json.Number.of(key) is some(number) and is_integer(number) and key != "-0"
    :decimal_text => shapes.is_decimal_text(key)
    else => true
  }
}

// Checks that the table has an entry for every value of this kind.
fn check_coverage(table: Table, kind: Kind, source: Str, at: Str) -> List<Problem> {
  claim result.is_empty() == typing.covers(table, kind)

  keys: List<Text> = match kind {
    :one_of(options) => options.keys()
    :boolean => ["true", "false"]
    else => return problem(at, :open_lookup(source))
  }

  unlisted = keys.filter(key => not table.has(key))
  if unlisted.is_empty() { [] } else { problem(at, :keys_unlisted(source, unlisted)) }
}

fn check_presence(may_be_absent: Bool, wanted: Wanted, path: [Text], at: Str) -> List<Problem> {
  if may_be_absent and not wanted.is_optional {
    problem(at, :unguarded(path_text(path)))
  } else {
    []
  }
}

// Checks that every value of the kind that was found is also of the kind that's wanted.
fn check_move(
  found: Kind,
  wanted: WantedKind,
  origin: Origin,
  scope: Scope,
  at: Str,
) -> List<Problem> {
  claim result.is_empty() == typing.fits(found, wanted.as_kind(), origin, scope)

  match (found, wanted) {
    (_, :plain(kind)) => check_fit(found, kind, origin, scope, at)
    (:list(item), :list_of(kind)) =>
      check_move(item.kind, kind, :item(origin), scope, any_item_place(at))
    else => problem(at, :source_misfit(origin.text(), found.outline(), :list))
  }
}

// The same, for a kind that's written out.
fn check_fit(found: Kind, wanted: Kind, origin: Origin, scope: Scope, at: Str) -> List<Problem> {
  claim result.is_empty() == typing.fits(found, wanted, origin, scope)

  match (found, wanted) {
    (:text | :decimal_text | :one_of(_), :text | :scalar) => []
    (:integer | :decimal | :number, :number | :scalar) => []
    (:integer, :integer) | (:integer | :decimal, :decimal) | (:decimal_text, :decimal_text) => []
    (:boolean, :boolean) | (:boolean | :scalar, :scalar) => []
    (:one_of(options), :one_of(allowed)) if allowed.has_all(options) => []
    (:list(item), :list(wanted_item)) =>
      check_shape_fit(item, wanted_item, :item(origin), scope, any_item_place(at))
    (:record(schema), :record(wanted_schema)) =>
      check_schema_fit(schema, wanted_schema, origin, scope, at)
    else => problem(at, :source_misfit(origin.text(), found.outline(), wanted.outline()))
  }
}

fn check_shape_fit(
  found: Shape,
  wanted: Shape,
  origin: Origin,
  scope: Scope,
  at: Str,
) -> List<Problem> {
  claim result.is_empty() == typing.shape_fits(found, wanted, origin, scope)

  is_unguarded = found.is_optional and not wanted.is_optional and not origin.has_guard(scope)
  presence = if is_unguarded { problem(at, :unguarded(origin.text())) } else { [] }
  presence + check_fit(found.kind, wanted.kind, origin, scope, at)
}

// A record is moved whole, so the target needs a place for each of its fields.
fn check_schema_fit(
  found: Schema,
  wanted: Schema,
  origin: Origin,
  scope: Scope,
  at: Str,
) -> List<Problem> {
  claim result.is_empty() == typing.schema_fits(found, wanted, origin, scope)

  var problems = List<Problem>()
  for name, shape in found {
    invariant problems.is_empty() == every done, done_shape in found {
      _rest.has(done)
        or (wanted.get(done) is some(wanted_shape)
          and typing.shape_fits(done_shape, wanted_shape, :field(done, origin), scope))
    }

    place = field_place(at, name)
    problems += if wanted.get(name) is some(wanted_shape) {
      check_shape_fit(shape, wanted_shape, :field(name, origin), scope, place)
    } else {
      problem(place, :unknown_target)
    }
  }

  problems + check_filled(wanted, Set.of(found.keys()), at)
}

fn problem(at: Str, take reason: Reason) -> List<Problem> { [Problem { at, reason }] }

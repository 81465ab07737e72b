// Checks the rules that build a record, and that each of its fields is written once.
part of checker

fn check_filled(schema: Schema, filled: Set<Text>, at: Str) -> List<Problem> {
  claim result.is_empty() == every name, shape in schema { shape.is_optional or filled.has(name) }

  var problems = List<Problem>()
  for name, shape in schema {
    if not shape.is_optional and not filled.has(name) {
      problems += problem(field_place(at, name), :unfilled)
    }
  }

  problems
}

fn check_rules(rules: [Rule], schema: Schema, scope: Scope, at: Str) -> List<Problem> {
  claim result.is_empty() == typing.are_sound(rules, schema, scope)

  var problems = List<Problem>(), written = Set<Text>()
  for index, rule in rules {
    invariant problems.is_empty() == typing.are_sound(rules[..index], schema, scope)
    invariant every name: Text {
      written.has(name) == any i in 0..index { typing.may_write(rules[i], name) }
    }

    names = ever_written(rule)
    problems += check_rule(rule, schema, scope, at) + check_overlap(names, written, at)
    written.add_all(names)
  }

  problems
}

fn check_overlap(names: Set<Text>, written: Set<Text>, at: Str) -> List<Problem> {
  claim result.is_empty() == every name in names { not written.has(name) }

  var problems = List<Problem>()
  for name in names {
    if written.has(name) { problems += problem(field_place(at, name), :written_twice) }
  }

  problems
}

// The fields that a rule writes in any of its branches.
fn ever_written(rule: Rule) -> Set<Text> {
  claim every name: Text { result.has(name) == typing.may_write(rule, name) }

  var names = Set<Text>()
  match rule {
    :set(name, _) => _ = names.add(name)
    :when(_, then, otherwise) => {
      for inner in then { names.add_all(ever_written(inner)) }
      for inner in otherwise { names.add_all(ever_written(inner)) }
    }
    :copy_fields(copying) => names.extend(copying.fields)
  }

  names
}

// The fields that these rules write whichever way their conditions go.
fn always_written(rules: [Rule]) -> Set<Text> {
  claim every name: Text { result.has(name) == typing.must_write(rules, name) }

  var names = Set<Text>()
  for rule in rules {
    match rule {
      :set(name, _) => _ = names.add(name)
      :when(_, then, otherwise) =>
        names.add_all(always_written(then).intersection(always_written(otherwise)))
      :copy_fields(copying) => names.extend(copying.fields)
    }
  }

  names
}

fn check_rule(rule: Rule, schema: Schema, scope: Scope, at: Str) -> List<Problem> {
  claim result.is_empty() == typing.is_sound(rule, schema, scope)

  match rule {
    :set(name, value) => {
      place = field_place(at, name)
      shape = schema.get(name) else return problem(place, :unknown_target)
      check_expression(value, wants.of(shape), scope, place)
    }
    :when(condition, then, otherwise) => check_condition(condition, scope, at)
      + check_rules(then, schema, :branch(condition, true, scope), at)
      + check_rules(otherwise, schema, :branch(condition, false, scope), at)
    :copy_fields(copying) => check_copy(copying, schema, scope, at)
  }
}

fn check_copy(copying: FieldCopy, schema: Schema, scope: Scope, at: Str) -> List<Problem> {
  claim result.is_empty() == typing.can_copy(copying, schema, scope)

  source = path_text(copying.record)
  found = scope.find(copying.record) else return problem(at, :unknown_source(source))
  :record(fields) =
    found.shape.kind else return problem(at, :not_a_record(source, found.shape.kind.outline()))

  var problems = List<Problem>()
  for name in copying.except {
    if not fields.has(name) {
      problems += problem(at, :unknown_source(path_text(copy copying.record + [name])))
    }
  }

  if copying.fields.is_empty() { problems += problem(at, :nothing_to_copy(source)) }
  for name in copying.fields {
    problems += check_copied(name, copying.record, found, schema, scope, field_place(at, name))
  }

  problems
}

// Checks one field that's copied from the `record` at this path, as a move of it would be checked.
fn check_copied(
  name: Str,
  path: [Text],
  record: Found,
  schema: Schema,
  scope: Scope,
  at: Str,
) -> List<Problem> {
  proved require identical(scope.shape_at(path), some(record.shape))
  proved require record.may_be_absent != scope.is_certain(path)
  claim result.is_empty() == typing.can_copy_field(name, path, schema, scope)

  // Messages call a field of the whole source by its name alone, unless an item has that name.
  alone: FieldPath = [name]
  record_origin = Origin.path(path)
  origin: Origin = if path.is_empty() and not scope.hides(name) {
    :path(alone)
  } else {
    :field(name, record_origin)
  }

  shape =
    scopes.field_shape(record.shape, name) else return problem(at, :unknown_source(origin.text()))
  wanted = schema.get(name) else return problem(at, :unknown_target)

  may_be_absent = record.may_be_absent or shape.is_optional
  check_part_fit(shape.kind, may_be_absent, wanted, origin, scope, at)
}

// Checks that an expression gives a value of the shape that's wanted.
part of checker

fn check_expression(
  expression: Expression,
  wanted: Wanted,
  scope: Scope,
  at: Str,
) -> List<Problem> {
  claim result.is_empty() == typing.gives(expression, wanted.as_shape(), scope)

  match expression {
    :move(path) => {
      found = scope.find(path) else return problem(at, :unknown_source(path_text(path)))
      check_presence(found.may_be_absent, wanted, :path(path), at)
        + check_wanted_kind_fit(found.shape.kind, wanted.kind, :path(path), scope, at)
    }
    :constant(value) => {
      mismatch = wanted.mismatch(value) else return []
      problem(at, :constant_misfit(mismatch))
    }
    :fallback(first, second) => {
      optional = Wanted { ..wanted, is_optional: true }
      check_expression(first, optional, scope, at) + check_expression(second, wanted, scope, at)
    }
    :list(items) => {
      wanted_item =
        wanted.kind.item() else return problem(at, :built_misfit(:list, wanted.kind.outline()))
      var problems = List<Problem>()
      for index, item in items {
        problems += check_expression(item, wanted_item, scope, item_place(at, index))
      }

      problems
    }
    :record(rules) => {
      :plain(:record(schema)) =
        wanted.kind else return problem(at, :built_misfit(:record, wanted.kind.outline()))
      check_record(rules, schema, scope, at)
    }
    :choice(condition, then, otherwise) => check_condition(condition, scope, at)
      + check_expression(then, wanted, :branch(condition, true, scope), at)
      + check_expression(otherwise, wanted, :branch(condition, false, scope), at)
    :lookup(path, table) => check_lookup(path, table, wanted, scope, at)
    :join(parts, _) => check_join(parts, wanted, scope, at)
    :each(each) => check_each(each, wanted, scope, at)
    :number(text) => check_number(text, wanted, scope, at)
    :count(count) => check_count(count, wanted, scope, at)
    :first(list) => check_first(list, wanted, scope, at)
    :flatten(lists) => check_flatten(lists, wanted, scope, at)
    :sum(list) => check_sum(list, wanted, scope, at)
  }
}

fn check_join(parts: Expression, wanted: Wanted, scope: Scope, at: Str) -> List<Problem> {
  // The separator makes no difference to the check.
  claim result.is_empty() == typing.gives(:join(parts, ""), wanted.as_shape(), scope)

  if wanted.kind is not :plain(:text | :scalar) {
    return problem(at, :built_misfit(:text, wanted.kind.outline()))
  }

  // If the whole list is absent then so is the text, but each part has to be there.
  shape = Shape { kind: :list(required(:scalar)), is_optional: wanted.is_optional }
  check_expression(parts, wants.of(shape), scope, operand_place(at, :join))
}

fn check_number(text: Expression, wanted: Wanted, scope: Scope, at: Str) -> List<Problem> {
  claim result.is_empty() == typing.gives(:number(text), wanted.as_shape(), scope)

  if wanted.kind is not :plain(:decimal | :number | :scalar) {
    return problem(at, :built_misfit(:decimal, wanted.kind.outline()))
  }

  shape = Shape { kind: :decimal_text, is_optional: wanted.is_optional }
  check_expression(text, wants.of(shape), scope, operand_place(at, :number))
}

fn check_each(each: PerItem, wanted: Wanted, scope: Scope, at: Str) -> List<Problem> {
  claim result.is_empty() == typing.each_gives(each, wanted.as_shape(), scope)

  list = find_list(each.list, scope) catch reason { return problem(at, reason) }
  wanted_item =
    wanted.kind.item() else return problem(at, :built_misfit(:list, wanted.kind.outline()))

  item_scope = Scope.item(each.name, list.item, each.list, scope)
  check_presence(list.may_be_absent, wanted, :path(each.list), at)
    + check_condition(each.condition, item_scope, at)
    + check_expression(
      each.item,
      wanted_item,
      :branch(each.condition, true, item_scope),
      any_item_place(at),
    )
}

fn check_count(count: Count, wanted: Wanted, scope: Scope, at: Str) -> List<Problem> {
  claim result.is_empty() == typing.count_gives(count, wanted.as_shape(), scope)

  if wanted.kind is not :plain(:integer | :decimal | :number | :scalar) {
    return problem(at, :built_misfit(:count, wanted.kind.outline()))
  }

  place = operand_place(at, :count)
  list = find_list(count.list, scope) catch reason { return problem(place, reason) }
  check_presence(list.may_be_absent, wanted, :path(count.list), place)
    + check_condition(count.condition, :item(count.name, list.item, count.list, scope), at)
}

data FoundList { item: read Shape, may_be_absent: Bool }

// Finds the source's list that an `each` or a `count` goes through.
fn find_list(path: [Text], scope: Scope) -> FoundList fails Reason {
  from scope
  claim if scope.shape_at(path) is some(shape) and shape.kind is :list(item) {
    succeeds and identical(result.item, item) and result.may_be_absent != scope.is_certain(path)
  } else {
    fails
  }

  found = scope.find(path) else fail :unknown_source(path_text(path))
  :list(item) = found.shape.kind else fail :not_a_list(path_text(path), found.shape.kind.outline())
  FoundList { item, may_be_absent: found.may_be_absent }
}

fn check_first(list: Expression, wanted: Wanted, scope: Scope, at: Str) -> List<Problem> {
  claim result.is_empty() == typing.gives(:first(list), wanted.as_shape(), scope)

  presence = if wanted.is_optional { [] } else { problem(at, :open_first) }
  wanted_list = Wanted { kind: :list_of(wanted.kind), is_optional: true }
  presence + check_expression(list, wanted_list, scope, operand_place(at, :first))
}

fn check_flatten(lists: Expression, wanted: Wanted, scope: Scope, at: Str) -> List<Problem> {
  claim result.is_empty() == typing.gives(:flatten(lists), wanted.as_shape(), scope)

  if wanted.kind.item() is none {
    return problem(at, :built_misfit(:list, wanted.kind.outline()))
  }

  wanted_lists = Wanted { ..wanted, kind: :list_of(wanted.kind) }
  check_expression(lists, wanted_lists, scope, operand_place(at, :flatten))
}

fn check_sum(list: Expression, wanted: Wanted, scope: Scope, at: Str) -> List<Problem> {
  claim result.is_empty() == typing.gives(:sum(list), wanted.as_shape(), scope)

  // The items are never of the kind `number`, whose exponent could call for a billion digits.
  item: Kind = match wanted.kind {
    :plain(:integer) => :integer
    :plain(:decimal | :number | :scalar) => :decimal
    else => return problem(at, :built_misfit(:sum, wanted.kind.outline()))
  }

  shape = Shape { kind: :list(required(item)), is_optional: wanted.is_optional }
  check_expression(list, wants.of(shape), scope, operand_place(at, :sum))
}

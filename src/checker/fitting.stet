// Checks that what's found in the source fits its place in the target.
part of checker

fn check_presence(may_be_absent: Bool, wanted: Wanted, path: [Text], at: Str) -> List<Problem> {
  if may_be_absent and not wanted.is_optional {
    problem(at, :unguarded(path_text(path)))
  } else {
    []
  }
}

// Checks that every value of the kind that was found is also of the kind that's wanted.
fn check_move(
  found: Kind,
  wanted: WantedKind,
  origin: Origin,
  scope: Scope,
  at: Str,
) -> List<Problem> {
  claim result.is_empty() == typing.fits(found, wanted.as_kind(), origin, scope)

  match (found, wanted) {
    (_, :plain(kind)) => check_fit(found, kind, origin, scope, at)
    (:list(item), :list_of(kind)) =>
      check_move(item.kind, kind, :item(origin), scope, any_item_place(at))
    else => problem(at, :source_misfit(origin.text(), found.outline(), :list))
  }
}

// The same, for a kind that's written out.
fn check_fit(found: Kind, wanted: Kind, origin: Origin, scope: Scope, at: Str) -> List<Problem> {
  claim result.is_empty() == typing.fits(found, wanted, origin, scope)

  match (found, wanted) {
    (:text | :decimal_text | :one_of(_), :text | :scalar) => []
    (:integer | :decimal | :number, :number | :scalar) => []
    (:integer, :integer) | (:integer | :decimal, :decimal) | (:decimal_text, :decimal_text) => []
    (:boolean, :boolean) | (:boolean | :scalar, :scalar) => []
    (:one_of(options), :one_of(allowed)) if allowed.has_all(options) => []
    (:list(item), :list(wanted_item)) =>
      check_shape_fit(item, wanted_item, :item(origin), scope, any_item_place(at))
    (:record(schema), :record(wanted_schema)) =>
      check_schema_fit(schema, wanted_schema, origin, scope, at)
    else => problem(at, :source_misfit(origin.text(), found.outline(), wanted.outline()))
  }
}

fn check_shape_fit(
  found: Shape,
  wanted: Shape,
  origin: Origin,
  scope: Scope,
  at: Str,
) -> List<Problem> {
  claim result.is_empty() == typing.shape_fits(found, wanted, origin, scope)

  is_unguarded = found.is_optional and not wanted.is_optional and not origin.has_guard(scope)
  presence = if is_unguarded { problem(at, :unguarded(origin.text())) } else { [] }
  presence + check_fit(found.kind, wanted.kind, origin, scope, at)
}

// A record is moved whole, so the target needs a place for each of its fields.
fn check_schema_fit(
  found: Schema,
  wanted: Schema,
  origin: Origin,
  scope: Scope,
  at: Str,
) -> List<Problem> {
  claim result.is_empty() == typing.schema_fits(found, wanted, origin, scope)

  var problems = List<Problem>()
  for name, shape in found {
    invariant problems.is_empty() == every done, done_shape in found {
      _rest.has(done)
        or (wanted.get(done) is some(wanted_shape)
          and typing.shape_fits(done_shape, wanted_shape, :field(done, origin), scope))
    }

    place = field_place(at, name)
    problems += if wanted.get(name) is some(wanted_shape) {
      check_shape_fit(shape, wanted_shape, :field(name, origin), scope, place)
    } else {
      problem(place, :unknown_target)
    }
  }

  problems + check_filled(wanted, Set.of(found.keys()), at)
}

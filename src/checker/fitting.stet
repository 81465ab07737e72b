// Checks that what's found in the source fits its place in the target.
part of checker

// Checks that a value isn't absent where it's required. `may_be_absent` allows for its guards.
inline fn check_presence(
  may_be_absent: Bool,
  wanted: Wanted,
  origin: Origin,
  at: Str,
) -> List<Problem> {
  if may_be_absent and not wanted.is_optional { problem(at, :unguarded(origin.text())) } else { [] }
}

// Goes inside the lists that a `first` or a `flatten` asks for, until it comes to a plain Kind.
fn check_wanted_kind_fit(
  found: Kind,
  wanted: WantedKind,
  origin: Origin,
  scope: Scope,
  at: Str,
) -> List<Problem> {
  claim result.is_empty() == typing.fits(found, wanted.as_kind(), origin, scope)

  match (found, wanted) {
    (_, :plain(kind)) => check_kind_fit(found, kind, origin, scope, at)
    (:list(item), :list_of(kind)) =>
      check_wanted_kind_fit(item.kind, kind, :item(origin), scope, any_item_place(at))
    else => problem(at, :source_misfit(origin.text(), found.outline(), :list))
  }
}

// Checks that every value of the kind that was found is also of the kind that's wanted.
fn check_kind_fit(
  found: Kind,
  wanted: Kind,
  origin: Origin,
  scope: Scope,
  at: Str,
) -> List<Problem> {
  claim result.is_empty() == typing.fits(found, wanted, origin, scope)

  match (found, wanted) {
    (:text | :decimal_text | :one_of(_), :text | :scalar) => []
    (:integer | :decimal | :number, :number | :scalar) => []
    (:integer, :integer) | (:integer | :decimal, :decimal) | (:decimal_text, :decimal_text) => []
    (:boolean, :boolean) | (:boolean | :scalar, :scalar) => []
    (:one_of(options), :one_of(allowed)) if allowed.has_all(options) => []
    (:list(item), :list(wanted_item)) => check_part_fit(
      item.kind,
      item.is_optional,
      wanted_item,
      :item(origin),
      scope,
      any_item_place(at),
    )
    (:record(schema), :record(wanted_schema)) =>
      check_schema_fit(schema, wanted_schema, origin, scope, at)
    else => problem(at, :source_misfit(origin.text(), found.outline(), wanted.outline()))
  }
}

// Checks a field or an item that's taken along with what holds it. Its own guards haven't been
// looked for yet, so `is_optional` doesn't allow for them.
fn check_part_fit(
  found: Kind,
  is_optional: Bool,
  wanted: Shape,
  origin: Origin,
  scope: Scope,
  at: Str,
) -> List<Problem> {
  claim result.is_empty()
    == typing.shape_fits(Shape { kind: found, is_optional }, wanted, origin, scope)

  // Looking for a guard takes time, so it's only done if one is needed.
  lacks_guard = is_optional and not wanted.is_optional and not origin.has_guard(scope)
  check_presence(lacks_guard, wants.of(wanted), origin, at)
    + check_kind_fit(found, wanted.kind, origin, scope, at)
}

// A record is moved whole, so the target needs a place for each of its fields.
fn check_schema_fit(
  found: Schema,
  wanted: Schema,
  origin: Origin,
  scope: Scope,
  at: Str,
) -> List<Problem> {
  claim result.is_empty() == typing.schema_fits(found, wanted, origin, scope)

  var problems = List<Problem>()
  for name, shape in found {
    invariant problems.is_empty() == every done, done_shape in found {
      _rest.has(done)
        or (wanted.get(done) is some(wanted_shape)
          and typing.shape_fits(done_shape, wanted_shape, :field(done, origin), scope))
    }

    place = field_place(at, name)
    problems += if wanted.get(name) is some(wanted_shape) {
      check_part_fit(
        shape.kind,
        shape.is_optional,
        wanted_shape,
        :field(name, origin),
        scope,
        place,
      )
    } else {
      problem(place, :unknown_target)
    }
  }

  problems + check_filled(wanted, Set.of(found.keys()), at)
}

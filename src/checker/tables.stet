// Checks a lookup's key and its table.
part of checker

fn check_lookup(
  path: [Text],
  table: Table,
  wanted: Wanted,
  scope: Scope,
  at: Str,
) -> List<Problem> {
  claim result.is_empty() == typing.lookup_gives(path, table, wanted.as_shape(), scope)

  source = path_text(path)
  found = scope.find(path) else return problem(at, :unknown_source(source))
  kind = found.shape.kind
  if kind is not :text | :decimal_text | :one_of(_) | :integer | :boolean {
    return problem(at, :not_a_key(source, kind.outline()))
  }

  check_presence(found.may_be_absent, wanted, :path(path), at)
    + check_entries(table, kind, wanted, source, at)
    + if wanted.is_optional { [] } else { check_coverage(table, kind, source, at) }
}

fn check_entries(table: Table, kind: Kind, wanted: Wanted, source: Str, at: Str) -> List<Problem> {
  claim result.is_empty() == every key, value in table {
    typing.is_key_of(key, kind) and conforms(value, wanted.as_shape())
  }

  var problems = List<Problem>()
  for key, value in table {
    if not can_occur(key, kind) {
      problems += problem(at, :never_equal(source, kind.outline(), :text(key)))
    }

    if wanted.mismatch(value) is some(mismatch) {
      problems += problem(at, :entry_misfit(key, mismatch))
    }
  }

  problems
}

// Whether some value of this kind is looked up by this key.
fn can_occur(key: Str, kind: Kind) -> Bool {
  claim result == typing.is_key_of(key, kind)

  match kind {
    :one_of(options) => options.has(key)
    :boolean => key is "true" | "false"
    :integer => json.Number.of(key) is some(number) and is_integer(number) and key != "-0"
    :decimal_text => shapes.is_decimal_text(key)
    else => true
  }
}

// Checks that the table has an entry for every value of this kind.
fn check_coverage(table: Table, kind: Kind, source: Str, at: Str) -> List<Problem> {
  claim result.is_empty() == typing.covers(table, kind)

  keys: List<Text> = match kind {
    :one_of(options) => options.keys()
    :boolean => ["true", "false"]
    else => return problem(at, :open_lookup(source))
  }

  unlisted = keys.filter(key => not table.has(key))
  if unlisted.is_empty() { [] } else { problem(at, :keys_unlisted(source, unlisted)) }
}

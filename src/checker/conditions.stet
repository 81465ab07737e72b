// Checks that a condition is about real fields, and can pass.
part of checker

fn check_condition(condition: Condition, scope: Scope, at: Str) -> List<Problem> {
  claim result.is_empty() == typing.is_testable(condition, scope)

  match condition {
    :present(path) => if scope.find(path) is none {
      problem(at, :unknown_source(path_text(path)))
    } else {
      []
    }
    :equals(path, value) => {
      source = path_text(path)
      found = scope.find(path) else return problem(at, :unknown_source(source))
      kind = found.shape.kind
      if kind is :list(_) | :record(_) {
        return problem(at, :not_comparable(source, kind.outline()))
      }

      // A test that can never pass is nearly always a misspelling.
      if not can_equal(kind, value) {
        return problem(at, :never_equal(source, kind.outline(), value))
      }

      []
    }
    :negated(inner) => check_condition(inner, scope, at)
    :all_of(parts) | :any_of(parts) => {
      var problems = List<Problem>()
      for part in parts { problems += check_condition(part, scope, at) }
      problems
    }
  }
}

fn can_equal(kind: Kind, value: Tree) -> Bool {
  claim result == typing.may_equal(kind, value)

  match (kind, value) {
    (:integer, :number(number)) => numbers.is_whole(number)
    (:decimal, :number(_)) => true
    else => mismatches.find_kind_mismatch(value, kind) is none
  }
}

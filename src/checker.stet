// Finds the problems with a mapping. Each function is told the shape that the target wants, and
// `at`, the place in the target that its problems are about.
part checker/conditions, checker/fitting, checker/rules, checker/tables, checker/values

import json { Tree }
import ./mismatches
import ./numbers
import ./origins { Origin }
import ./places { any_item_place, field_place, item_place, operand_place, path_text }
import ./problems { Problem, Reason }
import ./scopes { Found, Scope }
import ./shapes { Kind, Schema, Shape, is_integer, required }
import ./specs/typing
import ./specs/validity { conforms }
import ./syntax { Condition, Count, Expression, FieldCopy, FieldPath, PerItem, Rule, Table }
import ./wants { Wanted, WantedKind }

// Checks the rules that build one record.
pub fn check_record(rules: [Rule], schema: Schema, scope: Scope, at: Str) -> List<Problem> {
  claim result.is_empty() == typing.builds(rules, schema, scope)

  check_rules(rules, schema, scope, at) + check_filled(schema, always_written(rules), at)
}

fn problem(at: Str, take reason: Reason) -> List<Problem> { [Problem { at, reason }] }

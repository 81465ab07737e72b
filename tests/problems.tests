// Tests that a problem tells the truth about the target, which no claim covers.
import mappings { Outline, Problem }
import ./support/helpers { order, problems_found }

// What a problem says that its place has to hold, if it says.
fn demand(problem: Problem) -> Outline? {
  match problem.reason {
    :source_misfit(_, _, wanted) | :built_misfit(_, wanted) => wanted
    :constant_misfit(mismatch) | :entry_misfit(_, mismatch) => if mismatch.at == ""
        and mismatch.fault is :expected(wanted) {
      wanted
    } else {
      none
    }
    else => none
  }
}

test "a problem asks of a place in the target just what the target's schema does" {
  shape = each(`"text"`, `"scalar?"`, `"integer"`, `{"list": "text"}`, `{"record": {}}`)
  target = mappings.read_schema("\{\"x\": {shape}}")
  inner = each(
    `"id"`,
    `"buyer"`,
    `"lines"`,
    `["buyer"]`,
    `{"constant": true}`,
    `{"fields": []}`,
    `{"join": []}`,
    `{"number": "note"}`,
    `{"count": "tags"}`,
    `{"first": "lines"}`,
    `{"flatten": "lines"}`,
    `{"sum": "lines"}`,
    `{"lookup": "is_gift", "table": {"true": 1, "false": []}}`,
    `{"each": "lines", "as": "line", "item": "line"}`,
  )
  outer = each(
    `"join": `,
    `"number": `,
    `"first": `,
    `"flatten": `,
    `"sum": `,
    `"from": "note", "fallback": `,
    `"if": {"present": "note"}, "then": `,
    `"each": "lines", "as": "line", "item": `,
  )

  kind = target["x"].kind
  rules = mappings.read_rules(`[{"to": "x", ` + outer + inner + "}]")
  for problem in problems_found(mappings.read_schema(order), target, rules) {
    wanted = demand(problem) else continue
    if problem.at == "x" { expect wanted == kind.outline() }
    if problem.at is "x[]" | "x[0]" { expect kind is :list(item) and wanted == item.kind.outline() }
  }
}

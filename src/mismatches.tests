import ./shapes { required }

fn optional(take kind: Kind) -> Shape { Shape { kind, is_optional: true } }

fn mismatch_in(document: Str, shape: Shape) -> Text {
  mismatch = find_mismatch(json.parse(document).tree(), shape) else return "valid"
  "{mismatch}"
}

fn order() -> Shape {
  line: Schema = Map.of_pairs([("sku", required(:text)), ("note", optional(:text))])
  required(:record(Map.of_pairs([
    ("id", required(:integer)),
    ("lines", required(:list(required(:record(line))))),
  ])))
}

test "each kind accepts its own values and no others" {
  values = [`"a"`, `"b"`, `7`, `1.5`, `true`, `[]`, `{}`, `null`]
  cases: List<(Kind, List<Str>)> = [
    (:text, [`"a"`, `"b"`]),
    (:integer, [`7`]),
    (:decimal, [`7`, `1.5`]),
    (:decimal_text, []),
    (:number, [`7`, `1.5`]),
    (:boolean, [`true`]),
    (:scalar, [`"a"`, `"b"`, `7`, `1.5`, `true`]),
    (:one_of(Set.of(["a"])), [`"a"`]),
    (:list(required(:text)), [`[]`]),
    (:record(Map()), [`{}`]),
  ]

  for (kind, accepted) in cases {
    expect values.filter(value => mismatch_in(value, required(kind)) == "valid") == accepted
    expect mismatch_in(`null`, optional(kind)) == "valid"
  }
}

test "an integer has any size, and no fraction or exponent" {
  expect mismatch_in(each(`-0`, `-12`, `123456789012345678901234567890`), required(:integer))
    == "valid"
  expect mismatch_in(each(`1.0`, `1e2`, `1E-2`), required(:integer))
    == "the value must be an integer"
}

test "an optional field may be missing or null" {
  document = `{"id": 1, "lines": [{"sku": "a"}, {"sku": "b", "note": null}]}`
  expect mismatch_in(document, order()) == "valid"
}

test "a mismatch says where it is" {
  expect mismatch_in(`{"id": 1, "lines": [{"sku": "a"}, {}]}`, order())
    == "lines[1].sku is required"
  expect mismatch_in(`{"id": 1, "lines": [null]}`, order()) == "lines[0] is required"
  expect mismatch_in(`{"id": "1", "lines": []}`, order()) == "id must be an integer"
  expect mismatch_in(`{"id": 1, "lines": [], "x": 1}`, order()) == "x isn't in the schema"
  expect mismatch_in(`[]`, order()) == "the value must be a record"
}

test "a mismatch names ten options, and counts the rest" {
  (count, rest) = each((10, ""), (11, " and 1 more"))
  expect mismatch_in(`1`, required(:one_of(Set.of(List.filled_by(count, i => "{i}")))))
    == `the value must be one of "0", "1", "2", "3", "4", "5", "6", "7", "8", "9"` + rest
}

test "a mismatch says what each kind has to be" {
  (kind, wanted): (Kind, Str) = each(
    (:text, "text"),
    (:integer, "an integer"),
    (:decimal, "a decimal"),
    (:decimal_text, "decimal text"),
    (:number, "a number"),
    (:boolean, "a boolean"),
    (:scalar, "text, a number or a boolean"),
    (:list(required(:text)), "a list"),
  )
  expect mismatch_in(`{}`, required(kind)) == "the value must be {wanted}"
}

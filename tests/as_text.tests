// Writes random samples in README.md's format, to test that nothing changes on the way through JSON
// text, which the proofs don't cover.
import json
import mappings
import ./support/helpers { checked }
import ./support/samples { try_samples }
import ./support/writing { rules_json, schema_json }

test "a mapping and a document that are written as JSON give the same result" {
  try_samples(each(10, 11), (sample, mapping, document, edit _) => {
    source = schema_json(sample.source).json()
    expect mappings.read_schema(source) == sample.source

    reread = checked(schema_json(sample.target).json(), rules_json(sample.rules).json(), source)
    expect json.parse(reread.convert_json(document.json())).tree() == mapping.convert(document)
    expect reread.unused_fields() == mapping.unused_fields()
  })
}

test "the samples that pass the check have many copies, and many of each kind of value" {
  keys: List<Str> = ["lookup", "join", "each", "number", "count", "first", "flatten", "sum", "copy"]
  var seen = List.filled(keys.size, 0), item_copies = 0
  try_samples(each(1, 2, 3), (sample, _, _, edit _) => {
    text = rules_json(sample.rules).json()
    for index, key in keys {
      if text.contains("\"{key}\":") { seen[index] += 1 }
    }

    if text.contains(`"item":{"fields":[{"copy":`) { item_copies += 1 }
  })

  expect seen.all(count => count > 40) and item_copies > 40
}

import json { Tree }
import mappings { Kind }
import random { Rng }
import ./support/helpers { checked }
import ./support/samples { try_samples }

test "a listed field is kept in its place, even if it's optional, null or of the wrong type" {
  source =
    `{"a": "text?", "b": "text?", "c": {"record": {"d": "text?"}, "optional": true}, "e": "text?"}`
  document = json.parse(`{"c": {"x": 1, "d": [{"y": 2}]}, "c.d": 3, "b": null, "a": " f"}`).tree()
  expect checked(`{}`, `[]`, source).without_unknown_fields(document).json()
    == `{"c":{"d":[{"y":2}]},"b":null,"a":" f"}`
}

fn maybe_add_unknown(edit rng: Rng, edit record: Tree, known: [Text]) {
  name = samples.any_name(edit rng)
  if not known.has(name) {
    _ = record.put(name, if rng.below(2) == 0 { :null } else { :text(name) })
  }
}

// Scatters unknown fields through a value's records.
pub fn padded(edit rng: Rng, value: Tree, kind: Kind) -> Tree {
  match (value, kind) {
    (:list(items), :list(shape)) => :list(items.map(item => padded(edit rng, item, shape.kind)))
    (:object(fields), :record(schema)) => {
      var record = json.from_members([])
      maybe_add_unknown(edit rng, edit record, schema.keys())
      for index, name in fields.names {
        _ = record.put(name, padded(edit rng, fields.values[index], schema[name].kind))
        maybe_add_unknown(edit rng, edit record, schema.keys())
      }

      record
    }
    else => value
  }
}

test "dropping the unknown fields that were added to a valid source gives it back" {
  try_samples(each(12, 13), (sample, mapping, document, edit rng) => {
    expect mapping.without_unknown_fields(document) == document
    expect mapping.without_unknown_fields(padded(edit rng, document, :record(sample.source)))
      == document
  })
}

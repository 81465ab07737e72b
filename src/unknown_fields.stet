// Drops the fields that a schema doesn't list.
import json { Tree }
import ./shapes { Kind }
import ./specs/validity { field_of, has, is_known_part }

// Copies a value without the fields that its kind doesn't list. Any other mismatch is left in it.
pub fn known_part(value: Tree, kind: Kind) -> Tree {
  claim is_known_part(result, value, kind)

  match (value, kind) {
    (:list(items), :list(shape)) => :list(items.map(item => known_part(item, shape.kind)))
    (:object(fields), :record(schema)) => {
      var record = json.from_members([])
      for index, name in fields.names {
        invariant record is :object(_)
        invariant every other: Text {
          has(record, other) == (fields.names[..index].has(other) and schema.has(other))
        }

        invariant every other, wanted in schema {
          if has(record, other) {
            is_known_part(field_of(record, other), field_of(value, other), wanted.kind)
          }
        }

        shape = schema.get(name) else continue
        _ = record.put(name, known_part(fields.values[index], shape.kind))
      }

      record
    }
    else => value
  }
}

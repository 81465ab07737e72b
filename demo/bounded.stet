import mappings
import tasks

// Stops the conversion, and fails with a StopReport, after a second of work or at about 64 MB.
pub fn convert_bounded(mapping: mappings.Mapping, document: [u8]) -> Text {
  limits = tasks.Limits { cpu: :total(1s), memory: 64 << 20 }
  tasks.isolated(limits, f: () => mapping.convert_json(document))
}

fn main() {
  source = mappings.read_schema(`{"version": "number", "lines": {"list": "integer"}}`)
  target = mappings.read_schema(`{"items": {"list": "integer"}}`)
  rules = mappings.read_rules(`
    [{"to": "items", "each": "lines", "as": "l", "where": {"field": "version", "equals": 2}, "item": "l"}]
    `)
  mapping = mappings.check(source, target, rules)

  costly = `{"version":` + "7".repeat(200_000) + `,"lines":[1` + ",1".repeat(99_999) + "]}"
  for document in [costly, `{"version":2,"lines":[1,2]}`] {
    answer = convert_bounded(mapping, document) catch tasks.StopReport(_) { "Stopped" }
    Console.print(answer)
  }
}

import mappings

fn main() {
  source =
    mappings.read_schema(`{"first": "text", "last": "text", "phone": "text?", "age": "integer"}`)
  target = mappings.read_schema(`{"name": "text", "phone": "text"}`)
  rules = mappings.read_rules(`
    [
      {"to": "name", "join": ["first", "last"], "with": " "},
      {"to": "phone", "from": "phone", "fallback": {"constant": "unknown"}}
    ]
    `)

  mapping = mappings.check(source, target, rules)
  Console.print(mapping.convert_json(`{"first": "Ada", "last": "Byron", "age": 36}`))
  Console.print("Unused: {mapping.unused_fields().join(", ")}")
}

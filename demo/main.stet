// Turns a shop's order into a warehouse's shipment, and then shows a draft that the check refuses.
import mappings

const order_schema: [u8] = embed "order.schema.json"
const shipment_schema: [u8] = embed "shipment.schema.json"
const rules: [u8] = embed "rules.json"

const order = `
  {
    "id": 1042,
    "status": "paid",
    "buyer": {"first": "Ada", "last": "Byron"},
    "shipping": {"city": "Leeds"},
    "lines": [{"sku": "MUG-1", "count": 2, "price": 7.50}]
  }
  `

const draft = `
  [
    {"to": "reference", "from": "id"},
    {"to": "is_released", "lookup": "status", "table": {"paid": true}},
    {"to": "city", "from": "shipping.city"},
    {"to": "city", "constant": "York"},
    {"to": "recipient", "fields": [
      {"to": "name", "from": "buyer.name"},
      {"to": "phone", "from": "buyer.phone"}
    ]},
    {"to": "parcels", "constant": []}
  ]
  `

fn main() {
  source = mappings.read_schema(order_schema)
  target = mappings.read_schema(shipment_schema)

  // Check once, when the program starts, and then convert any number of documents.
  mapping = mappings.check(source, target, mappings.read_rules(rules))
  Console.print(mapping.convert_json(order))
  Console.print("Unused: {mapping.unused_fields().join(", ")}")

  _ = mappings.check(source, target, mappings.read_rules(draft)) catch mappings.Refused(refused) {
    Console.print("The draft is refused:\n{refused}")
    return
  }
}

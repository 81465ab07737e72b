[
  {"to": "reference", "join": [{"constant": "WEB-"}, "id"]},
  {"to": "is_released", "lookup": "status", "table": {"open": false, "paid": true}},
  {
    "when": {"present": "shipping"},
    "then": [{"to": "method", "constant": "post"}, {"to": "city", "from": "shipping.city"}],
    "else": [{"to": "method", "constant": "pickup"}]
  },
  {"to": "recipient", "fields": [
    {"to": "name", "join": ["buyer.first", "buyer.last"], "with": " "},
    {"to": "phone", "from": "buyer.phone", "fallback": {"constant": "unknown"}}
  ]},
  {"to": "parcels", "each": "lines", "as": "line", "item": {"fields": [
    {"to": "code", "from": "line.sku"},
    {"to": "quantity", "from": "line.count"}
  ]}}
]

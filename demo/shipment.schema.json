{
  "reference": "text",
  "is_released": "boolean",
  "method": {"one_of": ["post", "pickup"]},
  "city": "text?",
  "recipient": {"record": {"name": "text", "phone": "text"}},
  "parcels": {"list": {"record": {"code": "text", "quantity": "integer"}}}
}

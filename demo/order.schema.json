{
  "id": "integer",
  "status": {"one_of": ["open", "paid"]},
  "coupon": "text?",
  "buyer": {"record": {"first": "text", "last": "text", "phone": "text?"}},
  "shipping": {"record": {"city": "text", "zip": "text?"}, "optional": true},
  "lines": {"list": {"record": {"sku": "text", "count": "integer", "price": "number"}}}
}

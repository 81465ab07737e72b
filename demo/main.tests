import system { FakeLog, FakeStdout }

test "the demo converts its order, and says what's wrong with its draft" {
  var stdout = FakeStdout.new()
  code = with Console = edit stdout, Log = FakeLog.new() { main() }
  expect code == 0
  expect stdout.out.utf8_lossy().lines() == [
    `{"reference":"WEB-1042","is_released":true,"method":"post","city":"Leeds",`
      + `"recipient":{"name":"Ada Byron","phone":"unknown"},`
      + `"parcels":[{"code":"MUG-1","quantity":2}]}`,
    "Unused: coupon, shipping.zip, lines[].price",
    "The draft is refused:",
    "reference: must be text, but id is an integer",
    `is_released: the table needs a fallback, or an entry for status being "open"`,
    "city: may be written twice",
    "recipient.name: buyer.name isn't in the source's schema",
    "recipient.phone: buyer.phone may be absent, so it needs a guard or a fallback",
    "method: is required, but isn't always written",
  ]
}

import system { FakeLog, FakeStdout }

const readme: [u8] = embed "../README.md"

test "the order is converted, and README.md shows what's printed" {
  var stdout = FakeStdout.new()
  code = with Console = edit stdout, Log = FakeLog.new() { main() }
  expect code == 0
  expect stdout.out.utf8_lossy().lines() == [
    `{"mobile":"2","lines":3,"gifts":1,"total":15.00,"codes":["X","Y","Z"]}`,
    "Unused: lines[].sku",
  ]
  expect readme.contains(concat(["```\n", stdout.out, "```\n"]))
}

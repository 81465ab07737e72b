import system { FakeLog, FakeStdout }

const readme: [u8] = embed "../README.md"

test "the person is converted, and README.md shows what's printed" {
  var stdout = FakeStdout.new()
  code = with Console = edit stdout, Log = FakeLog.new() { main() }
  expect code == 0
  expect stdout.out.utf8_lossy().lines()
    == [`{"name":"Ada Byron","phone":"unknown"}`, "Unused: age"]
  expect readme.contains(concat(["```\n", stdout.out, "```\n"]))
}

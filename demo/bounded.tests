import sim
import system { FakeLog, FakeStdout }

test "the costly document is stopped, and the next one is converted" {
  sim.allow_panics(1)
  var stdout = FakeStdout.new()
  code = with Console = edit stdout, Log = FakeLog.new() { main() }
  expect code == 0
  expect stdout.out.utf8_lossy().lines() == ["Stopped", `{"items":[1,2]}`]
}

import system { FakeEnv, FakeLog, FakeStdout }

test "the demo translates a pattern for each of its targets" {
  var stdout = FakeStdout.new()
  env = FakeEnv { arguments: ["%-d de %b"], trusts_arguments: true }
  code = with Console = edit stdout, Env = env, Log = FakeLog.new() { main() }
  expect code == 0
  expect stdout.out.utf8_lossy().lines() == [
    "%-d de %b",
    "  Java    exact  d 'de' MMM",
    "  Go      exact  2 de Jan",
    "  Day.js  exact  D [de] MMM",
  ]
}

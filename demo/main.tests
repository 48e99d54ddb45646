import system { FakeEnv, FakeLog, FakeStdout }

fn printed_for(pattern: Str) -> List<Text> {
  var stdout = FakeStdout.new()
  env = FakeEnv { arguments: [pattern], trusts_arguments: true }
  code = with Console = edit stdout, Env = env, Log = FakeLog.new() { main() }
  expect code == 0
  stdout.out.utf8_lossy().lines().map(line => "{line}")
}

test "the demo translates a pattern for each of its targets" {
  expect printed_for("%-d de %b") == [
    "%-d de %b",
    "  Java    exact  d 'de' MMM",
    "  Go      exact  2 de Jan",
    "  Day.js  exact  D [de] MMM",
  ]
}

test "the demo shows parts just where they save something" {
  expect printed_for("%Y.mp4") == [
    "%Y.mp4",
    "  Java    exact  yyyy.'mp'4",
    "  Go      lossy  2006.mp",
    `    warning: left out the text "4", which the target would misread`,
    `  Go      exact  in parts: pattern "2006", text ".mp4"`,
    "  Day.js  exact  YYYY.[mp]4",
  ]

  expect not printed_for(each("%Y %k", "at %c")).any(line => line.contains("in parts"))
}

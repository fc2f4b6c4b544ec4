// Runs the demo, with and without colors.

import system { FakeEnv, FakeLog, FakeStdout }

fn output(arguments: [Text]) -> Text {
  var stdout = FakeStdout.new()
  code = with Console = edit stdout, Log = FakeLog.new(), Env = FakeEnv { arguments } { main() }
  expect code == 0
  stdout.out.utf8_lossy()
}

test "the demo flags both repeated words and the type error" {
  plain = output([])
  expect plain.count("is repeated") == 2
  expect plain.contains("3 +     The café opens")
  expect plain.contains("|     ------ because this is")
}

test "colors change nothing else" {
  var stripped = output(["--color"])
  expect stripped.contains("\u{1b}[31mthis is Text\u{1b}[0m")
  for code in [0, 31, 32, 33, 34] { stripped = stripped.replace("\u{1b}[{code}m", "") }
  expect stripped == output([])
}

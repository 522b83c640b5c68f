import system { FakeEnv, FakeLog, FakeStdout }

// Returns the exit code, and what was printed.
fn run(arguments: List<Text>) -> (u8, Text) {
  var stdout = FakeStdout.new()
  code = with Console = edit stdout, Log = FakeLog.new(), Env = FakeEnv { arguments } { main() }
  (code, stdout.out.utf8_lossy())
}

test "a mistyped number of frames is refused" { expect run(["1000", "1O0", "100"]) == (2, "") }

test "a size that isn't a whole number from 1 up is refused" {
  expect run([each("1e6", "1,000,000", "0"), "1", "1"]) == (2, "")
}

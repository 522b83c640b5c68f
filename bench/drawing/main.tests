import system { FakeEnv, FakeLog, FakeStdout }

// Returns the exit code, and what was printed.
fn run(arguments: List<Text>) -> (u8, Text) {
  var stdout = FakeStdout.new()
  code = with Console = edit stdout, Log = FakeLog.new(), Env = FakeEnv { arguments } { main() }
  (code, stdout.out.utf8_lossy())
}

test "a mistyped number of frames is refused" { expect run(["1000", "1O0", "100"]) == (2, "") }

test "a size that isn't a whole number from 1 up is refused" {
  expect run([each("1e6", "1,000,000", "0"), "1", "1"]) == (2, "")
}

type Small = Int where -2 <= it <= 12
type Argument = number(Small) | word(Text)

fn Argument.text(self) -> Text {
  match self {
    :number(number) => "{number}"
    :word(word) => "{word}x"  // The x keeps it from being a number.
  }
}

test "it runs the load that was asked for, or refuses" (three: [Argument; 3], more: Argument) {
  arguments = (three[..] + [more]).first_items(each(0..=4))
  (code, printed) = run(arguments.map(argument => argument.text()))
  if arguments is [:number(size), :number(0..=12), :number(0..=12)] and size >= 1 {
    counts = (try printed.cut(']').0.strip_prefix("[")).split(',')
    expect code == 0 and counts.filter_map(count => count.trim().to_int()).sum() == size
  } else {
    expect code == 2 and printed == ""
  }
}

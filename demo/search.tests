import system { FakeEnv, FakeLog, FakeStdin, FakeStdout }

test "the demo searches by a name, by a key and a value, or by both, and takes a limit" {
  (arguments, expected) = each(
    ("Order", "line 1: sure\nline 3: sure\n"),
    ("id 7", "line 1: sure\nline 2: sure\nline 3: possible\n"),
    ("Order id 7", "line 1: sure\nline 3: possible\n"),
    ("--limit 14 id 7", "line 1: possible\nline 2: sure\nline 3: possible\n"),
  )

  var stdout = FakeStdout.new()
  code = with Stdin = FakeStdin.new("INFO Order(id=7)\nINFO id=7\nINFO Order(id=7\n"),
      Env = FakeEnv { arguments: arguments.words().map(word => copy word) },
      Console = edit stdout,
      Log = FakeLog.new() {
    main()
  }

  expect code == 0 and stdout.out.utf8_lossy() == expected
}

fn expect_refused(arguments: Str, input: [u8], reason: Str) {
  var log = FakeLog.new()
  code = with Stdin = FakeStdin.new(input),
      Env = FakeEnv { arguments: arguments.words().map(word => copy word) },
      Console = FakeStdout.new(),
      Log = edit log {
    main()
  }

  expect code == 1 and log.lines.any(line => line.contains(reason))
}

test "the demo refuses arguments that it can't use" {
  arguments = each("", "a b c d", "--limit x Order", "--limit -1 Order")
  expect_refused(arguments, "INFO Order(id=7)\n", "usage")
}

test "the demo refuses a log that isn't UTF-8" { expect_refused("Order", [0xff], "not_utf8") }

import system { FakeLog, FakeStdin, FakeStdout }

test "the demo indents its input" {
  var stdout = FakeStdout.new()
  code = with Stdin = FakeStdin.new("Order(items=[1])\n"),
      Console = edit stdout,
      Log = FakeLog.new() {
    main()
  }

  expect code == 0
  expect stdout.out.utf8_lossy() == "Order(\n  items=[1]\n)\n"
}

test "a byte that isn't UTF-8 is replaced" {
  var stdout = FakeStdout.new()
  code = with Stdin = FakeStdin.new(['[', 'a', 0xff, ']']),
      Console = edit stdout,
      Log = FakeLog.new() {
    main()
  }

  expect code == 0 and stdout.out == "[a\u{fffd}]\n".bytes
}

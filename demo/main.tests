import system { FakeLog, FakeStdin, FakeStdout }

test "the demo indents its input" {
  var stdout = FakeStdout.new()
  code = with Stdin = FakeStdin.new("Order(items=[1])\n"),
      Console = edit stdout,
      Log = FakeLog.new() {
    main()
  }

  expect code == 0
  expect stdout.out.utf8_lossy() == "Order(\n  items=[1]\n)\n"
}

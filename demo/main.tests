import system { FakeLog, FakeStdout }

test "a small margin takes Cedar from nothing to its promised share" {
  var stdout = FakeStdout.new()
  _ = with Console = edit stdout, Log = FakeLog.new() { main() }
  printed = stdout.out.utf8_lossy()
  cedar = printed.lines().filter(line => line.contains("Cedar was promised"))
  expect cedar == [
    "  Cedar was promised 20.0% and got 0.0%, a shortfall of 342.66",
    "  Cedar was promised 20.0% and got 20.0%, a shortfall of 0.06",
  ]
}

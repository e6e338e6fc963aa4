import system { FakeLog, FakeStdout }

test "the demo prints three pages, and the promotions that didn't fit" {
  var stdout = FakeStdout.new()
  code = with Console = edit stdout, Log = FakeLog.new() { main() }
  expect code == 0
  expect stdout.out.utf8_lossy().lines() == [
    "post 1, suggestion 1, notice 1, post 2, promotion 1, post 3, post 4, suggestion 2",
    "post 5, post 6, promotion 2, suggestion 3, post 7, post 8, post 9, post 10",
    "promotion 3, post 11, post 12",
    "Left over: promotion 4, promotion 5, promotion 6",
  ]
}

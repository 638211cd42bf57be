import system { FakeLog, FakeStdout }

test "the demo finds the millionth tree, and shares out the gardens" {
  var stdout = FakeStdout.new()
  expect (with Console = edit stdout, Log = FakeLog.new() { main() }) == 0
  expect stdout.out.utf8_lossy().lines().first_items(4) == [
    "2499543 trees fit inside the fence, and 2001 on it",
    "the millionth is in row 514, column 108, at (1095, 6682/5)",
    "west has 104, east has 88 and the pond covers 52",
    "wwwwwwEEEEEEEEEEEEEEEEEE.....oooo..",
  ]
}

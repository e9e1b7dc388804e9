test "a code isn't given out again until an hour after its meeting ends" {
  var board = Switchboard.new()
  code = Code.new(0, 1, 2, 3)
  start = Clock.monotonic()
  expect board.open(code, "old") == :opened
  board.forget_old(start + 2h)
  expect board.open(code, "new") == :taken

  board.end(code, start + 2h)
  board.forget_old(start + 3h - 1ms)
  expect board.open(code, "new") == :taken
  expect not board.is_waiting(code)

  board.forget_old(start + 3h)
  expect board.open(code, "new") == :opened
  expect board.counts("old") is none  // The old ticket doesn't lead to the code's new meeting.
}

test "a full switchboard refuses a new meeting until it has forgotten one" {
  var board = Switchboard.new()
  for n in 0..max_meetings {
    expect board.open(Code.new(0, n / 251 / 251, n / 251 % 251, n % 251), "{n}") == :opened
  }

  expect board.open(Code.new(1, 0, 0, 0), "new") == :full
  board.end(Code.new(0, 0, 0, 0), Clock.monotonic())
  board.forget_old(Clock.monotonic() + 1h)
  expect board.open(Code.new(1, 0, 0, 0), "new") == :opened
}

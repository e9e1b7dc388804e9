test "a code isn't given out again until an hour after its meeting ends" {
  var board = Switchboard.new()
  code = Code.new(0, 1, 2, 3)
  start = Clock.monotonic()
  expect board.open(code, "old") == :opened
  board.forget_old(start + 2h)
  expect board.open(code, "new") == :taken

  board.end(code, start + 2h)
  board.forget_old(start + 3h - 1ms)
  expect board.open(code, "new") == :taken
  expect not board.is_waiting(code)

  board.forget_old(start + 3h)
  expect board.open(code, "new") == :opened
  expect board.counts("old") is none  // The old ticket doesn't lead to the code's new meeting.
}

test "a code that differs from another in just two words waits until that one is forgotten" {
  var board = Switchboard.new(), neighbors = List<Code>()
  code = Code.new(0, 0, 0, 0)
  for i in 0..4 {
    for j in 0..i {
      for n in 1..251 * 251 {
        var chosen = [0; 4]
        chosen[i] = n / 251
        chosen[j] = n % 251
        other = Code.new(chosen[0], chosen[1], chosen[2], chosen[3])
        if other.words.count(word => word != 0) == 2 { neighbors.push(other) }
      }
    }
  }

  expect Set.of(neighbors).size == 2500
  start = Clock.monotonic()
  expect board.open(code, "old") == :opened
  for other in neighbors { expect board.open(other, "new") == :taken }

  board.end(code, start)
  board.forget_old(start + 1h - 1ms)
  for other in neighbors { expect board.open(other, "new") == :taken }

  for other in neighbors {
    board.forget_old(start + 1h)
    expect board.open(other, "new") == :opened
    board.end(other, start)
  }
}

// The fourth word is a second check word, so any two of these differ in at least three words.
fn spaced_code(n: Int) -> Code {
  (a, b, c) = (n / 251 / 251, n / 251 % 251, n % 251)
  Code.new(a, b, c, (a + b + c) % 251)
}

test "a full switchboard refuses a new meeting until it has forgotten one" {
  var board = Switchboard.new()
  for n in 0..max_meetings { expect board.open(spaced_code(n), "{n}") == :opened }

  expect board.open(spaced_code(max_meetings), "new") == :full
  board.end(spaced_code(0), Clock.monotonic())
  board.forget_old(Clock.monotonic() + 1h)
  expect board.open(spaced_code(max_meetings), "new") == :opened
}

// The meetings that all connections share. A meeting begins when an opener is given a code.
//
// This is edited in place, so a panic here would end the server.
must not panic

import ./code { Code }

pub shared port Board = Switchboard { open, end }

pub type Stage = waiting

pub data Meeting { stage: Stage = :waiting }

pub type Switchboard { meetings: Map<Code, Meeting> = Map() }

pub fn Switchboard.new() -> Switchboard { Switchboard {} }

// Begins a meeting, or returns false if the code is taken.
pub fn Switchboard.open(edit self, code: Code) -> Bool {
  if @meetings.has(code) { return false }
  @meetings[code] = Meeting {}
  true
}

pub fn Switchboard.end(edit self, code: Code) { @meetings.swap_remove(code) }

test "a code is given to one opener at a time" {
  var board = Switchboard.new()
  code = Code.new(0, 1, 2, 3)
  expect board.open(code)
  expect not board.open(code)
}

// The line that a caller begins with, and the lines that answer it.
import ./code { Code, code_length }
import ./pieces { Cuts, Pieces, Reading, is_grouping, run_together }
import ./switchboard { Counts, Flow, FlowState, Ticket }
import ./words { Word }

pub const max_line_size = 256

pub type Request = open | join(typed: Pieces) | counts(Ticket)

pub type Refusal =
  | bad_request
  | unknown_word(position: Int)
  | misheard
  | no_such_code
  | no_such_ticket
  | too_many_guesses(wait_seconds: Int)
  | too_many_codes(wait_seconds: Int)
  | expired
  | busy
  | shutting_down

pub fn parse_request(line: [u8]) -> Request {
  parts = line.utf8_lossy().lower_ascii().replace("-", " ").words().map(part => "{part}")
  match parts {
    ["open"] => :open
    ["join", ..] => :join(Pieces.of(copy parts[1..]) else fail Refusal.bad_request)
    ["counts", ticket] => :counts(ticket)
    else => fail Refusal.bad_request
  }
}

spec fn is_right_except(wrong: Int, typed: [Text], cuts: Cuts, meant: Code) -> Bool {
  is_grouping(cuts, typed.size) and every i in 0..code_length {
    i == wrong or words.recognize(run_together(typed, cuts, i)) == meant.words[i]
  }
}

// Returns the code that a joiner's words stand for.
pub fn read_code(typed: Pieces) -> Code {
  // Whatever was typed for one word, the other four can only lead to the code that was meant.
  claim every meant: Code {
    every cuts: Cuts {
      every wrong in 0..code_length {
        if succeeds and is_right_except(wrong, typed, cuts, meant) { result == meant }
      }
    }
  }

  // A code is only accepted when all of its words are recognized.
  claim if succeeds {
    any cuts: Cuts { is_right_except(-1, typed, cuts, result) }
  }

  var reader = pieces.Reader.new()
  readings = pieces.groupings(typed.size).map(cuts => reader.read(typed, cuts))
  furthest = readings.max_by(reading => reading.find(none) else code_length)
    else panic("five to ten pieces have a grouping")

  var heard: [Word; code_length] = [0; code_length]
  for i in 0..code_length { heard[i] = furthest[i] else fail Refusal.unknown_word(i + 1) }

  if readings.any(reading => contradicts(reading, heard)) { fail Refusal.misheard }
  Code.from_words(heard) else fail Refusal.misheard
}

// Four words are enough to tell a code, so this reading may be another code with one word misheard.
fn contradicts(reading: Reading, heard: [Word; code_length]) -> Bool {
  reading.count(word => word is none) <= 1
    and [0, 1, 2, 3, 4].any(i => reading[i] is some(word) and word != heard[i])
}

pub fn counts_line(counts: Counts) -> Text {
  opener = describe(counts.from_opener, counts.is_over)
  joiner = describe(counts.from_joiner, counts.is_over)
  "counts opener {opener} joiner {joiner}\n"
}

fn describe(flow: Flow, is_over: Bool) -> Text {
  state: FlowState = if is_over and flow.state is :sending { :broken } else { flow.state }
  "{flow.bytes} {state.name}"
}

// The word after "error" is for programs, and the rest is for people.
pub fn Refusal.line(self) -> Text {
  reason: Text = match self {
    :bad_request => "bad-request say open, join and five words, or counts and a ticket"
    :unknown_word(position) => "unknown-word {position} ask for that word again"
    :misheard => "misheard a word is wrong or out of place, so ask for them all again"
    :no_such_code => "no-such-code nobody is waiting with that code"
    :no_such_ticket => "no-such-ticket it's wrong, or its counts have been forgotten"
    :too_many_guesses(seconds) => "too-many-guesses {seconds} wait that many seconds"
    :too_many_codes(seconds) => "too-many-codes {seconds} wait that many seconds"
    :expired => "expired nobody joined in time"
    :busy => "busy try again later"
    :shutting_down => "shutting-down try again later"
  }

  "error {reason}\n"
}

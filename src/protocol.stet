// The line that a caller begins with, and the lines that answer it.
import ./code { Code, code_length }
import ./switchboard { Counts, Flow, FlowState, Ticket }
import ./words { Word }

pub const max_line_size = 256

pub type Request = open | join(typed: [Text; code_length]) | counts(Ticket)

pub type Refusal =
  | bad_request
  | unknown_word(position: Int)
  | misheard
  | no_such_code
  | no_such_ticket
  | too_many_guesses(wait_seconds: Int)
  | too_many_codes(wait_seconds: Int)
  | expired
  | busy
  | shutting_down

pub fn parse_request(line: [u8]) -> Request {
  match line.utf8_lossy().lower_ascii().replace("-", " ").words().list() {
    ["open"] => :open
    ["join", a, b, c, d, e] => :join([a, b, c, d, e])
    ["counts", ticket] => :counts(ticket)
    else => fail Refusal.bad_request
  }
}

spec fn is_right_except(wrong: Int, typed: [Text; code_length], meant: Code) -> Bool {
  every i in 0..code_length { i == wrong or words.recognize(typed[i]) == meant.words[i] }
}

// Returns the code that a joiner's words stand for.
pub fn read_code(typed: [Text; code_length]) -> Code {
  // Whatever was typed for one word, the other four can only lead to the code that was meant.
  claim every meant: Code {
    every wrong in 0..code_length {
      if succeeds and is_right_except(wrong, typed, meant) { result == meant }
    }
  }

  // A code is accepted just when all of its words are recognized.
  claim if succeeds { is_right_except(-1, typed, result) }
  claim every meant: Code {
    if is_right_except(-1, typed, meant) { succeeds and result == meant }
  }

  var heard: [Word; code_length] = [0; code_length]
  for i in 0..code_length {
    heard[i] = words.recognize(typed[i]) else fail Refusal.unknown_word(i + 1)
  }

  Code.from_words(heard) else fail Refusal.misheard
}

pub fn counts_line(counts: Counts) -> Text {
  opener = describe(counts.from_opener, counts.is_over)
  joiner = describe(counts.from_joiner, counts.is_over)
  "counts opener {opener} joiner {joiner}\n"
}

fn describe(flow: Flow, is_over: Bool) -> Text {
  state: FlowState = if is_over and flow.state is :sending { :broken } else { flow.state }
  "{flow.bytes} {state.name}"
}

// The word after "error" is for programs, and the rest is for people.
pub fn Refusal.line(self) -> Text {
  reason: Text = match self {
    :bad_request => "bad-request say open, join and five words, or counts and a ticket"
    :unknown_word(position) => "unknown-word {position} ask for that word again"
    :misheard => "misheard a word is wrong or out of place, so ask for them all again"
    :no_such_code => "no-such-code nobody is waiting with that code"
    :no_such_ticket => "no-such-ticket it's wrong, or its counts have been forgotten"
    :too_many_guesses(seconds) => "too-many-guesses {seconds} wait that many seconds"
    :too_many_codes(seconds) => "too-many-codes {seconds} wait that many seconds"
    :expired => "expired nobody joined in time"
    :busy => "busy try again later"
    :shutting_down => "shutting-down try again later"
  }

  "error {reason}\n"
}

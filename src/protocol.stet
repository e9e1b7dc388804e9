// The line that a caller begins with, and the lines that answer it.
import ./pieces { Pieces }
import ./switchboard { Counts, Flow, FlowState, ResumeKey, Ticket }

pub const max_line_size = 256

pub type Request =
  | open(is_resumable: Bool)
  | join(typed: Pieces, is_resumable: Bool)
  | counts(Ticket)
  | resume(key: ResumeKey, received: Int)
  | quit(ResumeKey)

pub type Refusal =
  | bad_request
  | unknown_word(position: Int)
  | misheard
  | no_such_code
  | no_such_ticket
  | no_such_key
  | bad_offset
  | too_many_guesses(wait_seconds: Int)
  | too_many_codes(wait_seconds: Int)
  | expired
  | busy
  | shutting_down

pub fn parse_request(line: [u8]) -> Request {
  parts = line.utf8_lossy().lower_ascii().replace("-", " ").words().map(part => "{part}")
  match parts {
    ["open"] => :open(false)
    ["resumable", "open"] => :open(true)
    ["join", ..] => :join(Pieces.of(copy parts[1..]) else fail Refusal.bad_request, false)
    ["resumable", "join", ..] =>
      :join(Pieces.of(copy parts[2..]) else fail Refusal.bad_request, true)
    ["counts", ticket] => :counts(ticket)
    ["resume", key, digits] => :resume(key, parse_offset(digits, line))
    ["quit", key] => :quit(key)
    else => fail Refusal.bad_request
  }
}

fn parse_offset(digits: Str, line: [u8]) -> Int {
  // A hyphen counts as a space, but to read -4 as 4 would resume from the wrong byte.
  is_negative = line.words().last() is some(word) and word.starts_with("-")
  if is_negative or not digits.bytes.all(byte => byte.is_digit()) { fail Refusal.bad_request }

  // A number that's too large for an Int gets the same answer as the largest, since both are beyond
  // all that the relay may have sent.
  digits.to_int() else Int.max_value()
}

pub fn counts_line(counts: Counts) -> Text {
  opener = describe(counts.from_opener, counts.is_over)
  joiner = describe(counts.from_joiner, counts.is_over)
  "counts opener {opener} joiner {joiner}\n"
}

fn describe(flow: Flow, is_over: Bool) -> Text {
  state: FlowState = if is_over and flow.state is :sending { :broken } else { flow.state }
  "{flow.bytes} {state.name}"
}

// The word after "error" is for programs, and the rest is for people.
pub fn Refusal.line(self) -> Text {
  reason: Text = match self {
    :bad_request => "bad-request say open, join and five words, or counts and a ticket"
    :unknown_word(position) =>
      "unknown-word {position} ask for that word again, or type _ in place of one word"
    :misheard => "misheard a word is wrong or out of place, so ask for them all again"
    :no_such_code => "no-such-code nobody is waiting with that code"
    :no_such_ticket => "no-such-ticket it's wrong, or its counts have been forgotten"
    :no_such_key => "no-such-key it's wrong, or its meeting is over"
    :bad_offset => "bad-offset that's older than what's kept, or beyond what was passed on"
    :too_many_guesses(seconds) => "too-many-guesses {seconds} wait that many seconds"
    :too_many_codes(seconds) => "too-many-codes {seconds} wait that many seconds"
    :expired => "expired nobody joined in time"
    :busy => "busy try again later"
    :shutting_down => "shutting-down try again later"
  }

  "error {reason}\n"
}

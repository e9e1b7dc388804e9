// The line that a caller begins with, and the lines that answer it.
import ./code { Code, code_length, is_near }
import ./pieces { Cuts, Pieces, Reader, Reading, blank, is_cutting, is_grouping, word_at }
import ./switchboard { Counts, Flow, FlowState, ResumeKey, Switchboard, Ticket }
import ./words { Word }

pub const max_line_size = 256

pub type Request =
  | open(is_resumable: Bool)
  | join(typed: Pieces, is_resumable: Bool)
  | counts(Ticket)
  | resume(key: ResumeKey, received: Int)
  | quit(ResumeKey)

pub type Refusal =
  | bad_request
  | unknown_word(position: Int)
  | misheard
  | no_such_code
  | no_such_ticket
  | no_such_key
  | bad_offset
  | too_many_guesses(wait_seconds: Int)
  | too_many_codes(wait_seconds: Int)
  | expired
  | busy
  | shutting_down

pub fn parse_request(line: [u8]) -> Request {
  parts = line.utf8_lossy().lower_ascii().replace("-", " ").words().map(part => "{part}")
  match parts {
    ["open"] => :open(false)
    ["resumable", "open"] => :open(true)
    ["join", ..] => :join(Pieces.of(copy parts[1..]) else fail Refusal.bad_request, false)
    ["resumable", "join", ..] =>
      :join(Pieces.of(copy parts[2..]) else fail Refusal.bad_request, true)
    ["counts", ticket] => :counts(ticket)
    ["resume", key, digits] => :resume(key, parse_offset(digits, line))
    ["quit", key] => :quit(key)
    else => fail Refusal.bad_request
  }
}

fn parse_offset(digits: Str, line: [u8]) -> Int {
  // A hyphen counts as a space, but to read -4 as 4 would resume from the wrong byte.
  is_negative = line.words().last() is some(word) and word.starts_with("-")
  if is_negative or not digits.bytes.all(byte => byte.is_digit()) { fail Refusal.bad_request }
  digits.to_int() else Int.max_value()  // Either way, it's more than has been passed on.
}

// Whether every word but one is the code's own, or the blank.
spec fn is_right_except(wrong: Int, typed: Pieces, cuts: Cuts, meant: Code) -> Bool {
  is_cutting(cuts, typed.size) and keeps_blank_whole(typed, cuts) and every i in 0..code_length {
    i == wrong
      or word_at(typed, cuts, i) is :blank
      or word_at(typed, cuts, i) == :word(meant.words[i])
  }
}

spec fn keeps_blank_whole(typed: Pieces, cuts: Cuts) -> Bool {
  require is_cutting(cuts, typed.size)

  not typed.has(blank) or any i in 0..code_length { word_at(typed, cuts, i) is :blank }
}

spec fn has_no_blank_except(place: Int, typed: Pieces, cuts: Cuts) -> Bool {
  is_cutting(cuts, typed.size)
    and every i in 0..code_length { i == place or word_at(typed, cuts, i) is not :blank }
}

// Whether the cuts give at least four words, counting a blank, of which some aren't the code's.
spec fn is_rival(typed: Pieces, cuts: Cuts, heard: [Word; code_length]) -> Bool {
  is_cutting(cuts, typed.size)
    and keeps_blank_whole(typed, cuts)
    and every i in 0..code_length {
      every j in 0..i {
        word_at(typed, cuts, i) is not :unknown or word_at(typed, cuts, j) is not :unknown
      }
    }
    and any i in 0..code_length { word_at(typed, cuts, i) is :word(word) and word != heard[i] }
}

// Returns the code that a joiner's words stand for.
pub fn read_code(typed: Pieces) -> Code {
  // Whatever was typed for one word, even a blank, four others can only lead to the code that was
  // meant.
  claim every meant: Code {
    every cuts: Cuts {
      every wrong in 0..code_length {
        if succeeds
            and is_right_except(wrong, typed, cuts, meant)
            and has_no_blank_except(wrong, typed, cuts) {
          result == meant
        }
      }
    }
  }

  // With a blank among those four, it's at worst a near code, which can't be live beside that one.
  claim every meant: Code {
    every cuts: Cuts {
      every wrong in 0..code_length {
        if succeeds and is_right_except(wrong, typed, cuts, meant) { is_near(result, meant) }
      }
    }
  }

  // A code is accepted just when a grouping has all of its words, and there's no rival.
  claim if succeeds {
    any cuts: Cuts {
      is_grouping(cuts, typed.size) and is_right_except(-1, typed, cuts, result)
    }
  }

  claim if succeeds {
    every cuts: Cuts { not is_rival(typed, cuts, result.words) }
  }

  claim every meant: Code {
    every cuts: Cuts {
      if is_grouping(cuts, typed.size) and is_right_except(-1, typed, cuts, meant) {
        (succeeds and result == meant) or any other: Cuts { is_rival(typed, other, meant.words) }
      }
    }
  }

  // Five pieces have no rival.
  claim every meant: Code {
    if typed.size == code_length and is_right_except(-1, typed, [0, 1, 2, 3, 4, 5], meant) {
      succeeds and result == meant
    }
  }

  var reader = Reader.new()
  reading = read_five_words(typed, edit reader)

  // The grouping that was found is itself a rival to any code that it doesn't spell.
  prove every meant: Code {
    spells(reading, meant) or any other: Cuts { is_rival(typed, other, meant.words) }
  }

  heard = code_of(reading) else fail Refusal.misheard
  if has_rival(typed, heard.words, edit reader) { fail Refusal.misheard }
  prove every meant: Code {
    every cuts: Cuts {
      every wrong in 0..code_length {
        if is_right_except(wrong, typed, cuts, meant) { is_near(heard, meant) }
      }
    }
  } by {
    is_near_without_rival(typed, cuts, wrong, heard, meant)
  }

  heard
}

// With a blank or without, and even if the meeting that was meant has ended.
pub proof fn one_misheard_word_reaches_no_stranger(
  board: Switchboard,
  typed: Pieces,
  cuts: Cuts,
  wrong: Int,
  meant: Code,
) {
  require board.remembers(meant)
  require 0 <= wrong < code_length, is_right_except(wrong, typed, cuts, meant)

  claim if read_code(typed) returns heard { heard == meant or not board.is_waiting(heard) }
}

// The two lines are the same, but that one has a blank for the word at the gap.
pub proof fn blank_leads_where_its_word_would(
  whole: Pieces,
  blanked: Pieces,
  cuts: Cuts,
  gap: Int,
  meant: Code,
) {
  require is_grouping(cuts, whole.size), is_right_except(-1, whole, cuts, meant)
  require 0 <= gap < code_length, cuts[gap + 1] == cuts[gap] + 1
  require pieces.is_blanked_at(cuts[gap], whole, blanked)

  claim if read_code(whole) returns code { code == meant and read_code(blanked) == meant }

  pieces.blank_changes_one_word(whole, blanked, cuts[gap], cuts)
  prove word_at(blanked, cuts, gap) is :blank
  prove is_right_except(-1, blanked, cuts, meant)

  // The blank makes no new rivals.
  prove every other: Cuts {
    if is_rival(blanked, other, meant.words) { is_rival(whole, other, meant.words) }
  } by {
    pieces.blank_changes_one_word(whole, blanked, cuts[gap], other)
  }
}

proof fn is_near_without_rival(typed: Pieces, cuts: Cuts, wrong: Int, heard: Code, meant: Code) {
  require is_right_except(wrong, typed, cuts, meant), not is_rival(typed, cuts, heard.words)

  claim is_near(heard, meant)

  pieces.at_most_one_word_is_blank(typed, cuts)
}

spec fn spells(reading: Reading, code: Code) -> Bool {
  every i in 0..code_length { reading[i] is :blank or reading[i] == :word(code.words[i]) }
}

spec fn has_one_blank_at_most(reading: Reading) -> Bool {
  every i in 0..code_length {
    every j in 0..i { reading[i] is not :blank or reading[j] is not :blank }
  }
}

// Returns the words of a grouping that has all five, or fails with how far the best one got.
fn read_five_words(typed: Pieces, edit reader: Reader) -> Reading {
  claim if succeeds { has_one_blank_at_most(result) }
  claim if succeeds {
    not result.has(:unknown) and any cuts: Cuts {
      is_grouping(cuts, typed.size)
        and every i in 0..code_length { word_at(typed, cuts, i) == result[i] }
    }
  }

  claim every cuts: Cuts {
    if fails and is_grouping(cuts, typed.size) {
      any i in 0..code_length { word_at(typed, cuts, i) is :unknown }
    }
  }

  // One that swallows the blank only counts if they all do, as with ten pieces.
  var best = (false, 0)
  for cuts in pieces.groupings(typed.size) {
    reading = reader.read(typed, cuts)
    proof pieces.at_most_one_word_is_blank(typed, cuts)
    unknown = reading.find(:unknown) else return reading
    best = max(best, (not pieces.swallows_blank(reading, typed), unknown))
  }

  fail Refusal.unknown_word(best.1 + 1)
}

// Returns none if a word is unknown, or the words don't fit their check word.
fn code_of(reading: Reading) -> Code? {
  proved require has_one_blank_at_most(reading)
  claim every code: Code { (result == code) == spells(reading, code) }

  var heard: [Word; code_length] = [0; code_length], gap: Int? = none
  for i in 0..code_length {
    match reading[i] {
      :word(word) => heard[i] = word
      :blank => gap = i
      :unknown => return none
    }
  }

  if gap is some(at) { Code.fill_in(heard, at) } else { Code.from_words(heard) }
}

// Four words are enough to tell a code, so a rival may be another code with one word misheard.
fn has_rival(typed: Pieces, heard: [Word; code_length], edit reader: Reader) -> Bool {
  claim result == any cuts: Cuts { is_rival(typed, cuts, heard) }

  pieces.cuttings(typed.size).any(cuts => {
    reading = reader.read(typed, cuts)
    not pieces.swallows_blank(reading, typed) and contradicts(reading, heard)
  })
}

fn contradicts(reading: Reading, heard: [Word; code_length]) -> Bool {
  claim result
    == (every i in 0..code_length {
      every j in 0..i { reading[i] is not :unknown or reading[j] is not :unknown }
    } and any i in 0..code_length { reading[i] is :word(word) and word != heard[i] })

  var missing = 0, differs = false
  for i in 0..code_length {
    match reading[i] {
      :word(word) => differs = differs or word != heard[i]
      :blank => {}
      :unknown => missing += 1
    }
  }

  missing <= 1 and differs
}

pub fn counts_line(counts: Counts) -> Text {
  opener = describe(counts.from_opener, counts.is_over)
  joiner = describe(counts.from_joiner, counts.is_over)
  "counts opener {opener} joiner {joiner}\n"
}

fn describe(flow: Flow, is_over: Bool) -> Text {
  state: FlowState = if is_over and flow.state is :sending { :broken } else { flow.state }
  "{flow.bytes} {state.name}"
}

// The word after "error" is for programs, and the rest is for people.
pub fn Refusal.line(self) -> Text {
  reason: Text = match self {
    :bad_request => "bad-request say open, join and five words, or counts and a ticket"
    :unknown_word(position) =>
      "unknown-word {position} ask for that word again, or type _ in place of one word"
    :misheard => "misheard a word is wrong or out of place, so ask for them all again"
    :no_such_code => "no-such-code nobody is waiting with that code"
    :no_such_ticket => "no-such-ticket it's wrong, or its counts have been forgotten"
    :no_such_key => "no-such-key it's wrong, or its meeting is over"
    :bad_offset => "bad-offset that's older than what's kept, or beyond what was passed on"
    :too_many_guesses(seconds) => "too-many-guesses {seconds} wait that many seconds"
    :too_many_codes(seconds) => "too-many-codes {seconds} wait that many seconds"
    :expired => "expired nobody joined in time"
    :busy => "busy try again later"
    :shutting_down => "shutting-down try again later"
  }

  "error {reason}\n"
}

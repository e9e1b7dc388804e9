// Reads the pieces that a joiner typed as a code, forgiving slips, split words and one blank. It
// refuses a line that could be another code with one word misheard.
import ./code { Code, code_length, is_near }
import ./pieces { Cuts, Pieces, blank, has_long_word, is_cutting, is_grouping }
import ./protocol { Refusal }
import ./switchboard { Switchboard }
import ./words { Word }

// What a word's pieces were taken for.
pub type Heard = word(Word) | blank | unknown

type Reading = [Heard; code_length]

// Returns what was typed for the ith word.
fn run_together(typed: [Text], cuts: Cuts, i: Int) -> Text {
  claim if cuts[i + 1] == cuts[i] + 1 { result == typed[cuts[i]] }
  claim if cuts[i + 1] == cuts[i] + 2 { result == typed[cuts[i]] + typed[cuts[i] + 1] }

  typed[cuts[i]..cuts[i + 1]].join("")
}

// What a cutting's ith word is taken for. Only a grouping has its slips forgiven, since a piece
// of a rightly typed word may be close to another, as in "elec tric rec tangle".
pub spec fn word_at(typed: Pieces, cuts: Cuts, i: Int) -> Heard {
  opaque

  require is_cutting(cuts, typed.size), 0 <= i < code_length
  claim (result is :blank) == (cuts[i + 1] == cuts[i] + 1 and typed[cuts[i]] == blank)

  own = typed[cuts[i]..cuts[i + 1]]
  if own.has(blank) {
    return if own.size == 1 { :blank } else { :unknown }
  }

  run = if own.size == 1 { typed[cuts[i]] } else { run_together(typed, cuts, i) }
  found = if is_grouping(cuts, typed.size) { words.recognize(run) } else { words.find_exact(run) }
  if found is some(word) { :word(word) } else { :unknown }
}

pub proof fn at_most_one_word_is_blank(typed: Pieces, cuts: Cuts) {
  require is_cutting(cuts, typed.size)

  claim every i in 0..code_length {
    every j in 0..i {
      word_at(typed, cuts, i) is not :blank or word_at(typed, cuts, j) is not :blank
    }
  }
}

// Whether `blanked` is `whole` with a blank in place of one rightly spelled word.
pub spec fn is_blanked_at(at: Int, whole: Pieces, blanked: Pieces) -> Bool {
  0 <= at < whole.size == blanked.size
    and not whole.has(blank)
    and words.find_exact(whole[at]) is not none
    and words.recognize(whole[at]) returns _
    and words.recognize(whole[at]) is not none
    and every n in 0..whole.size {
      blanked[n] == if n == at { blank } else { whole[n] }
    }
}

pub proof fn blank_changes_one_word(whole: Pieces, blanked: Pieces, at: Int, cuts: Cuts) {
  require is_blanked_at(at, whole, blanked), is_cutting(cuts, whole.size)

  claim every i in 0..code_length {
    if not (cuts[i] <= at < cuts[i + 1]) {
      word_at(blanked, cuts, i) == word_at(whole, cuts, i)
    } else if cuts[i + 1] == cuts[i] + 1 {
      word_at(blanked, cuts, i) is :blank and word_at(whole, cuts, i) is :word(_)
    } else {
      word_at(blanked, cuts, i) is :unknown
    }
  } by {
    prove cuts[i] <= at < cuts[i + 1]
      or blanked[cuts[i]..cuts[i + 1]] == whole[cuts[i]..cuts[i + 1]]
  }
}

// Recognizing a word is slow, and the groupings of a line have many words in common.
type Reader { known: Map<Text, Word?> = Map() }
  claim every run, word in @known { word == words.recognize(run) }

fn Reader.new() -> Reader { Reader {} }

fn Reader.read(edit self, typed: Pieces, cuts: Cuts) -> Reading {
  proved require is_cutting(cuts, typed.size)
  claim every i in 0..code_length { result[i] == word_at(typed, cuts, i) }

  var reading: Reading = [:unknown; code_length]
  for i in 0..code_length {
    own = typed[cuts[i]..cuts[i + 1]]
    if own.has(blank) {
      if own.size == 1 { reading[i] = :blank }
      continue
    }

    run = run_together(typed, cuts, i)
    found = if has_long_word(cuts) {
      words.find_exact(run)
    } else {
      @known.get_or_insert_by(run, () => words.recognize(run))
    }

    if found is some(word) { reading[i] = :word(word) }
  }

  reading
}

// Whether the reading has run the blank together with another piece, which it never is.
fn swallows_blank(reading: Reading, typed: [Text]) -> Bool {
  claim result == (typed.has(blank) and every i in 0..code_length { reading[i] is not :blank })

  typed.has(blank) and not reading.has(:blank)
}

// Whether every word but one is the code's own, or the blank.
spec fn is_right_except(wrong: Int, typed: Pieces, cuts: Cuts, meant: Code) -> Bool {
  is_cutting(cuts, typed.size) and keeps_blank_whole(typed, cuts) and every i in 0..code_length {
    i == wrong
      or word_at(typed, cuts, i) is :blank
      or word_at(typed, cuts, i) == :word(meant.words[i])
  }
}

spec fn keeps_blank_whole(typed: Pieces, cuts: Cuts) -> Bool {
  require is_cutting(cuts, typed.size)

  not typed.has(blank) or any i in 0..code_length { word_at(typed, cuts, i) is :blank }
}

spec fn has_no_blank_except(position: Int, typed: Pieces, cuts: Cuts) -> Bool {
  is_cutting(cuts, typed.size)
    and every i in 0..code_length { i == position or word_at(typed, cuts, i) is not :blank }
}

// Whether the cuts give at least four words, counting a blank, of which some aren't the code's.
spec fn is_rival(typed: Pieces, cuts: Cuts, heard: [Word; code_length]) -> Bool {
  is_cutting(cuts, typed.size)
    and keeps_blank_whole(typed, cuts)
    and every i in 0..code_length {
      every j in 0..i {
        word_at(typed, cuts, i) is not :unknown or word_at(typed, cuts, j) is not :unknown
      }
    }
    and any i in 0..code_length { word_at(typed, cuts, i) is :word(word) and word != heard[i] }
}

// Returns the code that a joiner's words stand for.
pub fn read_code(typed: Pieces) -> Code {
  // Whatever was typed for one word, even a blank, four others can only lead to the code that was
  // meant.
  claim every meant: Code {
    every cuts: Cuts {
      every wrong in 0..code_length {
        if succeeds
            and is_right_except(wrong, typed, cuts, meant)
            and has_no_blank_except(wrong, typed, cuts) {
          result == meant
        }
      }
    }
  }

  // With a blank among those four, it's at worst a near code, which can't be live beside that one.
  claim every meant: Code {
    every cuts: Cuts {
      every wrong in 0..code_length {
        if succeeds and is_right_except(wrong, typed, cuts, meant) { is_near(result, meant) }
      }
    }
  }

  // A code is accepted just when a grouping has all of its words, and there's no rival.
  claim if succeeds {
    any cuts: Cuts {
      is_grouping(cuts, typed.size) and is_right_except(-1, typed, cuts, result)
    }
  }

  claim if succeeds {
    every cuts: Cuts { not is_rival(typed, cuts, result.words) }
  }

  claim every meant: Code {
    every cuts: Cuts {
      if is_grouping(cuts, typed.size) and is_right_except(-1, typed, cuts, meant) {
        (succeeds and result == meant) or any other: Cuts { is_rival(typed, other, meant.words) }
      }
    }
  }

  // Five pieces have no rival.
  claim every meant: Code {
    if typed.size == code_length and is_right_except(-1, typed, [0, 1, 2, 3, 4, 5], meant) {
      succeeds and result == meant
    }
  }

  var reader = Reader.new()
  reading = read_five_words(typed, edit reader)

  // The grouping that was found is itself a rival to any code that it doesn't spell.
  prove every meant: Code {
    spells(reading, meant) or any other: Cuts { is_rival(typed, other, meant.words) }
  }

  heard = code_of(reading) else fail Refusal.misheard
  if has_rival(typed, heard.words, edit reader) { fail Refusal.misheard }
  prove every meant: Code {
    every cuts: Cuts {
      every wrong in 0..code_length {
        if is_right_except(wrong, typed, cuts, meant) { is_near(heard, meant) }
      }
    }
  } by {
    is_near_without_rival(typed, cuts, wrong, heard, meant)
  }

  heard
}

// With a blank or without, and even if the meeting that was meant has ended.
pub proof fn one_misheard_word_reaches_no_stranger(
  board: Switchboard,
  typed: Pieces,
  cuts: Cuts,
  wrong: Int,
  meant: Code,
) {
  require board.remembers(meant)
  require 0 <= wrong < code_length, is_right_except(wrong, typed, cuts, meant)

  claim if read_code(typed) returns heard { heard == meant or not board.is_waiting(heard) }
}

// The two lines are the same, but that one has a blank for the word at the gap.
pub proof fn blank_leads_where_its_word_would(
  whole: Pieces,
  blanked: Pieces,
  cuts: Cuts,
  gap: Int,
  meant: Code,
) {
  require is_grouping(cuts, whole.size), is_right_except(-1, whole, cuts, meant)
  require 0 <= gap < code_length, cuts[gap + 1] == cuts[gap] + 1
  require is_blanked_at(cuts[gap], whole, blanked)

  claim if read_code(whole) returns code { code == meant and read_code(blanked) == meant }

  blank_changes_one_word(whole, blanked, cuts[gap], cuts)
  prove word_at(blanked, cuts, gap) is :blank
  prove is_right_except(-1, blanked, cuts, meant)

  // The blank makes no new rivals.
  prove every other: Cuts {
    if is_rival(blanked, other, meant.words) { is_rival(whole, other, meant.words) }
  } by {
    blank_changes_one_word(whole, blanked, cuts[gap], other)
  }
}

proof fn is_near_without_rival(typed: Pieces, cuts: Cuts, wrong: Int, heard: Code, meant: Code) {
  require is_right_except(wrong, typed, cuts, meant), not is_rival(typed, cuts, heard.words)

  claim is_near(heard, meant)

  at_most_one_word_is_blank(typed, cuts)
}

spec fn spells(reading: Reading, code: Code) -> Bool {
  every i in 0..code_length { reading[i] is :blank or reading[i] == :word(code.words[i]) }
}

spec fn has_one_blank_at_most(reading: Reading) -> Bool {
  every i in 0..code_length {
    every j in 0..i { reading[i] is not :blank or reading[j] is not :blank }
  }
}

// Returns the words of a grouping that has all five, or fails with how far the best one got.
fn read_five_words(typed: Pieces, edit reader: Reader) -> Reading {
  claim if succeeds { has_one_blank_at_most(result) }
  claim if succeeds {
    not result.has(:unknown) and any cuts: Cuts {
      is_grouping(cuts, typed.size)
        and every i in 0..code_length { word_at(typed, cuts, i) == result[i] }
    }
  }

  claim every cuts: Cuts {
    if fails and is_grouping(cuts, typed.size) {
      any i in 0..code_length { word_at(typed, cuts, i) is :unknown }
    }
  }

  // These are how far the best groupings got. One that swallows the blank only counts if they all
  // do, as with ten pieces.
  var furthest = 0, furthest_with_blank_whole: Int? = none
  for cuts in pieces.groupings(typed.size) {
    reading = reader.read(typed, cuts)
    proof at_most_one_word_is_blank(typed, cuts)
    unknown = reading.find(:unknown) else return reading
    furthest = max(furthest, unknown)
    if not swallows_blank(reading, typed) {
      furthest_with_blank_whole = max(furthest_with_blank_whole else 0, unknown)
    }
  }

  fail Refusal.unknown_word((furthest_with_blank_whole else furthest) + 1)
}

// Returns none if a word is unknown, or the words don't fit their check word.
fn code_of(reading: Reading) -> Code? {
  proved require has_one_blank_at_most(reading)
  claim every code: Code { (result == code) == spells(reading, code) }

  var heard: [Word; code_length] = [0; code_length], gap: Int? = none
  for i in 0..code_length {
    match reading[i] {
      :word(word) => heard[i] = word
      :blank => gap = i
      :unknown => return none
    }
  }

  if gap is some(at) { Code.fill_in(heard, at) } else { Code.from_words(heard) }
}

// Four words are enough to tell a code, so a rival may be another code with one word misheard.
fn has_rival(typed: Pieces, heard: [Word; code_length], edit reader: Reader) -> Bool {
  claim result == any cuts: Cuts { is_rival(typed, cuts, heard) }

  pieces.cuttings(typed.size).any(cuts => {
    reading = reader.read(typed, cuts)
    not swallows_blank(reading, typed) and contradicts(reading, heard)
  })
}

fn contradicts(reading: Reading, heard: [Word; code_length]) -> Bool {
  claim result
    == (every i in 0..code_length {
      every j in 0..i { reading[i] is not :unknown or reading[j] is not :unknown }
    } and any i in 0..code_length { reading[i] is :word(word) and word != heard[i] })

  var missing = 0, differs = false
  for i in 0..code_length {
    match reading[i] {
      :word(word) => differs = differs or word != heard[i]
      :blank => {}
      :unknown => missing += 1
    }
  }

  missing <= 1 and differs
}

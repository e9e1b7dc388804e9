import ./callers { with_word }
import ./protocol { parse_request }
import ./words { compounds }

// Returns the code that a join with this text is read as, or its refusal.
fn heard_as(typed: Str) -> Text {
  {
    :join(parts, _) = parse_request("join {typed}") else panic("it's a join")
    read_code(parts).spoken()
  } catch refusal {
    refusal.line()
  }
}

// Returns a code that has the word at that position.
fn code_with(word: Word, position: Int, others: [Word; 4]) -> Code {
  var chosen = others
  if position < 4 {
    chosen[position] = word
  } else {
    chosen[0] = (word - 2 * others[1] - 3 * others[2] - 4 * others[3]).floor_mod(251)
  }

  made = Code.new(chosen[0], chosen[1], chosen[2], chosen[3])
  expect made.words[position] == word
  made
}

fn word_of(compound: Str) -> Word {
  words.recognize(compound.replace(" ", "")) else panic("{compound} isn't a word")
}

test "every compound works as two pieces, in every position" {
  set_time_limit(120s)
  for compound in compounds {
    for position in 0..code_length {
      spoken = code_with(word_of(compound), position, [0, 1, 2, 3]).spoken()
      expect heard_as(spoken.replace(compound.replace(" ", ""), compound)) == spoken
    }
  }
}

test "every compound works as two pieces, just before a blank and just after one" {
  set_time_limit(120s)
  for n, compound in compounds {
    position = 1 + n % 3
    spoken = code_with(word_of(compound), position, [0, 1, 2, 3]).spoken()
    for gap in [position - 1, position + 1] {
      expect heard_as(with_word(with_word(spoken, gap, "_"), position, compound)) == spoken
    }
  }
}

test "a blank is never half of a word, and only a lone _ is a blank" {
  (typed, position) = each(
    ("walrus dolphi _ pretzel volcano zigzag", 5),
    ("walrus dolphin pretzel volcano zigzag _", 4),
    ("_ qqqqq pretzel volcano zigzag", 2),
    ("wal rus _ pret zel qqqqq zigzag", 4),
    ("elect rec elect rec elect _ rec elect rec", 3),
    ("walrus __ pretzel volcano zigzag", 2),
    ("wal rus dol phin pret zel volcan _ zig zag", 4),
  )
  expect heard_as(typed) == Refusal.unknown_word(position).line()
  expect heard_as("_alrus dolph_n pretzel_ volcano zigzag")
    == "walrus dolphin pretzel volcano zigzag"
}

test "a piece that's close to another word doesn't matter if its other half is beside the blank" {
  spoken = Code.new(word_of("electric"), word_of("rectangle"), 0, 0).spoken()
  expect heard_as(spoken.replace("electric rectangle", "_ rec tangle")) == spoken
}

test "a blank and a misheard word in several pieces aren't read as a code that's three words away" {
  // The first two words were "vacation triangle".
  typed = each("elect rec tangle", "elec tric rec triangle")
  expect heard_as("{typed} pretzel _ zigzag") == Refusal.misheard.line()
}

test "a code that's spelled rightly works with all five words split, wherever that is" (
  chosen: [Word; 4],
  splits: [u8; 5],
) {
  made = Code.new(chosen[0], chosen[1], chosen[2], chosen[3])
  var typed = ""
  for i, word in made.words {
    spelling = words.spelling(word)
    at = 1 + splits[i] % (spelling.size - 1)
    typed.add("{spelling[..at]} {spelling[at..]} ")
  }

  expect heard_as(typed) == made.spoken()
}

test "a piece that's close to another word only matters in a grouping" {
  spoken = Code.new(word_of("electric"), word_of("rectangle"), 0, 0).spoken()
  expect heard_as(spoken.replace("electric rectangle", "elec tric rec tangle")) == spoken
  expect heard_as(spoken.replace("rectangle", "rec tangle")) == Refusal.misheard.line()
}

// This follows the rules for groupings in NOTES.md, and shares only `recognize` with the code. Each
// word of a reading is its right spelling, or "_".
fn plain_readings(typed: [Text], words_left: Int) -> List<List<Text?>> {
  if words_left == 0 {
    return if typed.is_empty() { [[]] } else { [] }
  }

  var readings = List<List<Text?>>()
  for size in [1, 2] {
    if size > typed.size or (size == 2 and typed[..2].has("_")) { continue }
    rests = plain_readings(typed[size..], words_left - 1)
    if rests.is_empty() { continue }
    first: List<Text?> = [plain_word(typed[..size].join(""))]
    for rest in rests { readings.push(first + rest) }
  }

  readings
}

fn plain_word(run: Str) -> Text? {
  if run == "_" { "_" } else { "{words.spelling(try words.recognize(run))}" }
}

// Returns the code that these words spell, with some word in place of any blank.
fn plain_code(spelled: [Text]) -> Code? {
  known = spelled.map(spelling => words.find_exact(spelling))
  for missing in 0..251 {
    [a, b, c, d, e] = known.map(word => word else missing) else panic("it has all five")
    made = Code.new(a, b, c, d)
    if made.words[4] == e { return made }
  }

  none
}

fn plainly_heard_as(typed: [Text]) -> Text {
  if not (5 <= typed.size <= 10) or typed.count(piece => piece == "_") > 1 {
    return Refusal.bad_request.line()
  }

  var readings = plain_readings(typed, 5)
  if readings.is_empty() {
    readings = plain_readings(typed.map(piece => if piece == "_" { "qqqqq" } else { piece }), 5)
  }

  var furthest = 0
  for reading in readings {
    if reading.find(none) is some(at) {
      furthest = max(furthest, at + 1)
      continue
    }

    made = plain_code(reading.filter_map(word => word)) else return Refusal.misheard.line()
    for other in readings {
      if other.count(word => word is not none) < 4 { continue }
      for at, word in other {
        if word is some(spelling)
            and spelling != "_"
            and spelling != words.spelling(made.words[at]) {
          return Refusal.misheard.line()
        }
      }
    }

    return made.spoken()
  }

  Refusal.unknown_word(furthest).line()
}

// Ways to type a word, most of which have a piece that's close to another word.
const ways: List<(Text, Text)> = [
  ("electric", "elect rec"),
  ("triangle", "tangle"),
  ("rectangle", "rec tangle"),
  ("dinosaur", "dino saur"),
  ("caravan", "cara van"),
  ("tractor", "tract or"),
  ("keyboard", "key board"),
  ("insect", "in sect"),
  ("backpack", "back pack"),
  ("walrus", "walrus"),
  ("dolphin", "dolfin"),
  ("zigzag", "qqq"),
]

type Way = Int where 0 <= it < 12

test "a line is read as the rules for groupings say" (chosen: [Way; 4], split: u8) {
  [a, b, c, d] = chosen.map(way => word_of(ways[way].0)) else panic("there are four")
  check_word = words.spelling(Code.new(a, b, c, d).words[4])
  at = split % check_word.size
  typed = "{chosen.map(way => ways[way].1).join(" ")} {check_word[..at]} {check_word[at..]}"
  expect heard_as(typed) == plainly_heard_as(typed.words().map(piece => "{piece}"))
}

test "a line with blanks is read as those rules say" (chosen: [Way; 4], first: u8, second: u8?) {
  var typed = chosen.map(way => ways[way].1).join(" ").words().map(piece => "{piece}")
  typed.insert(first % (typed.size + 1), "_")
  expect heard_as(typed.join(" ")) == plainly_heard_as(typed)

  typed.insert((second else 0) % (typed.size + 1), if second is none { "wal" } else { "_" })
  expect heard_as(typed.join(" ")) == plainly_heard_as(typed)
}

test "a line that works still does with a blank for any word" (chosen: [Way; 4], gap: u8) {
  [a, b, c, d] = chosen.map(way => word_of(ways[way].0)) else panic("there are four")
  made = Code.new(a, b, c, d)
  var typed = chosen.map(way => ways[way].1)
  typed.push(words.spelling(made.words[4]))
  works = heard_as(typed.join(" ")) == made.spoken()
  typed[gap % 5] = "_"
  heard = heard_as(typed.join(" "))
  expect heard == made.spoken() or (not works and heard.starts_with("error "))
}

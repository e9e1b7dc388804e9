import ./words { compounds }

test "the counts line gives each side's own bytes and state" {
  (is_over, unfinished) = each((false, "sending"), (true, "broken"))
  states: [(FlowState, Str); 3] = [
    (:sending, unfinished),
    (:finished, "finished"),
    (:broken, "broken"),
  ]
  (opener_state, opener) = states[each(0..3)]
  (joiner_state, joiner) = states[each(0..3)]
  counts = Counts {
    from_opener: Flow { bytes: 5_000_000_001, state: opener_state },
    from_joiner: Flow { bytes: 7, state: joiner_state },
    is_over,
  }

  expect counts_line(counts) == "counts opener 5000000001 {opener} joiner 7 {joiner}\n"
}

// Returns the code that a join with this text is read as, or its refusal.
fn heard_as(typed: Str) -> Text {
  {
    :join(parts, _) = parse_request("join {typed}") else panic("it's a join")
    read_code(parts).spoken()
  } catch refusal {
    refusal.line()
  }
}

// Returns a code that has the word in that place.
fn code_with(word: Word, place: Int, others: [Word; 4]) -> Code {
  var chosen = others
  if place < 4 {
    chosen[place] = word
  } else {
    chosen[0] = (word - 2 * others[1] - 3 * others[2] - 4 * others[3]).floor_mod(251)
  }

  made = Code.new(chosen[0], chosen[1], chosen[2], chosen[3])
  expect made.words[place] == word
  made
}

fn word_of(compound: Str) -> Word {
  words.recognize(compound.replace(" ", "")) else panic("{compound} isn't a word")
}

test "every compound works as two pieces, in every place" {
  set_time_limit(120s)
  for compound in compounds {
    for place in 0..code_length {
      spoken = code_with(word_of(compound), place, [0, 1, 2, 3]).spoken()
      expect heard_as(spoken.replace(compound.replace(" ", ""), compound)) == spoken
    }
  }
}

test "a code that's spelled rightly works with all five words split, wherever that is" (
  chosen: [Word; 4],
  splits: [u8; 5],
) {
  made = Code.new(chosen[0], chosen[1], chosen[2], chosen[3])
  var typed = ""
  for i, word in made.words {
    spelling = words.spelling(word)
    at = 1 + splits[i] % (spelling.size - 1)
    typed.add("{spelling[..at]} {spelling[at..]} ")
  }

  expect heard_as(typed) == made.spoken()
}

test "a piece that's close to another word only matters in a grouping" {
  spoken = Code.new(word_of("electric"), word_of("rectangle"), 0, 0).spoken()
  expect heard_as(spoken.replace("electric rectangle", "elec tric rec tangle")) == spoken
  expect heard_as(spoken.replace("rectangle", "rec tangle")) == Refusal.misheard.line()
}

// This follows the rules for groupings in NOTES.md, and shares only `recognize` with the code.
fn plain_readings(typed: [Text], words_left: Int) -> List<List<Word?>> {
  if words_left == 0 {
    return if typed.is_empty() { [[]] } else { [] }
  }

  var readings = List<List<Word?>>()
  for size in [1, 2] {
    if size > typed.size { continue }
    rests = plain_readings(typed[size..], words_left - 1)
    if rests.is_empty() { continue }
    first: List<Word?> = [words.recognize(typed[..size].join(""))]
    for rest in rests { readings.push(first + rest) }
  }

  readings
}

fn plainly_heard_as(typed: [Text]) -> Text {
  readings = plain_readings(typed, 5)
  if readings.is_empty() { return Refusal.bad_request.line() }

  var furthest = 0
  for reading in readings {
    if reading.find(none) is some(at) {
      furthest = max(furthest, at + 1)
      continue
    }

    for other in readings {
      if other.count(word => word is not none) < 4 { continue }
      for at, word in other {
        if word is not none and word != reading[at] { return Refusal.misheard.line() }
      }
    }

    [a, b, c, d, e] = reading.filter_map(word => word) else panic("it has all five")
    made = Code.new(a, b, c, d)
    return if made.words[4] == e { made.spoken() } else { Refusal.misheard.line() }
  }

  Refusal.unknown_word(furthest).line()
}

// Ways to type a word, most of which have a piece that's close to another word.
const ways: List<(Text, Text)> = [
  ("electric", "elect rec"),
  ("triangle", "tangle"),
  ("rectangle", "rec tangle"),
  ("dinosaur", "dino saur"),
  ("caravan", "cara van"),
  ("tractor", "tract or"),
  ("keyboard", "key board"),
  ("insect", "in sect"),
  ("backpack", "back pack"),
  ("walrus", "walrus"),
  ("dolphin", "dolfin"),
  ("zigzag", "qqq"),
]

type Way = Int where 0 <= it < 12

test "a line is read as the rules for groupings say" (chosen: [Way; 4], split: u8) {
  [a, b, c, d] = chosen.map(way => word_of(ways[way].0)) else panic("there are four")
  check_word = words.spelling(Code.new(a, b, c, d).words[4])
  at = split % check_word.size
  typed = "{chosen.map(way => ways[way].1).join(" ")} {check_word[..at]} {check_word[at..]}"
  expect heard_as(typed) == plainly_heard_as(typed.words().map(piece => "{piece}"))
}

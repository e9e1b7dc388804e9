expect count("walrus", "walrus") == 0
expect count("walrus", "walrs") == 1
expect count("walrus", "wallrus") == 1
expect count("walrus", "walris") == 1
expect count("walrus", "wlarus") == 1
expect count("walrus", "wlarsu") == 2
expect count("", "walrus") == 6
expect count("kitten", "sitting") == 3

expect single_closest([]) is none
expect single_closest([3, 1, 2]) == 1
expect single_closest([2, 4, 2]) is none
expect single_closest([3, 5]) is none

// Returns every spelling that one slip can make of this one, with letters from abc.
fn with_one_slip(spelling: Str) -> List<Text> {
  var slipped = List<Text>()
  for at in 0..=spelling.size {
    (front, back) = (spelling[..at], spelling[at..])
    for letter in ["a", "b", "c"] {
      slipped.push("{front}{letter}{back}")
      if back.size > 0 { slipped.push("{front}{letter}{back[1..]}") }
    }

    if back.size > 0 { slipped.push("{front}{back[1..]}") }
    if back.size > 1 { slipped.push("{front}{back[1..2]}{back[..1]}{back[2..]}") }
  }

  slipped
}

// Makes one slip after another, and returns how many it took to reach each short spelling.
fn slips_made_from(start: Str) -> Map<Text, Int> {
  var made = Map<Text, Int>(), newest: List<Text> = [start], slips = 0
  made[start] = 0
  while not newest.is_empty() {
    slips += 1
    for slipped in replace(edit newest, []).flat_map(spelling => with_one_slip(spelling)) {
      if slipped.size > 5 or made.has(slipped) { continue }
      made[slipped] = slips
      newest.push(slipped)
    }
  }

  made
}

test "the count is how many slips it takes, for all spellings of up to five letters from abc" {
  spellings = slips_made_from("").keys()
  expect spellings.size == 1 + 3 + 9 + 27 + 81 + 243
  for a in spellings {
    for b, slips in slips_made_from(a) { expect count(a, b) == slips }
  }
}

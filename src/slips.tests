expect count("walrus", "walrus") == 0
expect count("walrus", "walrs") == 1
expect count("walrus", "wallrus") == 1
expect count("walrus", "walris") == 1
expect count("walrus", "wlarus") == 1
expect count("walrus", "wlarsu") == 2
expect count("", "walrus") == 6
expect count("kitten", "sitting") == 3

expect single_closest([]) is none
expect single_closest([3, 1, 2]) == 1
expect single_closest([2, 4, 2]) is none
expect single_closest([3, 5]) is none

// Tries every kind of slip at the front of the two spellings.
fn plain_count(a: [u8], b: [u8]) -> Int {
  if a.is_empty() or b.is_empty() { return a.size + b.size }
  if a[0] == b[0] { return plain_count(a[1..], b[1..]) }

  var options: List<Int> = [
    plain_count(a[1..], b),
    plain_count(a, b[1..]),
    plain_count(a[1..], b[1..]),
  ]
  if a.size > 1 and b.size > 1 and a[0] == b[1] and a[1] == b[0] {
    options.push(plain_count(a[2..], b[2..]))
  }

  1 + (options.min() else panic("there are always three options"))
}

test "counts as the plain version does, for all spellings of up to four letters from abc" {
  var spellings: List<Text> = [""]
  for _ in 0..4 {
    spellings = spellings.flat_map(stem => [stem + "a", stem + "b", stem + "c"].map(s => s))
    spellings.push("")
  }

  for a in spellings {
    for b in spellings { expect count(a, b) == plain_count(a, b) }
  }
}

// Returns every spelling that one slip can make of this one, with letters from abc.
fn with_one_slip(spelling: Str) -> List<Text> {
  var slipped = List<Text>()
  for at in 0..=spelling.size {
    (front, back) = (spelling[..at], spelling[at..])
    for letter in ["a", "b", "c"] {
      slipped.push("{front}{letter}{back}")
      if back.size > 0 { slipped.push("{front}{letter}{back[1..]}") }
    }

    if back.size > 0 { slipped.push("{front}{back[1..]}") }
    if back.size > 1 { slipped.push("{front}{back[1..2]}{back[..1]}{back[2..]}") }
  }

  slipped
}

// Makes one slip after another, and returns how many it took to reach each short spelling.
fn slips_made_from(start: Str) -> Map<Text, Int> {
  var made = Map<Text, Int>(), newest: List<Text> = [start], slips = 0
  made[start] = 0
  while not newest.is_empty() {
    slips += 1
    for slipped in replace(edit newest, []).flat_map(spelling => with_one_slip(spelling)) {
      if slipped.size > 5 or made.has(slipped) { continue }
      made[slipped] = slips
      newest.push(slipped)
    }
  }

  made
}

test "the count is how many slips it takes, for all spellings of up to five letters from abc" {
  spellings = slips_made_from("").keys()
  expect spellings.size == 1 + 3 + 9 + 27 + 81 + 243
  for a in spellings {
    for b, slips in slips_made_from(a) { expect count(a, b) == slips }
  }
}

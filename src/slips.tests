expect count("walrus", "walrus") == 0
expect count("walrus", "walrs") == 1
expect count("walrus", "wallrus") == 1
expect count("walrus", "walris") == 1
expect count("walrus", "wlarus") == 1
expect count("walrus", "wlarsu") == 2
expect count("", "walrus") == 6
expect count("kitten", "sitting") == 3

expect single_closest([]) is none
expect single_closest([3, 1, 2]) == 1
expect single_closest([2, 4, 2]) is none
expect single_closest([3, 5]) is none

// Tries every kind of slip at the front of the two spellings.
fn plain_count(a: [u8], b: [u8]) -> Int {
  if a.is_empty() or b.is_empty() { return a.size + b.size }
  if a[0] == b[0] { return plain_count(a[1..], b[1..]) }

  var options: List<Int> = [
    plain_count(a[1..], b),
    plain_count(a, b[1..]),
    plain_count(a[1..], b[1..]),
  ]
  if a.size > 1 and b.size > 1 and a[0] == b[1] and a[1] == b[0] {
    options.push(plain_count(a[2..], b[2..]))
  }

  1 + (options.min() else panic("there are always three options"))
}

test "counts as the plain version does, for all spellings of up to four letters from abc" {
  var spellings: List<Text> = [""]
  for _ in 0..4 {
    spellings = spellings.flat_map(stem => [stem + "a", stem + "b", stem + "c"].map(s => s))
    spellings.push("")
  }

  for a in spellings {
    for b in spellings { expect count(a, b) == plain_count(a, b) }
  }
}

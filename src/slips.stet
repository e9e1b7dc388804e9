// Finds the word that a misspelling is closest to. A slip is one letter added, dropped or changed,
// or two neighboring letters swapped. A letter is a Char, however many bytes it takes.

pub const max_slips = 2

// Where the letter last comes in the first `end` letters, counting from 1, or 0 if it doesn't.
pub spec fn last_place(letters: [Char], end: Int, letter: Char) -> Int {
  require 0 <= end <= letters.size
  decreases end
  claim 0 <= result <= end

  if end == 0 or letters[end - 1] == letter { end } else { last_place(letters, end - 1, letter) }
}

// The fewest slips that turn the first i letters of a into the first j of b. The last of those
// letters were kept or changed, or one was dropped, or one was added, or two were swapped. Whatever
// stands between a swapped pair was dropped before the swap, or added after it.
pub spec fn fewest(a: [Char], b: [Char], i: Int, j: Int) -> Int {
  require 0 <= i <= a.size, 0 <= j <= b.size
  decreases i + j
  claim 0 <= result <= i + j

  if i == 0 or j == 0 { return i + j }
  kept_or_changed = fewest(a, b, i - 1, j - 1) + if a[i - 1] == b[j - 1] { 0 } else { 1 }
  dropped = fewest(a, b, i - 1, j) + 1
  added = fewest(a, b, i, j - 1) + 1
  unswapped = min(kept_or_changed, min(dropped, added))

  (in_a, in_b) = (last_place(a, i - 1, b[j - 1]), last_place(b, j - 1, a[i - 1]))
  if in_a == 0 or in_b == 0 { return unswapped }
  between = (i - in_a - 1) + (j - in_b - 1)
  min(unswapped, fewest(a, b, in_a - 1, in_b - 1) + between + 1)
}

// Returns the fewest slips that turn one spelling into the other (the Damerau-Levenshtein distance,
// by Lowrance and Wagner's method).
pub fn count(typed: Str, meant: Str) -> Int {
  claim result
    == fewest(typed.char_list(), meant.char_list(), typed.char_list().size, meant.char_list().size)

  (a, b) = (typed.char_list(), meant.char_list())

  // rows[i][j] is the count for the first i letters of a and the first j of b.
  var rows: List<List<Int>> = [List.filled_by(b.size + 1, j => j)]
  var places_in_a = List.filled(b.size, 0)  // where each letter of b was last seen in a
  for i in 1..=a.size {
    invariant every k in 0..i { rows[k].size == b.size + 1 }
    invariant every k in 0..i {
      every l in 0..=b.size { rows[k][l] == fewest(a, b, k, l) }
    }

    // As a row begins, the places only take the letters of earlier rows into account.
    invariant every l in 0..b.size { places_in_a[l] == last_place(a, i - 1, b[l]) }

    var row: List<Int> = [i], in_b = 0
    for j in 1..=b.size {
      invariant row.size == j and places_in_a.size == b.size
      invariant every l in 0..j { row[l] == fewest(a, b, i, l) }
      invariant in_b == last_place(b, j - 1, a[i - 1])

      // The places before j have already taken this row's letter into account.
      invariant every l in 0..b.size {
        places_in_a[l] == last_place(a, if l < j - 1 { i } else { i - 1 }, b[l])
      }

      change = if a[i - 1] == b[j - 1] { 0 } else { 1 }
      var slips = min(rows[i - 1][j - 1] + change, min(rows[i - 1][j], row[j - 1]) + 1)
      in_a = places_in_a[j - 1]
      if in_a > 0 and in_b > 0 {
        between = (i - in_a - 1) + (j - in_b - 1)
        slips = min(slips, rows[in_a - 1][in_b - 1] + between + 1)
      }

      row.push(slips)
      if change == 0 {
        places_in_a[j - 1] = i
        in_b = j
      }
    }

    rows.push(row)
  }

  rows[a.size][b.size]
}

pub spec fn is_single_closest(counts: [Int], at: Int) -> Bool {
  0 <= at < counts.size
    and counts[at] <= 2
    and every other in 0..counts.size { other == at or counts[other] > counts[at] }
}

// Given each candidate's count of slips, returns the position of the one with the fewest. Returns
// none if there's a tie, or if even that one has too many.
pub fn single_closest(counts: [Int]) -> Int? {
  claim if result is some(at) { is_single_closest(counts, at) }
  claim every at in 0..counts.size {
    if is_single_closest(counts, at) { result == at }
  }

  best = try counts.find_min_by(slips => slips)
  if counts[best] > max_slips { return none }
  for other, slips in counts {
    if other != best and slips == counts[best] { return none }
  }

  best
}

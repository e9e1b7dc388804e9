// Finds the word that a misspelling is closest to. A slip is one letter added, dropped or changed,
// or two neighboring letters swapped.

pub const max_slips = 2

// The fewest slips that turn the first i letters of a into the first j of b. The last of those
// letters were kept or changed, or one was dropped, or one was added, or two were swapped.
pub spec fn fewest(a: [u8], b: [u8], i: Int, j: Int) -> Int {
  require 0 <= i <= a.size, 0 <= j <= b.size
  decreases i + j
  claim 0 <= result <= i + j

  if i == 0 or j == 0 { return i + j }
  kept_or_changed = fewest(a, b, i - 1, j - 1) + if a[i - 1] == b[j - 1] { 0 } else { 1 }
  dropped = fewest(a, b, i - 1, j) + 1
  added = fewest(a, b, i, j - 1) + 1
  unswapped = min(kept_or_changed, min(dropped, added))
  if i > 1 and j > 1 and a[i - 1] == b[j - 2] and a[i - 2] == b[j - 1] {
    min(unswapped, fewest(a, b, i - 2, j - 2) + 1)
  } else {
    unswapped
  }
}

// Returns the fewest slips that turn one spelling into the other, where no letter is involved in
// two slips (the optimal string alignment distance).
pub fn count(a: [u8], b: [u8]) -> Int {
  claim result == fewest(a, b, a.size, b.size)

  // For each i in turn, row[j] is the count for the first i letters of a and the first j of b.
  var row = List.filled_by(b.size + 1, j => j), above = copy row, two_above = copy row
  for i in 1..=a.size {
    invariant row.all(n => n <= i + b.size) and above.all(n => n <= i + b.size)
    invariant two_above.all(n => n <= i + b.size)
    invariant row.size == b.size + 1 and above.size == b.size + 1 and two_above.size == b.size + 1
    invariant every k in 0..=b.size { row[k] == fewest(a, b, i - 1, k) }
    invariant i == 1 or every k in 0..=b.size { above[k] == fewest(a, b, i - 2, k) }

    swap(edit two_above, edit above)
    swap(edit above, edit row)
    row[0] = i
    for j in 1..=b.size {
      invariant row.all(n => n <= i + 1 + b.size)
      invariant every k in 0..j { row[k] == fewest(a, b, i, k) }

      change = if a[i - 1] == b[j - 1] { 0 } else { 1 }
      row[j] = min(above[j - 1] + change, min(above[j], row[j - 1]) + 1)
      if i > 1 and j > 1 and a[i - 1] == b[j - 2] and a[i - 2] == b[j - 1] {
        row[j] = min(row[j], two_above[j - 2] + 1)
      }
    }
  }

  row[b.size]
}

pub spec fn is_single_closest(counts: [Int], at: Int) -> Bool {
  0 <= at < counts.size
    and counts[at] <= 2
    and every other in 0..counts.size { other == at or counts[other] > counts[at] }
}

// Given each candidate's count of slips, returns the position of the one with the fewest. Returns
// none if there's a tie, or if even that one has too many.
pub fn single_closest(counts: [Int]) -> Int? {
  claim if result is some(at) { is_single_closest(counts, at) }
  claim every at in 0..counts.size {
    if is_single_closest(counts, at) { result == at }
  }

  best = try counts.find_min_by(slips => slips)
  if counts[best] > max_slips { return none }
  for other, slips in counts {
    if other != best and slips == counts[best] { return none }
  }

  best
}

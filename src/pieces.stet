// Nobody can hear whether "backpack" is one word or two, so a joiner's five words may come in more
// pieces than five. This finds the ways to read those pieces as words.
import ./code { code_length }
import ./words { Word }

const max_pieces = 2 * code_length

// This piece stands for one whole word that the joiner didn't catch.
pub const blank = "_"

pub type Pieces = List<Text>
  where code_length <= it.size <= max_pieces and it.count(piece => piece == blank) <= 1

// Word i is made of the pieces from cuts[i] up to cuts[i + 1].
pub type Cuts = [Int; 6]

// What a word's pieces were taken for.
pub type Heard = word(Word) | blank | unknown

pub type Reading = [Heard; code_length]

// Whether the cuts share out all of the pieces, in order, with at least one for each word.
pub spec fn is_cutting(cuts: Cuts, count: Int) -> Bool {
  0 == cuts[0] < cuts[1] < cuts[2] < cuts[3] < cuts[4] < cuts[5] == count
}

// A grouping is a cutting in which no word has more than two pieces.
pub spec fn is_grouping(cuts: Cuts, count: Int) -> Bool {
  is_cutting(cuts, count) and every i in 0..code_length { cuts[i + 1] - cuts[i] <= 2 }
}

// Whether `found` has just the cuttings that sort before the one with these four inner cuts.
spec fn has_cuttings_before(found: [Cuts], count: Int, a: Int, b: Int, c: Int, d: Int) -> Bool {
  every cuts: Cuts {
    found.has(cuts)
      == (is_cutting(cuts, count) and (cuts[1], cuts[2], cuts[3], cuts[4]) < (a, b, c, d))
  }
}

pub fn cuttings(count: Size) -> List<Cuts> {
  claim every cuts: Cuts { result.has(cuts) == is_cutting(cuts, count) }

  var found = List<Cuts>()
  for a in 1..count {
    // Each loop has found every cutting that sorts before the one that it's about to try.
    invariant has_cuttings_before(found, count, a, 0, 0, 0)

    for b in a + 1..count {
      // The cuts that aren't chosen yet count as 0.
      invariant has_cuttings_before(found, count, a, b, 0, 0)

      for c in b + 1..count {
        // So it's the same rule at every depth.
        invariant has_cuttings_before(found, count, a, b, c, 0)

        for d in c + 1..count {
          invariant has_cuttings_before(found, count, a, b, c, d)

          found.push([0, a, b, c, d, count])
        }
      }
    }
  }

  found
}

pub fn groupings(count: Size) -> List<Cuts> {
  claim every cuts: Cuts { result.has(cuts) == is_grouping(cuts, count) }

  cuttings(count).filter(cuts => not has_long_word(cuts))
}

fn has_long_word(cuts: Cuts) -> Bool { [0, 1, 2, 3, 4].any(i => cuts[i + 1] - cuts[i] > 2) }

// Returns what was typed for the ith word.
fn run_together(typed: [Text], cuts: Cuts, i: Int) -> Text {
  claim if cuts[i + 1] == cuts[i] + 1 { result == typed[cuts[i]] }
  claim if cuts[i + 1] == cuts[i] + 2 { result == typed[cuts[i]] + typed[cuts[i] + 1] }

  typed[cuts[i]..cuts[i + 1]].join("")
}

// What a cutting's ith word is taken for. Only a grouping has its slips forgiven, since a piece
// of a rightly typed word may be close to another, as in "elec tric rec tangle".
pub spec fn word_at(typed: Pieces, cuts: Cuts, i: Int) -> Heard {
  opaque

  require is_cutting(cuts, typed.size), 0 <= i < code_length
  claim (result is :blank) == (cuts[i + 1] == cuts[i] + 1 and typed[cuts[i]] == blank)

  own = typed[cuts[i]..cuts[i + 1]]
  if own.has(blank) {
    return if own.size == 1 { :blank } else { :unknown }
  }

  run = if own.size == 1 { typed[cuts[i]] } else { run_together(typed, cuts, i) }
  found = if is_grouping(cuts, typed.size) { words.recognize(run) } else { words.find_exact(run) }
  if found is some(word) { :word(word) } else { :unknown }
}

pub proof fn at_most_one_word_is_blank(typed: Pieces, cuts: Cuts) {
  require is_cutting(cuts, typed.size)

  claim every i in 0..code_length {
    every j in 0..i {
      word_at(typed, cuts, i) is not :blank or word_at(typed, cuts, j) is not :blank
    }
  }
}

// Whether `blanked` is `whole` with a blank in place of one rightly spelled word.
pub spec fn is_blanked_at(at: Int, whole: Pieces, blanked: Pieces) -> Bool {
  0 <= at < whole.size == blanked.size
    and not whole.has(blank)
    and words.find_exact(whole[at]) is not none
    and words.recognize(whole[at]) returns _
    and words.recognize(whole[at]) is not none
    and every n in 0..whole.size {
      blanked[n] == if n == at { blank } else { whole[n] }
    }
}

pub proof fn blank_changes_one_word(whole: Pieces, blanked: Pieces, at: Int, cuts: Cuts) {
  require is_blanked_at(at, whole, blanked), is_cutting(cuts, whole.size)

  claim every i in 0..code_length {
    if not (cuts[i] <= at < cuts[i + 1]) {
      word_at(blanked, cuts, i) == word_at(whole, cuts, i)
    } else if cuts[i + 1] == cuts[i] + 1 {
      word_at(blanked, cuts, i) is :blank and word_at(whole, cuts, i) is :word(_)
    } else {
      word_at(blanked, cuts, i) is :unknown
    }
  } by {
    prove cuts[i] <= at < cuts[i + 1]
      or blanked[cuts[i]..cuts[i + 1]] == whole[cuts[i]..cuts[i + 1]]
  }
}

// Recognizing a word is slow, and the groupings of a line have many words in common.
pub type Reader { known: Map<Text, Word?> = Map() }
  claim every run, word in @known { word == words.recognize(run) }

pub fn Reader.new() -> Reader { Reader {} }

pub fn Reader.read(edit self, typed: Pieces, cuts: Cuts) -> Reading {
  proved require is_cutting(cuts, typed.size)
  claim every i in 0..code_length { result[i] == word_at(typed, cuts, i) }

  var reading: Reading = [:unknown; code_length]
  for i in 0..code_length {
    own = typed[cuts[i]..cuts[i + 1]]
    if own.has(blank) {
      if own.size == 1 { reading[i] = :blank }
      continue
    }

    run = run_together(typed, cuts, i)
    found = if has_long_word(cuts) {
      words.find_exact(run)
    } else {
      @known.get_or_insert_by(run, () => words.recognize(run))
    }

    if found is some(word) { reading[i] = :word(word) }
  }

  reading
}

// Whether the reading has run the blank together with another piece, which it never is.
pub fn swallows_blank(reading: Reading, typed: [Text]) -> Bool {
  claim result == (typed.has(blank) and every i in 0..code_length { reading[i] is not :blank })

  typed.has(blank) and not reading.has(:blank)
}

expect groupings(5) == [[0, 1, 2, 3, 4, 5]]
expect groupings(10) == [[0, 2, 4, 6, 8, 10]]
expect [4, 6, 7, 8, 9, 11].map(count => groupings(count).size) == [0, 5, 10, 10, 5, 0]

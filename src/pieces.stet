// Nobody can hear whether "backpack" is one word or two, so a joiner's five words may come in more
// pieces than five. This finds the ways to read those pieces as words.
import ./code { code_length }
import ./words { Word }

pub const max_pieces = 2 * code_length

pub type Pieces = List<Text> where code_length <= it.size <= max_pieces

// Word i is made of the pieces from cuts[i] up to cuts[i + 1].
pub type Cuts = [Int; 6]

// What each word was taken for, if anything.
pub type Reading = [Word?; code_length]

// Whether the cuts share out all of the pieces, in order, with at least one for each word.
pub spec fn is_cutting(cuts: Cuts, count: Int) -> Bool {
  0 == cuts[0] < cuts[1] < cuts[2] < cuts[3] < cuts[4] < cuts[5] == count
}

// A grouping is a cutting in which no word has more than two pieces.
pub spec fn is_grouping(cuts: Cuts, count: Int) -> Bool {
  is_cutting(cuts, count) and every i in 0..code_length { cuts[i + 1] - cuts[i] <= 2 }
}

pub fn cuttings(count: Size) -> List<Cuts> {
  claim every cuts: Cuts { result.has(cuts) == is_cutting(cuts, count) }

  var found = List<Cuts>()
  for a in 1..count {
    for b in a + 1..count {
      for c in b + 1..count {
        for d in c + 1..count { found.push([0, a, b, c, d, count]) }
      }
    }
  }

  found
}

pub fn groupings(count: Size) -> List<Cuts> {
  claim every cuts: Cuts { result.has(cuts) == is_grouping(cuts, count) }

  cuttings(count).filter(cuts => [0, 1, 2, 3, 4].all(i => cuts[i + 1] - cuts[i] <= 2))
}

// Returns what was typed for the ith word.
pub fn run_together(typed: [Text], cuts: Cuts, i: Int) -> Text {
  typed[cuts[i]..cuts[i + 1]].join("")
}

// Recognizing a word is slow, and the groupings of a line have many words in common.
pub type Reader { known: Map<Text, Word?> = Map() }
  claim every run, word in @known { word == words.recognize(run) }

pub fn Reader.new() -> Reader { Reader {} }

pub fn Reader.read(edit self, typed: [Text], cuts: Cuts) -> Reading {
  claim every i in 0..code_length { result[i] == words.recognize(run_together(typed, cuts, i)) }

  var reading: Reading = [none; code_length]
  for i in 0..code_length {
    run = run_together(typed, cuts, i)
    reading[i] = @known.get_or_insert_by(run, () => words.recognize(run))
  }

  reading
}

expect groupings(5) == [[0, 1, 2, 3, 4, 5]]
expect groupings(10) == [[0, 2, 4, 6, 8, 10]]
expect [4, 6, 7, 8, 9, 11].map(count => groupings(count).size) == [0, 5, 10, 10, 5, 0]

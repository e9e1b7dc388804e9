// Nobody can hear whether "backpack" is one word or two, so a joiner's five words may come in more
// pieces than five. This finds the ways to share those pieces out among the words.
import ./code { code_length }

const max_pieces = 2 * code_length

// This piece stands for one whole word that the joiner didn't catch.
pub const blank = "_"

pub type Pieces = List<Text>
  where code_length <= it.size <= max_pieces and it.count(piece => piece == blank) <= 1

// Word i is made of the pieces from cuts[i] up to cuts[i + 1].
pub type Cuts = [Int; 6]

// Whether the cuts share out all of the pieces, in order, with at least one for each word.
pub spec fn is_cutting(cuts: Cuts, count: Int) -> Bool {
  0 == cuts[0] < cuts[1] < cuts[2] < cuts[3] < cuts[4] < cuts[5] == count
}

// A grouping is a cutting in which no word has more than two pieces.
pub spec fn is_grouping(cuts: Cuts, count: Int) -> Bool {
  is_cutting(cuts, count) and every i in 0..code_length { cuts[i + 1] - cuts[i] <= 2 }
}

// Whether `found` has just the cuttings that sort before the one with these four inner cuts.
spec fn has_cuttings_before(found: [Cuts], count: Int, a: Int, b: Int, c: Int, d: Int) -> Bool {
  every cuts: Cuts {
    found.has(cuts)
      == (is_cutting(cuts, count) and (cuts[1], cuts[2], cuts[3], cuts[4]) < (a, b, c, d))
  }
}

pub fn cuttings(count: Size) -> List<Cuts> {
  claim every cuts: Cuts { result.has(cuts) == is_cutting(cuts, count) }

  var found = List<Cuts>()
  for a in 1..count {
    // Each loop has found every cutting that sorts before the one that it's about to try.
    invariant has_cuttings_before(found, count, a, 0, 0, 0)

    for b in a + 1..count {
      // The cuts that aren't chosen yet count as 0.
      invariant has_cuttings_before(found, count, a, b, 0, 0)

      for c in b + 1..count {
        // So it's the same rule at every depth.
        invariant has_cuttings_before(found, count, a, b, c, 0)

        for d in c + 1..count {
          invariant has_cuttings_before(found, count, a, b, c, d)

          found.push([0, a, b, c, d, count])
        }
      }
    }
  }

  found
}

pub fn groupings(count: Size) -> List<Cuts> {
  claim every cuts: Cuts { result.has(cuts) == is_grouping(cuts, count) }

  cuttings(count).filter(cuts => not has_long_word(cuts))
}

pub fn has_long_word(cuts: Cuts) -> Bool { [0, 1, 2, 3, 4].any(i => cuts[i + 1] - cuts[i] > 2) }

expect groupings(5) == [[0, 1, 2, 3, 4, 5]]
expect groupings(10) == [[0, 2, 4, 6, 8, 10]]
expect [4, 6, 7, 8, 9, 11].map(count => groupings(count).size) == [0, 5, 10, 10, 5, 0]

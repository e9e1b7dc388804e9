// A code is four random words and a check word. The check word is what keeps codes apart: no two
// codes that can be made, live or not, differ in just one word. So any four words tell a code.
import clock
import ./words { Word, word_count }

pub const code_length = 5

pub type Code { pub readonly words: [Word; code_length] }
  where words[4] == check_word(words[0], words[1], words[2], words[3])

// Modulo a prime, changing any one word changes the sum. The weights differ from each other, and
// from the check word's own weight of -1, so that swapping two words is caught too.
fn check_word(a: Word, b: Word, c: Word, d: Word) -> Word {
  (a + 2 * b + 3 * c + 4 * d) % word_count
}

pub fn Code.new(a: Word, b: Word, c: Word, d: Word) -> Code {
  Code { words: [a, b, c, d, check_word(a, b, c, d)] }
}

pub fn random_code() -> Code {
  // Each of the four words is a draw of its own from all 251, so every code is equally likely.
  claim before clock.random_id(limit) { limit == 251 }
  claim clock.random_id.calls.size == 4
    and every i in 0..4 { clock.random_id.calls[i].result == result.words[i] }

  Code.new(random_word(), random_word(), random_word(), random_word())
}

fn random_word() -> Word { clock.random_id(word_count) }

// Returns a number that no other code has.
pub fn Code.number(self) -> Int {
  ((@words[0] * word_count + @words[1]) * word_count + @words[2]) * word_count + @words[3]
}

pub fn Code.spoken(self) -> Text { @words.map(word => words.spelling(word)).join(" ") }

// Returns the code that has these words, or none if the check word doesn't fit the others.
pub fn Code.from_words(heard: [Word; code_length]) -> Code? {
  claim if result is some(code) { code.words == heard }
  claim every code: Code {
    if code.words == heard { result == code }
  }

  code = Code.new(heard[0], heard[1], heard[2], heard[3])
  if code.words[4] == heard[4] { code } else { none }
}

spec fn Code.fits(self, heard: [Word; code_length], gap: Int) -> Bool {
  every i in 0..code_length { i == gap or @words[i] == heard[i] }
}

// Returns the code that has these words everywhere but at the gap.
pub fn Code.fill_in(heard: [Word; code_length], gap: Int) -> Code? {
  require 0 <= gap < code_length
  claim every code: Code { (result == code) == code.fits(heard, gap) }

  var filled = copy heard
  for word in 0..word_count {
    invariant every code: Code {
      if code.fits(heard, gap) { code.words[gap] >= word }
    }

    filled[gap] = word
    if Code.from_words(filled) is some(code) {
      // The first code that fits is the only one, since another would differ in just one word.
      prove every other: Code {
        if other != code { not other.fits(heard, gap) }
      } by {
        codes_differ_in_two_words(code, other)
      }

      return code
    }
  }

  none
}

pub proof fn codes_differ_in_two_words(a: Code, b: Code) {
  require a != b

  claim any i in 0..code_length {
    any j in 0..i { a.words[i] != b.words[i] and a.words[j] != b.words[j] }
  }
}

// Whether the codes have three words in common, each in its position. A blank and one misheard
// word could then turn one into the other.
pub spec fn is_near(a: Code, b: Code) -> Bool {
  any k in 0..code_length {
    any j in 0..k {
      any i in 0..j {
        a.words[i] == b.words[i] and a.words[j] == b.words[j] and a.words[k] == b.words[k]
      }
    }
  }
}

// Three of a code's words, with a bit for each one's position. A full relay keeps millions.
pub type Trio { positions: u8, first: u8, second: u8, third: u8 }

pub fn Code.trios(self) -> [Trio; 10] {
  [
    @trio(0, 1, 2),
    @trio(0, 1, 3),
    @trio(0, 1, 4),
    @trio(0, 2, 3),
    @trio(0, 2, 4),
    @trio(0, 3, 4),
    @trio(1, 2, 3),
    @trio(1, 2, 4),
    @trio(1, 3, 4),
    @trio(2, 3, 4),
  ]
}

type Position = Int where 0 <= it < code_length

fn Code.trio(self, i: Position, j: Position, k: Position) -> Trio {
  positions = u8((1 << i) + (1 << j) + (1 << k))
  Trio { positions, first: u8(@words[i]), second: u8(@words[j]), third: u8(@words[k]) }
}

pub proof fn near_codes_share_a_trio(a: Code, b: Code) {
  claim is_near(a, b) == any trio in a.trios() { b.trios().has(trio) }
}

expect Code.new(1, 0, 0, 1).spoken() == "alligator acrobat acrobat alligator apricot"

test "a code with one wrong word, or two words swapped, isn't a code" (
  a: Word,
  b: Word,
  c: Word,
  d: Word,
  other: Word,
) {
  code = Code.new(a, b, c, d)
  expect Code.from_words(code.words) == code
  for i in 0..code_length {
    var misheard = copy code.words
    misheard[i] = other
    expect misheard == code.words or Code.from_words(misheard) is none

    for j in 0..i {
      var swapped = copy code.words
      swapped.swap(i, j)
      expect swapped == code.words or Code.from_words(swapped) is none
    }
  }
}

test "any four words make a code, wherever the gap is" (heard: [Word; code_length]) {
  for gap in 0..code_length {
    code = Code.fill_in(heard, gap) else panic("no word fits")
    for i in 0..code_length { expect i == gap or code.words[i] == heard[i] }
  }
}

test "random codes have every word in every position, and no two positions go together" {
  codes = List.filled_by(10_000, _ => random_code().words)
  for i in 0..code_length {
    expect Set.of(codes.map(code => code[i])).size == 251

    // 10,000 fair draws from the 63,001 pairs give 9,247 different ones, give or take 25.
    for j in 0..i {
      expect Set.of(codes.map(code => (code[i], code[j]))).size > 9_050
    }
  }
}

// A code is four random words and a check word. The check word is what keeps codes apart: no two
// codes that can be made, live or not, differ in just one word.
import clock
import ./words { Word, word_count }

pub const code_length = 5

pub type Code { pub readonly words: [Word; code_length] }
  where words[4] == check_word(words[0], words[1], words[2], words[3])

// Modulo a prime, changing any one word changes the sum. The weights differ from each other, and
// from the check word's own weight of -1, so that swapping two words is caught too.
fn check_word(a: Word, b: Word, c: Word, d: Word) -> Word {
  (a + 2 * b + 3 * c + 4 * d) % word_count
}

pub fn Code.new(a: Word, b: Word, c: Word, d: Word) -> Code {
  Code { words: [a, b, c, d, check_word(a, b, c, d)] }
}

pub fn random_code() -> Code {
  Code.new(random_word(), random_word(), random_word(), random_word())
}

fn random_word() -> Word { clock.random_id(word_count) }

pub fn Code.spoken(self) -> Text { @words.map(word => words.spelling(word)).join(" ") }

pub proof fn codes_differ_in_two_words(a: Code, b: Code) {
  require a != b

  claim any i in 0..code_length {
    any j in 0..i { a.words[i] != b.words[i] and a.words[j] != b.words[j] }
  }
}

expect Code.new(1, 0, 0, 1).spoken() == "alligator acrobat acrobat alligator apricot"

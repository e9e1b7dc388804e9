test "the words are lower-case letters, and at least four slips apart" {
  for i, word in spellings {
    expect word.bytes.all(letter => letter is 'a'..='z')
    expect recognize(word) == i and find_exact(word) == i
    for other in spellings[..i] { expect slips.count(word, other) >= 4 }
  }
}

test "any word is recognized with a letter added, dropped, changed or swapped" (word: Word) {
  right = spelling(word)
  for at in 0..right.size {
    (front, letter, back) = (right[..at], right[at..at + 1], right[at + 1..])
    expect recognize("{front}e{letter}{back}") == word
    expect recognize("{front}{back}") == word
    expect recognize("{front}e{back}") == word
    if back != "" {
      expect recognize("{front}{back[..1]}{letter}{back[1..]}") == word
    }
  }
}

fn corrected(typed: Str) -> Text? { "{spelling(try recognize(typed))}" }

expect corrected("dolfin") == "dolphin"
expect corrected("kangeru") is none  // This is three slips from kangaroo.
expect corrected("") is none

test "a misspelling that's halfway between two words isn't corrected" {
  expect slips.count("pockit", "rocket") == 2
  expect slips.count("rackit", "rocket") == 2 and slips.count("rackit", "rabbit") == 2
  expect corrected("pockit") == "rocket"
  expect corrected("rackit") is none
}

test "two slips count as two, even when they're at the same place" {
  // This is triangle with a swap and a change, or rectangle with its c dropped and "et" swapped.
  expect corrected("rteangle") is none

  // Walrus loses its u, and then its r and s are swapped.
  expect corrected("walsr") == "walrus"
}

test "a letter with an accent is one slip" {
  expect corrected("éléphant") == "elephant"
  expect corrected("vulcáno") == "volcano"
}

type Slip = add(at: u8, letter: Char) | drop(at: u8) | change(at: u8, letter: Char) | swap(at: u8)

fn Slip.make(self, edit letters: List<Char>) {
  match self {
    :add(at, letter) => letters.insert(at % (letters.size + 1), letter)
    :drop(at) => _ = letters.remove(at % letters.size)
    :change(at, letter) => letters[at % letters.size] = letter
    :swap(at) => {
      first = at % (letters.size - 1)
      letters.swap(first, first + 1)
    }
  }
}

test "any two slips, with any letters, are forgiven unless another word is as close" (
  word: Word,
  first: Slip,
  second: Slip,
) {
  var letters = spelling(word).char_list(), typed = ""
  first.make(edit letters)
  second.make(edit letters)
  for letter in letters { typed.push_char(letter) }

  expect slips.count(typed, spelling(word)) <= 2
  is_tied = spellings.count(other => slips.count(typed, other) <= 2) > 1
  expect recognize(typed) == if is_tied { none } else { some(word) }
}

// The words that sound like two.
pub const compounds: List<Text> = [
  "back pack", "bath tub", "bee hive", "book shelf", "break fast", "bull dozer", "butter fly",
  "card board", "chest nut", "coco nut", "cow boy", "drive way", "drum stick", "eye brow",
  "fire place", "foot ball", "gold fish", "hair cut", "hazel nut", "hedge hog", "high way",
  "home work", "honey moon", "ice berg", "inter net", "jelly fish", "key board", "land scape",
  "lap top", "lemon ade", "lip stick", "micro wave", "mid night", "milk shake", "motor bike",
  "mush room", "nap kin", "neck lace", "news paper", "note book", "nut meg", "oat meal",
  "over coat", "pan cake", "para chute", "pass port", "pea cock", "pine apple", "pop corn",
  "post card", "quick sand", "rail way", "rain bow", "rasp berry", "rein deer", "roof top",
  "rose mary", "sail boat", "sand wich", "sea gull", "sea weed", "shoe lace", "snow flake",
  "space ship", "star fish", "stop watch", "sub marine", "suit case", "sun flower", "tad pole",
  "tea spoon", "tele scope", "text book", "tri angle", "ward robe", "ware house", "water fall",
  "week end", "wild life", "wind mill", "work shop", "yester day", "zig zag",
]

// A wrong grouping of such halves and whole words goes astray at one of these, and comes back at
// another. So if none is recognized, it has at most three words, and can't cause a refusal.
test "no half of a compound is taken for a word, alone or run together with its neighbor" {
  set_time_limit(120s)
  expect spellings.all(word => 6 <= word.size <= 9)  // So nothing over 11 letters is recognized.
  for compound in compounds {
    [front, back] = compound.words().list() else panic("a compound has two halves")
    expect spellings.has(front + back)
    expect corrected(front) is none and corrected(back) is none
    for neighbor in spellings {
      for run in [neighbor + front, back + neighbor] {
        expect run.size > 11 or corrected(run) is none
      }
    }
  }
}

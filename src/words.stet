// The words that codes are made of. Any two are at least four slips apart, so a word with one slip
// is closer to itself than to any other.
import ./slips

// This has to be a prime, for the check word in code.stet to work.
pub const word_count = 251

// A position in the list of words.
pub type Word = Int where 0 <= it < word_count

pub fn spelling(word: Word) -> Str { spellings[word] }

// Returns the word that's spelled just like this.
pub fn find_exact(typed: Str) -> Word? {
  claim if result is some(word) { spellings[word] == typed } else { not spellings.has(typed) }

  Word(try spellings.find(typed))
}

// Returns the word that was typed, or the single closest one if it was misspelled.
pub fn recognize(typed: Str) -> Word? {
  // A word is recognized just when it's within two slips, and closer than every other.
  claim every word in 0..word_count {
    (result == word)
      == (slips.count(typed, spellings[word]) <= 2 and every other in 0..word_count {
        other == word or slips.count(typed, spellings[other]) > slips.count(typed, spellings[word])
      })
  }

  Word(try slips.single_closest(spellings.map(spelling => slips.count(typed, spelling))))
}

const spellings: [Str; word_count] = [
  "acrobat", "alligator", "alphabet", "ambulance", "anchor", "apricot", "aquarium", "asteroid",
  "astronaut", "autumn", "avalanche", "backpack", "balcony", "bamboo", "banana", "bathtub",
  "beehive", "bicycle", "biscuit", "blanket", "blossom", "bookshelf", "boomerang", "bracelet",
  "breakfast", "buffalo", "bulldozer", "butterfly", "camera", "caravan", "cardboard", "cathedral",
  "champion", "cheetah", "chestnut", "chimney", "chocolate", "cinnamon", "clarinet", "coconut",
  "compass", "computer", "costume", "cowboy", "crocodile", "crystal", "cucumber", "detective",
  "diamond", "dinosaur", "dolphin", "domino", "driveway", "drumstick", "dumpling", "eclipse",
  "electric", "elephant", "elevator", "emerald", "envelope", "evening", "explorer", "eyebrow",
  "festival", "fireplace", "flamingo", "football", "fountain", "freckle", "furniture", "galaxy",
  "garlic", "giraffe", "glacier", "goldfish", "gravity", "guitar", "gymnast", "haircut",
  "harmonica", "harvest", "hazelnut", "hedgehog", "hexagon", "highway", "holiday", "homework",
  "honeymoon", "horizon", "hospital", "hurricane", "iceberg", "insect", "internet", "inventor",
  "jasmine", "jellyfish", "juggler", "kangaroo", "keyboard", "kingdom", "kitchen", "landscape",
  "lantern", "laptop", "laundry", "lavender", "lemonade", "leopard", "library", "lipstick",
  "lollipop", "luggage", "macaroni", "magazine", "magnet", "mammoth", "mandolin", "meadow",
  "medicine", "microwave", "midnight", "milkshake", "mission", "molecule", "motorbike", "muffin",
  "museum", "mushroom", "napkin", "necklace", "newspaper", "noodle", "notebook", "november",
  "nutmeg", "oatmeal", "obstacle", "octopus", "office", "orchestra", "origami", "ostrich",
  "overcoat", "oxygen", "pancake", "paprika", "parachute", "passport", "peacock", "pelican",
  "penguin", "perfume", "picnic", "pillow", "pineapple", "platinum", "popcorn", "porcupine",
  "postcard", "potato", "pretzel", "princess", "professor", "puzzle", "pyramid", "quarter",
  "question", "quicksand", "rabbit", "railway", "rainbow", "raspberry", "rectangle", "reindeer",
  "rocket", "rooftop", "rosemary", "sailboat", "sandwich", "satellite", "saturday", "sausage",
  "saxophone", "scorpion", "seagull", "seaweed", "shepherd", "shoelace", "skeleton", "snowflake",
  "spaceship", "sparrow", "spider", "spinach", "squirrel", "stadium", "starfish", "stopwatch",
  "submarine", "suitcase", "sunflower", "surprise", "tadpole", "tangerine", "teaspoon",
  "telescope", "tennis", "textbook", "tornado", "tortoise", "tractor", "traffic", "treasure",
  "triangle", "trombone", "trophy", "trumpet", "turkey", "tuxedo", "twilight", "umbrella",
  "uniform", "universe", "vacation", "vacuum", "vampire", "vanilla", "vegetable", "velvet",
  "vinegar", "vitamin", "volcano", "voyage", "vulture", "waffle", "walrus", "wardrobe",
  "warehouse", "waterfall", "wedding", "weekend", "whisper", "wildlife", "windmill", "witness",
  "workshop", "yesterday", "zigzag", "zombie",
]

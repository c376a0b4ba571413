// The built-in list of names. It's in words.txt, in lower case and in alphabetical order.

pub const shortest = 3
pub const longest = 8

const source: Str = embed "words.txt"

type Dictionary { words: List<Text> }
  claim is_in_order(@words)
  claim every word in @words { shortest <= word.size <= longest }

// The rest of the program spells everything in capitals, as the pegs do.
const dictionary = Dictionary(source.upper_ascii().words().list().map(word => Text(word)))

pub fn all() -> [Text] { dictionary.words }

spec fn is_in_order(list: [Text]) -> Bool {
  every later in 0..list.size {
    every earlier in 0..later { list[earlier] < list[later] }
  }
}

// This runs at build time, so a slip in words.txt stops the build.
fn Dictionary.new(take words: List<Text>) -> Dictionary {
  claim result.words == old words

  for i, word in words {
    if not (shortest <= word.size <= longest) { panic("a word is too short or too long") }
    if i > 0 and words[i - 1] >= word { panic("a word is repeated or out of order") }
  }

  Dictionary { words }
}

pub fn is_listed(word: Str) -> Bool {
  claim result == all().has(word)
  claim if result { 3 <= word.size <= 8 }

  dictionary.has(word)
}

fn Dictionary.has(self, word: Str) -> Bool {
  claim result == @words.has(word)

  at = @words.partition_point(other => other < word)
  at < @words.size and @words[at] == word
}

pub fn starting_with(prefix: Str) -> [Text] {
  rest = all()[all().partition_point(word => word < prefix)..]
  rest[..rest.partition_point(word => word.starts_with(prefix))]
}

// Keeps just the letters of what someone typed, and no more of them than a name can have.
pub fn tidy(typed: Str) -> Text {
  var letters = ""
  for byte in typed.upper_ascii().bytes {
    if byte is 'A'..='Z' and letters.size < longest { letters.push(byte) }
  }

  letters
}

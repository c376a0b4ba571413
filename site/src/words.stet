// The built-in list of names. It's in words.txt, in lower case and in alphabetical order.

pub const shortest = 3
pub const longest = 8

const source: Str = embed "words.txt"

// The rest of the program spells everything in capitals, as the pegs do.
pub const all: List<Text> = source.upper_ascii().words().list().map(word => Text(word))

pub fn is_listed(word: Str) -> Bool {
  at = all.partition_point(other => other < word)
  at < all.size and all[at] == word
}

pub fn starting_with(prefix: Str) -> [Text] {
  rest = all[all.partition_point(word => word < prefix)..]
  rest[..rest.partition_point(word => word.starts_with(prefix))]
}

// Keeps just the letters of what someone typed, and no more of them than a name can have.
pub fn tidy(typed: Str) -> Text {
  var letters = ""
  for byte in typed.upper_ascii().bytes {
    if byte is 'A'..='Z' and letters.size < longest { letters.push(byte) }
  }

  letters
}

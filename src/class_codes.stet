// The codes that students join a class with, such as K7QM-2X9D.
import unicode

// A code is copied from the board, so this leaves out what's easy to misread: 0, O, 1, I and L.
const alphabet = "23456789ABCDEFGHJKMNPQRSTUVWXYZ"

// There are over 800 billion codes, which is too many to guess.
pub fn random() -> Text {
  var code = ""
  for _ in 0..8 { code.push_char(Char(alphabet[Random.below(alphabet.size)])) }
  tidy(code)
}

// Writes a code as it's saved, whatever its case, spaces and hyphens.
pub fn tidy(typed: Str) -> Text {
  parts = unicode.split_where(typed, c => c.is_space() or unicode.category(c) is :dash_punctuation)
  bare = parts.join("").upper_ascii()
  start = bare.first_bytes(4)
  "{start}-{bare.strip_prefix(start) else ""}"
}

expect tidy(each("K7QM-2X9D", "k7qm2x9d", " k7 qm - 2x9d ")) == "K7QM-2X9D"
expect tidy("ñññ") == "ññ-ñ"

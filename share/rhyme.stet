// Guesses whether a word rhymes with an ending. It's only ever a hint, since the teacher decides.
import text_search

pub type Fit =
  | exact   // The word is spelled with the ending.
  | family  // It differs from such a word only by h, accents or sounds of one family.
  | off

pub fn fit(word: Str, ending: Str) -> Fit {
  if word.ends_with(ending) { return :exact }
  signs = sound(word)
  if readings(ending).any(reading => signs.ends_with(reading)) { :family } else { :off }
}

// Cuts a word where its rhyme begins. If it doesn't rhyme, the second part is empty.
pub fn split(word: Str, ending: Str) -> (Text, Text) {
  if word.strip_suffix(ending) is some(stem) { return (stem, ending) }
  if fit(word, ending) is :off { return (word, "") }

  wanted = readings(ending)
  for size in reverse 0..word.size {
    stem = word.first_bytes(size)
    rest = word.strip_prefix(stem) else panic("the stem is the word's start")
    if wanted.has(sound(rest)) { return (stem, rest) }
  }

  (word, "")
}

// How an ending can sound in a word that's spelled with it. Its first letter may finish a pair, as
// the z of -za does in hotza, and the r of -ra in lurra.
fn readings(ending: Str) -> List<Text> {
  alone = sound(ending)
  match alone.bytes.first() {
    some('s') => [alone, sound("t{ending}")]
    some('r' | 'R') => [alone, sound("r{ending}")]
    else => [alone]
  }
}

// Each spelling, and the sign for its family. Pairs of letters come first, so that the t of tz
// isn't taken for a sound of its own. A trilled rr is in no family, and h is silent.
const families: List<(Text, Text)> = [
  ("h", ""), ("-", ""), ("'", ""),
  ("rr", "R"),
  ("ts", "C"), ("tz", "C"), ("tx", "C"),
  ("b", "r"), ("d", "r"), ("g", "r"),
  ("p", "k"), ("t", "k"),
  ("m", "n"),
  ("z", "s"), ("x", "s"),
]

fn sound(text: Str) -> Text {
  var signs = text_search.fold(text)
  for (spelling, sign) in families { signs = signs.replace(spelling, sign) }
  signs
}

// Finds the words that may be spellings of each other. It's only ever a hint, since hari isn't ari.
import text_search

// Look-alikes differ only by h, accents, hyphens or apostrophes, and so have the same outline. An ñ
// is a letter of its own, and not an n with an accent.
pub fn outline(word: Str) -> Text {
  letters = word.split_text("ñ").list().map(part => text_search.fold(part)).join("ñ")
  letters.replace("h", "").replace("-", "").replace("'", "")
}

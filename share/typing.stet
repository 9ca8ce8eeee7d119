// Turns what people type into words.
import calls
import unicode
import ./words { Word, max_word_length }

// The longest list fits in this. Reading more would hold up everyone else's saves.
const max_typed_bytes = 4_000

// Reads several words, with commas or spaces between them. Each is given once, whatever its
// capitals. A refusal is shown at the form's field `words`.
pub fn read_words(typed: Str) -> List<Word> {
  if typed.size > max_typed_bytes {
    fail calls.invalid("That's more than any list can hold.", field: "words")
  }

  var found = List<Word>()
  text = one_spelling(typed)
  for part in unicode.split_where(text, c => c.is_space() or c is ',' | ';') {
    if part.is_empty() { continue }
    word = Word.of(part) else fail calls.invalid(why_not_a_word(part), field: "words")
    if not found.has(word) { found.push(word) }
  }

  found
}

// Reads a main spelling, just as it would be read from a student.
pub fn read_word(typed: Str) -> Word {
  [word] = read_words(typed) else fail calls.invalid("A main spelling has to be a single word.")
  word
}

fn why_not_a_word(text: Str) -> Text {
  if text.char_count() > max_word_length {
    "A word can have up to {max_word_length} letters."
  } else {
    "“{text}” isn't a word. Use only letters, with a hyphen or an apostrophe inside if you need one."
  }
}

// An ending is often written with a hyphen before it, as in -ari.
pub fn read_ending(typed: Str) -> Word? {
  text = one_spelling(typed)
  Word.of(text.strip_prefix("-") else text[..])
}

// A phone's keyboard curls an apostrophe, and some type an accent as a character of its own.
fn one_spelling(typed: Str) -> Text { unicode.nfc(unicode.name_key(typed)).replace("’", "'") }

// What counts as a word. A Word is one spelling, in lower case. Two different ones are the same
// word only in a round where the teacher has joined one to the other, or both to a third.

pub const max_word_length = 40

pub type Word = Text where is_word(it), "Enter one word, of up to 40 letters."

// Other alphabets and invisible characters are left out, since they could make a common word look
// like one that nobody else found.
pub fn is_word(text: Str) -> Bool {
  parts = text.replace("'", "-")
  text.char_count() <= max_word_length and parts.split('-').all(part => is_all_letters(part))
}

fn is_all_letters(text: Str) -> Bool {
  not text.is_empty() and text.chars.all(letter => letter is 'a'..='z' | 'à'..='ö' | 'ø'..='ÿ')
}

// Each spelling that's joined in one round, and its main spelling.
pub type Joins = Map<Word, Word>

// A spelling that isn't joined is its own main one.
pub fn main_spelling(written: Word, joins: Joins) -> read Word { joins.get(written) else written }

expect is_word(each("a", "bertsolari", "ttipi-ttapa", "andereño", "züberoa", "t'erdi"))
expect not is_word(each("", "Ama", "Ñabar", "bi hitz", "-ari", "ari-", "a--b", "b4", "a÷b"))
expect is_word("ñ".repeat(40)) and not is_word("a".repeat(41))

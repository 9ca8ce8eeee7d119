test "a word is read once, whatever its capitals and however its accents were typed" {
  expect read_words(" Kantari, KANTARI;kantari\nDantzari\u{a0}") == ["kantari", "dantzari"]
  expect read_words("ANDEREÑO anderen\u{303}o andereno") == ["andereño", "andereno"]
  expect read_words("t’erdi T'ERDI") == ["t'erdi"]
  expect read_words(each("", " , ")).is_empty()
}

test "every kind of space separates words" {
  for code in 0..=0x3000 {
    if not Char(code).is_space() { continue }
    expect read_words("gari,{Char(code)}sari{Char(code)}hari") == ["gari", "sari", "hari"]
  }
}

test "a word can't be disguised to look rare" {
  // These have a Cyrillic a, a zero-width space, a soft hyphen and a full-width k.
  disguised =
    each("k\u{430}ntari", "kan\u{200b}tari", "kan\u{ad}tari", "\u{ff4b}antari", "kantari.")
  expect read_words(disguised) fails e and e.message.contains("isn't a word")
  expect read_words("a".repeat(41)) fails e and e.message == "A word can have up to 40 letters."
}

test "every letter that a word may have is the same word as its capital" {
  for code in 0..0x2000 {
    letter = "{Char(code)}"
    word = Word.of(letter) else continue
    expect read_words("{letter} {unicode.upper(letter)}") == [word]
  }
}

test "a main spelling is one word, which is read as a student's is" {
  expect read_word(each("bihotza", " Bihotza ", "BIHOTZA,")) == "bihotza"
  expect read_word("T’ERDIN\u{303}") == "t'erdiñ"
  expect read_word(each("", "ho tza", "hotza,otza")) fails e
    and e.message == "A main spelling has to be a single word."
  expect read_word(each("-otza", "h\u{43e}tza")) fails e and e.message.contains("isn't a word")
}

test "an ending may be typed with its hyphen" {
  expect read_ending(each("ari", "-ari", " -ARI ")) == "ari"
  expect read_ending(each("", "-", "ari, eri", "4ri")) is none
}

test "the longest list can be pasted, but not a whole book" {
  expect read_words("{"Ñ".repeat(40)}, ".repeat(30)).size == 1
  expect read_words("gari ".repeat(1_000)) fails e
    and e.message == "That's more than any list can hold."
}

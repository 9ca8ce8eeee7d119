test "a word may rhyme by its spelling, by a family of sounds, or not at all" {
  expect fit(each("kantari", "ari"), "ari") is :exact
  expect fit(each("nagi", "euskadi", "arrabi"), "ari") is :family
  expect fit(each("harri", "argi", "mendi", "ri"), "ari") is :off

  expect fit(each("arropa", "mota"), "oka") is :family
  expect fit("dama", "ana") is :family
  expect fit(each("goxo", "gozo"), "oso") is :family
  expect fit(each("hotsa", "motxa"), "otza") is :family
  expect fit(each("poza", "bota"), "otza") is :off
  expect fit("nahi", "ai") is :family
}

test "an ending may begin inside a pair of letters" {
  expect fit(each("hotza", "poza"), "za") is :exact
  expect fit(each("hotsa", "hotzá", "motxa"), "za") is :family
  expect fit("hotsa", "sa") is :exact and fit("hotza", "sa") is :family
  expect fit("lurra", "ra") is :exact and fit("lurrá", "ra") is :family

  expect fit("bota", "za") is :off
  expect fit("poza", "tza") is :off
  expect fit("lurra", "da") is :off
}

test "a word is cut where its rhyme begins" {
  expect split("kantari", "ari") == ("kant", "ari")
  expect split("euskadi", "ari") == ("eusk", "adi")
  expect split("bihotsa", "otza") == ("bih", "otsa")
  expect split("ñimiño", "ino") == ("ñim", "iño")
  expect split("hotsa", "za") == ("hot", "sa")
  expect split("lurrá", "ra") == ("lur", "rá")
  expect split("mendi", "ari") == ("mendi", "")
}

test "cutting a word loses none of it" (word: Text, ending: Text) {
  (stem, rest) = split(word, ending)
  expect stem + rest == word
}

// A sound, and ways to spell it that differ only by h, accents or letters of one family.
table Sound | spellings: Str {
  vowel     | "a á ha"
  tap       | "r b d g"
  trill     | "rr rhr"
  stop      | "t p k"
  nasal     | "m n"
  hiss      | "s z x"
  affricate | "ts tz tx"
  lateral   | "l hl"
}

type Sounds = List<Sound> where 1 <= it.size <= 3

fn spellings_of(sounds: [Sound]) -> List<Text> {
  // Each spelling so far, and the letters of its last sound.
  var found: List<(Text, Text)> = [("", "")]
  for next in sounds {
    found = found.flat_map(((start, last)) => {
      next.spellings.words()
        .list()
        .filter(letters => not run_together(last, letters))
        .map(letters => (start + letters, Text(letters)))
    })
  }

  found.map(((spelling, _)) => spelling)
}

// Whether two sounds would be read as one, if they were spelled like this.
fn run_together(first: Str, second: Str) -> Bool {
  (first == "r" and second.starts_with("r")) or (first == "t" and second is "s" | "z" | "x")
}

fn endings_of(word: Str) -> List<Text> {
  var endings = List<Text>()
  for size in 0..word.size {
    endings.push(word.strip_prefix(word.first_bytes(size)) else panic("that's its start"))
  }

  endings
}

test "a word is warned of just when no way to spell its sounds has the ending" (
  word: Sounds,
  other: Sounds,
) {
  spellings = spellings_of(word)
  for ending in Set.of((spellings + spellings_of(other)).flat_map(it => endings_of(it))) {
    // An h can be put anywhere, and the table has only some of those places.
    rhymes = spellings.any(spelling => spelling.replace("h", "").ends_with(ending.replace("h", "")))
    for spelling in spellings {
      expect (spelling, ending, fit(spelling, ending) is not :off) == (spelling, ending, rhymes)
      expect split(spelling, ending).1.is_empty() == not rhymes
    }
  }
}

test "a word may rhyme by its spelling, by a family of sounds, or not at all" {
  expect fit(each("kantari", "ari"), "ari") is :exact
  expect fit(each("nagi", "euskadi", "arrabi"), "ari") is :family
  expect fit(each("harri", "argi", "mendi", "ri"), "ari") is :off

  expect fit(each("arropa", "mota"), "oka") is :family
  expect fit("dama", "ana") is :family
  expect fit(each("goxo", "gozo"), "oso") is :family
  expect fit(each("hotsa", "motxa"), "otza") is :family
  expect fit(each("poza", "bota"), "otza") is :off
  expect fit("nahi", "ai") is :family
}

test "an ending may begin inside a pair of letters" {
  expect fit(each("hotza", "poza"), "za") is :exact
  expect fit(each("hotsa", "hotzá", "motxa"), "za") is :family
  expect fit("hotsa", "sa") is :exact and fit("hotza", "sa") is :family
  expect fit("lurra", "ra") is :exact and fit("lurrá", "ra") is :family

  expect fit("bota", "za") is :off
  expect fit("poza", "tza") is :off
  expect fit("lurra", "da") is :off
}

test "a word is cut where its rhyme begins" {
  expect split("kantari", "ari") == ("kant", "ari")
  expect split("euskadi", "ari") == ("eusk", "adi")
  expect split("bihotsa", "otza") == ("bih", "otsa")
  expect split("ñimiño", "ino") == ("ñim", "iño")
  expect split("hotsa", "za") == ("hot", "sa")
  expect split("lurrá", "ra") == ("lur", "rá")
  expect split("mendi", "ari") == ("mendi", "")
}

test "cutting a word loses none of it" (word: Text, ending: Text) {
  (stem, rest) = split(word, ending)
  expect stem + rest == word
}

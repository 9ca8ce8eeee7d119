test "h, accents, hyphens and apostrophes make no difference to a look-alike" {
  expect outline(each("kan-tari", "kántari", "kan'tari", "khantàrï", "h-kantarih"))
    == outline("kantari")
  expect outline("ñabárñ") == outline("hñ-abarñ")
}

test "any other letter does, and ñ isn't n" {
  (one, other) = each(("nabari", "ñabari"), ("ari", "gari"), ("hari", "harri"), ("hotza", "hotsa"))
  expect outline(one) != outline(other)
}

// Each letter is a round: U for one in -ari where "kantari" was used, m for one where it was
// missed, f for one in -agi, whose sound it shares, and x for one in -ena, where it wouldn't have
// fitted.
fn recent_uses(history: Str) -> Text? {
  turns = history.bytes.map(letter => {
    ending = match letter {
      'f' => "agi"
      'x' | 'X' => "ena"
      else => "ari"
    }

    list: List<Word> = if letter is 'U' | 'X' { ["sari", "kantari"] } else { ["sari"] }
    Turn(ending, list, Joins())
  })

  found = try habit("kantari", turns)
  found.recent_uses.map(is_use => if is_use { "U" } else { "m" }).join("")
}

test "a word is leaned on from its third use" {
  expect recent_uses(each("", "U", "UU", "mUmUm")) is none
  expect recent_uses("UUU") == "UUU"
  expect recent_uses("UmUmU") == "UmUmU"
  expect recent_uses("UUUUUUU") == "UUUUU"
}

test "a habit fades as the student does without the word" {
  expect recent_uses("UUUmm") == "UUUmm"
  expect recent_uses(each("UUUmmm", "UUUmfm", "UmmUmU")) is none
}

test "a round where the word didn't fit counts only if it was used anyway" {
  expect recent_uses("UxxUxxxUxxx") == "UUU"
  expect recent_uses("UXU") == "UUU"
}

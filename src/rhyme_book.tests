fn found(word: Str, finder_count: Int = 1) -> ScoredWord {
  ScoredWord { word, verdict: :accepted, finder_count, points: 4 - finder_count }
}

fn played(own: Str, others: List<ScoredWord> = []) -> Played {
  own_words = own.words().list().map(word => found(word))
  Played {
    ending: "ari",
    written: own.words().list().map(word => Word(word)),
    own: own_words,
    everyones: own_words + others,
  }
}

test "the worst habit comes first, with a few of the latest and rarest words to try instead" {
  book = build([
    played("gari sari", others: [found("nabari")]),
    played("gari sari"),
    played("gari sari", others: [found("afari", finder_count: 2), found("ugari")]),
    played("sari", others: [found("edari", finder_count: 3), found("gari"), found("opari")]),
  ])

  expect book.crutches.map(crutch => crutch.word) == ["sari", "gari"]
  expect book.crutches[0].alternatives == ["opari", "edari", "ugari", "afari"]
}

import ../share/words { Joins, Word }

fn found(word: Str, finder_count: Int = 1) -> ScoredWord {
  ScoredWord { word, verdict: :accepted, finder_count, points: 4 - finder_count }
}

fn played(own: Str, others: List<ScoredWord> = [], joins: Joins = Joins()) -> ScoredTurn {
  turn = Turn("ari", own.words().list().map(word => Word(word)), joins)
  everyones = turn.used_words().map(word => found(word)) + others
  ScoredTurn { turn, class_words: Map.of(everyones, scored => (copy scored.word, copy scored)) }
}

test "the worst habit comes first, with a few of the latest and rarest words to try instead" {
  book = build([
    played("gari sari", others: [found("nabari")]),
    played("gari sari"),
    played("gari sari", others: [found("afari", finder_count: 2), found("ugari")]),
    played("sari", others: [found("edari", finder_count: 3), found("gari"), found("opari")]),
  ])

  expect book.crutches.map(crutch => crutch.word) == ["sari", "gari"]
  expect book.crutches[0].alternatives == ["opari", "edari", "ugari", "afari"]
}

test "cards that tie go by their first use, which a joined spelling isn't" {
  joins: Joins = Map.of(["kantari"], word => (Word(word), Word("gari")))
  usual = played("kántari kantari")
  book = build([played("kantari", joins: joins), usual, usual, usual])
  expect book.crutches.map(crutch => crutch.word) == ["kántari", "kantari"]
}

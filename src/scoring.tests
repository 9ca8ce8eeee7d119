fn handed_in(student_id: Str, words: Str) -> HandedIn {
  HandedIn { student_id, list: WordList { words: words.words().list().map(word => Word(word)) } }
}

fn main_list(student_id: Str, words: Str) -> MainList {
  MainList { student_id, words: words.words().list().map(word => Word(word)) }
}

fn accepting(words: Str) -> Map<Word, Verdict> {
  Map.of(words.words().list(), word => (Word(word), Verdict.accepted))
}

fn totals(lists: [MainList], rulings: Map<Word, Verdict>) -> List<Int>? {
  score(lists, rulings).map(cards => cards.map(card => card.total()))
}

test "a word earns a point for each classmate who missed it, even one who scores nothing" {
  lists = [
    main_list("ane", "kantari dantzari txalapartari"),
    main_list("jon", "dantzari kantari mendi"),
    main_list("unai", "kantari"),
    main_list("leire", "mendi"),
  ]

  var rulings = accepting("kantari dantzari txalapartari")
  expect totals(lists, rulings) is none
  rulings["mendi"] = each(:no_rhyme, :off_theme, :not_a_word)
  expect totals(lists, rulings) == [1 + 2 + 3, 2 + 1, 1, 0]
}

test "there's nothing to earn alone, or from a word that everyone found" {
  expect totals([], Map()) == []
  expect totals([main_list("ane", "gari")], accepting("gari")) == [0]
  expect totals([main_list("ane", "gari"), main_list("jon", "gari")], accepting("gari")) == [0, 0]
}

test "a list is read by its main spellings, each once" {
  joins: Joins = Map.of(["biotza", "bi-hotza"], word => (Word(word), Word("bihotza")))
  written = each("biotza otza", "biotza otza bihotza", "bihotza bi-hotza biotza otza")
  expect handed_in("unai", written).in_main_spellings(joins) == main_list("unai", "bihotza otza")
  expect handed_in("unai", written).in_main_spellings(Map()) == main_list("unai", written)
}

test "equal totals share a place" {
  scores = [7, 9, 0, 9]
  expect scores.map(total => place_of(total, scores)) == [3, 1, 4, 1]
}

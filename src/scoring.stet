// Works out a round's scores from its lists and its rulings.
import ../share/verdicts { Verdict }
import ../share/words { Joins, Word, main_spelling }
import ./facts
import ./state { WordList }

// A student's list, as they wrote it.
pub data HandedIn { student_id: Text, list: WordList }

// The list as it would be if its writer had used the main spellings, each once. Only these are
// scored.
pub type MainList { pub readonly student_id: Text, pub readonly words: List<Word> }
  claim @words.all_distinct(word => word)

pub fn HandedIn.in_main_spellings(self, joins: Joins) -> MainList {
  claim result.student_id == @student_id
  claim result.words == facts.each_once(@list.words.map(word => joins.get(word) else word))

  // A class's standings read every list, so this saves time in the rounds that have no joins.
  if joins.is_empty() {
    return MainList { student_id: @student_id, words: @list.words }
  }

  var words = List<Word>()
  for written in @list.words { words.push_unique(main_spelling(written, joins)) }
  MainList { student_id: @student_id, words }
}

// `word` is a main spelling.
pub data ScoredWord { key word: Text, verdict: Verdict, finder_count: Int, points: Int }

// Whether it's a rhyme that nobody else found.
pub fn ScoredWord.is_unique(self) -> Bool { @verdict is :accepted and @finder_count == 1 }

pub data Scorecard { student_id: Text, words: List<ScoredWord> }

pub fn Scorecard.total(self) -> Int { @words.sum(scored => scored.points) }

// The rule, in the brief's words: one point for every participating classmate who missed the word.
spec fn earned(lists: [MainList], rulings: Map<Word, Verdict>, word: Word) -> Int {
  if rulings.get(word) == :accepted { lists.count(other => not other.words.has(word)) } else { 0 }
}

// Returns a card for each list, or none while any word is waiting for a ruling.
pub fn score(lists: [MainList], rulings: Map<Word, Verdict>) -> List<Scorecard>? {
  claim (result is none) == any one in lists {
    any word in one.words { not rulings.has(word) }
  }

  claim if result is some(cards) {
    cards.size == lists.size and every i in 0..lists.size {
      cards[i].student_id == lists[i].student_id
        and cards[i].words.size == lists[i].words.size
        and every j in 0..cards[i].words.size {
          cards[i].words[j].word == lists[i].words[j]
            and cards[i].words[j].verdict == rulings.get(lists[i].words[j])
            and cards[i].words[j].finder_count
              == lists.count(one => one.words.has(lists[i].words[j]))
            and cards[i].words[j].points == earned(lists, rulings, lists[i].words[j])
        }
    }
  }

  // No word costs a student anything, and nobody gets a point for missing their own word.
  claim if result is some(cards) {
    every card in cards {
      every scored in card.words { 0 <= scored.points < lists.size }
    }
  }

  if lists.any(one => one.words.any(word => not rulings.has(word))) { return none }

  finder_counts = count_finders(lists)
  lists.map(one => Scorecard {
    student_id: one.student_id,
    words: one.words.map(word => {
      verdict = rulings.get(word) else panic("every word has a ruling")
      finder_count = finder_counts.get(word) else panic("every word was counted")
      points = if verdict is :accepted { lists.size - finder_count } else { 0 }
      ScoredWord { word, verdict, finder_count, points }
    }),
  })
}

// Each distinct word, and how many of the lists have it.
fn count_finders(lists: [MainList]) -> Map<Word, Int> {
  claim every word: Word {
    (result.get(word) else 0) == lists.count(one => one.words.has(word))
  }

  claim every word: Word { result.has(word) == lists.any(one => one.words.has(word)) }

  var counts = Map<Word, Int>()
  for done, one in lists {
    invariant every word: Word {
      (counts.get(word) else 0) == lists[..done].count(other => other.words.has(word))
    }

    spec before = counts
    for at, found in one.words {
      invariant every word: Word {
        (counts.get(word) else 0)
          == (before.get(word) else 0) + if one.words[..at].has(word) { 1 } else { 0 }
      }

      counts.get_or_insert(found, 0) += 1
    }
  }

  counts
}

// Equal totals share a place, as in 1, 1, 3.
pub fn place_of(total: Int, totals: [Int]) -> Int { 1 + totals.count(other => other > total) }

// Ruling on the words of a closed round. The last ruling is what brings out the scores.
import calls
import extra/text_order
import server/backend { Tx, User }
import server/store
import ../share/typing
import ../share/verdicts { Verdict }
import ../share/words { Word }
import ./access
import ./facts
import ./scoring { HandedIn }
import ./state { Round, State }

// A word that nobody handed in is a main spelling that the teacher typed.
pub data SheetLine { key word: Word, is_handed_in: Bool, verdict: Verdict?, same_as: Word? }

// Each distinct word, in alphabetical order. It doesn't say who wrote a word or how many did, so a
// ruling can't be swayed by whom it would help.
export query sheet(user: User, db: State, round_id: Text) -> List<SheetLine> {
  claim succeeds
    == (facts.teaches_round(db, user.id, user.role, round_id) and facts.has_closed(db, round_id))

  // These leave just one possible sheet for a round's set of words and its rulings.
  claim if succeeds {
    every word: Word {
      result.any(line => line.word == word)
        == (facts.is_listed(db, round_id, word) or facts.is_main_spelling(db, round_id, word))
    }
  }

  claim if succeeds {
    every line in result {
      line == SheetLine {
        word: line.word,
        is_handed_in: facts.is_listed(db, round_id, line.word),
        verdict: db.rulings.row((round_id, line.word)),
        same_as: db.joins.row((round_id, line.word)),
      }
    }
  }

  claim if succeeds {
    every i in 1..result.size { comes_before(result[i - 1].word, result[i].word) }
  }

  _ = access.round_to_rule_on(db, access.reader(user), round_id)
  words = distinct_words(db, round_id)
  handed_in = Set.of(words)
  sorted_ties_by_spelling(sheet_words(db, round_id, words)).map(word => SheetLine {
    word,
    is_handed_in: handed_in.has(word),
    verdict: db.rulings.get((round_id, word)),
    same_as: db.joins.get((round_id, word)),
  })
}

fn sorted_ties_by_spelling(words: List<Word>) -> List<Word> {
  proved require words.all_distinct(word => word)
  claim is_permutation(result, words)
  claim every i in 1..result.size { comes_before(result[i - 1], result[i]) }

  words.sorted_by(word => rank(word))
}

spec fn comes_before(first: Word, second: Word) -> Bool {
  if rank(first) returns earlier and rank(second) returns later { earlier < later }
}

// The key ignores accents, and a tie would leave two words in the order of their writers.
fn rank(word: Word) -> (Text, Text) { (text_order.sort_key(word), word) }

pub data Ruling { word: Word, verdict: Verdict }

// The main spelling is as the teacher picked or typed it.
pub data Join { word: Word, main: Text }

// Saves all of the rulings and joins, or none of them.
export mutation save(
  edit db: State,
  edit tx: Tx,
  round_id: Text,
  rulings: List<Ruling>,
  joins: List<Join> = [],
) {
  claim if succeeds {
    every given in rulings { db.rulings.row((round_id, given.word)) == given.verdict }
  }

  claim if succeeds {
    every given in joins {
      if typing.read_word(given.main) returns main { db.joins.row((round_id, given.word)) == main }
    }
  }

  // No word is joined unless the teacher asked for that.
  claim every key: (Text, Word) {
    db.joins.row(key) == (old db).joins.row(key)
      or (key.0 == round_id and joins.any(given => given.word == key.1))
  }

  // The scores aren't held back once the last word has its ruling.
  claim if succeeds {
    facts.is_scored(db, round_id) or facts.has_waiting_word(db, round_id)
  }

  round = access.round_to_rule_on(db, access.writer(tx), round_id)
  handed_in = distinct_words(db, round_id)
  spellings = joins.map(given => (given.word, typing.read_word(given.main)))

  // The joins go first, since they're what puts a typed main spelling on the sheet.
  record_joins(edit db.joins, db.rulings, round_id, Set.of(handed_in), spellings)
  record_verdicts(
    edit db.rulings,
    db.joins,
    round_id,
    Set.of(sheet_words(db, round_id, handed_in)),
    rulings,
  )
  if spellings.first_where(((_, main)) => not db.rulings.has((round_id, main))) is some((_, main)) {
    fail calls.invalid(
      "A main spelling has to be accepted or refused itself, and “{main}” isn't. Nothing was saved."
    )
  }

  if round.stage is :closed and handed_in.all(word => db.is_ruled_on(round_id, word)) {
    db.rounds.put(round_id, Round { ..round, stage: :scored, scored_at: tx.now })
  }
}

fn record_joins(
  edit saved: store.Table<(Text, Word), Word>,
  verdicts: store.Table<(Text, Word), Verdict>,
  round_id: Str,
  handed_in: Set<Word>,
  spellings: [(Word, Word)],
) {
  for done, (word, main) in spellings {
    invariant every key: (Text, Word) {
      saved.row(key) == (old saved).row(key)
        or ((old saved).row(key) is none
          and verdicts.row(key) is none
          and key.0 == round_id
          and handed_in.has(key.1)
          and saved.row(key) is some(joined_to)
          and spellings.has((key.1, joined_to)))
    }

    invariant every earlier in spellings[..done] { saved.row((round_id, earlier.0)) == earlier.1 }

    if not handed_in.has(word) { fail not_handed_in(word) }
    if saved.get((round_id, word)) == main { continue }
    if saved.has((round_id, word)) or verdicts.has((round_id, word)) { fail already_ruled_on(word) }
    saved.insert((round_id, word), main)
  }
}

fn record_verdicts(
  edit saved: store.Table<(Text, Word), Verdict>,
  joins: store.Table<(Text, Word), Word>,
  round_id: Str,
  on_sheet: Set<Word>,
  rulings: [Ruling],
) {
  for Ruling { word, verdict } in rulings {
    invariant every key: (Text, Word) {
      saved.row(key) == (old saved).row(key)
        or ((old saved).row(key) is none
          and joins.row(key) is none
          and key.0 == round_id
          and on_sheet.has(key.1))
    }

    if not on_sheet.has(word) { fail not_handed_in(word) }
    if saved.get((round_id, word)) == verdict { continue }
    if saved.has((round_id, word)) or joins.has((round_id, word)) { fail already_ruled_on(word) }
    saved.insert((round_id, word), verdict)
  }
}

fn not_handed_in(word: Str) -> calls.CallError { calls.invalid("Nobody handed in “{word}”.") }

fn already_ruled_on(word: Str) -> calls.CallError {
  calls.invalid("“{word}” already has a ruling, which is final. Nothing was saved.")
}

// The words that were handed in, and any main spellings that the teacher typed.
fn sheet_words(db: State, round_id: Str, handed_in: [Word]) -> List<Word> {
  claim result.all_distinct(word => word)
  claim every word: Word {
    result.has(word) == (handed_in.has(word) or facts.is_main_spelling(db, round_id, word))
  }

  Set.of(handed_in + db.main_spellings(round_id)).into_list()
}

// Each word that's on a list of this closed round.
fn distinct_words(db: State, round_id: Str) -> List<Word> {
  claim result.all_distinct(word => word)
  claim if facts.has_closed(db, round_id) {
    every word: Word { result.has(word) == facts.is_listed(db, round_id, word) }
  }

  words_on(access.handed_in(db, round_id))
}

fn words_on(lists: [HandedIn]) -> List<Word> {
  claim result.all_distinct(word => word)
  claim every word: Word {
    result.has(word) == lists.any(one => one.list.words.has(word))
  }

  var words = Set<Word>()
  for done, one in lists {
    invariant every word: Word {
      words.has(word) == lists[..done].any(it => it.list.words.has(word))
    }

    for written in one.list.words { _ = words.add(written) }
  }

  words.into_list()
}

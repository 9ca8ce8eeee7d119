// Ruling on the words of a closed round. The last ruling is what brings out the scores.
import calls
import extra/text_order
import server/backend { Tx, User }
import server/store
import ../share/verdicts { Verdict }
import ../share/words { Word }
import ./access
import ./facts
import ./scoring
import ./state { Round, State }

pub data SheetLine { key word: Word, verdict: Verdict? }

// Each distinct word, in alphabetical order. It doesn't say who wrote a word or how many did, so a
// ruling can't be swayed by whom it would help.
export query sheet(user: User, db: State, round_id: Text) -> List<SheetLine> {
  claim succeeds
    == (facts.teaches_round(db, user.id, user.role, round_id) and facts.has_closed(db, round_id))

  // These leave just one possible sheet for a round's set of words and its rulings.
  claim if succeeds {
    every word: Word {
      result.any(line => line.word == word) == facts.is_listed(db, round_id, word)
    }
  }

  claim if succeeds {
    every line in result {
      line == SheetLine { word: line.word, verdict: db.rulings.row((round_id, line.word)) }
    }
  }

  claim if succeeds {
    every i in 1..result.size { comes_before(result[i - 1].word, result[i].word) }
  }

  _ = access.round_to_rule_on(db, access.reader(user), round_id)
  in_order(distinct_words(db, round_id))
    .map(word => SheetLine { word, verdict: db.rulings.get((round_id, word)) })
}

fn in_order(words: List<Word>) -> List<Word> {
  proved require words.all_distinct(word => word)
  claim is_permutation(result, words)
  claim every i in 1..result.size { comes_before(result[i - 1], result[i]) }

  words.sorted_by(word => rank(word))
}

spec fn comes_before(first: Word, second: Word) -> Bool {
  if rank(first) returns earlier and rank(second) returns later { earlier < later }
}

// The key ignores accents, and a tie would leave two words in the order of their writers.
fn rank(word: Word) -> (Text, Text) { (text_order.sort_key(word), word) }

pub data Ruling { word: Word, verdict: Verdict }

// Saves all of the rulings, or none of them.
export mutation save(edit db: State, edit tx: Tx, round_id: Text, rulings: List<Ruling>) {
  claim if succeeds {
    every given in rulings { db.rulings.row((round_id, given.word)) == given.verdict }
  }

  // The scores aren't held back once the last word has its ruling.
  claim if succeeds {
    facts.is_scored(db, round_id) or facts.has_waiting_word(db, round_id)
  }

  round = access.round_to_rule_on(db, access.writer(tx), round_id)
  handed_in = Set.of(distinct_words(db, round_id))
  record(edit db.rulings, round_id, handed_in, rulings)
  if round.stage is :closed and handed_in.all(word => db.rulings.has((round_id, word))) {
    db.rounds.put(round_id, Round { ..round, stage: :scored, scored_at: tx.now })
  }
}

fn record(
  edit saved: store.Table<(Text, Word), Verdict>,
  round_id: Str,
  handed_in: Set<Word>,
  rulings: [Ruling],
) {
  for Ruling { word, verdict } in rulings {
    invariant every key: (Text, Word) {
      saved.row(key) == (old saved).row(key)
        or ((old saved).row(key) is none and key.0 == round_id and handed_in.has(key.1))
    }

    if not handed_in.has(word) { fail calls.invalid("Nobody handed in “{word}”.") }
    match saved.get((round_id, word)) {
      none => saved.insert((round_id, word), verdict)
      some(earlier) => if earlier != verdict {
        fail calls.invalid("“{word}” already has a ruling, which is final. Nothing was saved.")
      }
    }
  }
}

// Each word that's on a list of this closed round.
fn distinct_words(db: State, round_id: Str) -> List<Word> {
  claim result.all_distinct(word => word)
  claim if facts.has_closed(db, round_id) {
    every word: Word { result.has(word) == facts.is_listed(db, round_id, word) }
  }

  scoring.count_finders(access.handed_in(db, round_id)).keys()
}

// Ruling on the words of a closed round. The last ruling is what brings out the scores.
import calls
import extra/text_order
import server/backend { Tx, User }
import ../share/verdicts { Verdict }
import ../share/words { Word }
import ./access
import ./scoring
import ./state { Round, State }

pub data SheetLine { key word: Word, verdict: Verdict? }

// Each distinct word, in alphabetical order. It doesn't say who wrote a word or how many did, so a
// ruling can't be swayed by whom it would help.
export query sheet(user: User, db: State, round_id: Text) -> List<SheetLine> {
  _ = access.round_to_rule_on(db, access.reader(user), round_id)
  var lines = scoring.count_finders(access.handed_in(db, round_id))
    .keys()
    .map(word => SheetLine { word, verdict: db.rulings.get((round_id, word)) })

  text_order.sort_by(edit lines, line => line.word)
  lines
}

pub data Ruling { word: Word, verdict: Verdict }

// Saves all of the rulings, or none of them.
export mutation save(edit db: State, edit tx: Tx, round_id: Text, rulings: List<Ruling>) {
  round = access.round_to_rule_on(db, access.writer(tx), round_id)
  handed_in = distinct_words(db, round_id)
  for Ruling { word, verdict } in rulings {
    invariant every key: (Text, Word) {
      db.rulings.row(key) == (old db).rulings.row(key)
        or ((old db).rulings.row(key) is none and key.0 == round_id and handed_in.has(key.1))
    }

    if not handed_in.has(word) { fail calls.invalid("Nobody handed in “{word}”.") }
    match db.rulings.get((round_id, word)) {
      none => db.rulings.insert((round_id, word), verdict)
      some(earlier) => if earlier != verdict {
        fail calls.invalid("“{word}” already has a ruling, which is final. Nothing was saved.")
      }
    }
  }

  if handed_in.all(word => db.rulings.has((round_id, word))) {
    db.rounds.put(round_id, Round { ..round, stage: :scored })
  }
}

// Each word that's on a list of this closed round.
fn distinct_words(db: State, round_id: Str) -> Set<Word> {
  claim if db.rounds.row(round_id)?.stage is some(:closed | :scored) {
    every word: Word { result.has(word) == db.is_listed(round_id, word) }
  }

  Set.of(access.handed_in(db, round_id).flat_map(one => copy one.list.words))
}

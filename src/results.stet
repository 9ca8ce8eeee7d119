// The queries for a round's results and a class's standings, which everyone in the class may see.
import server/backend { User }
import ../share/words { Word }
import ./access
import ./facts
import ./found_words { FoundWord }
import ./results_claims { are_placed, are_true_words, lines_are_true }
import ./scorecards
import ./standings { Standing }
import ./state { State }

pub data Results { standings: List<Standing>, words: List<FoundWord> }

// It's none until the round is scored.
export query of_round(user: User, db: State, round_id: Text) -> Results? {
  claim succeeds == facts.may_see_round(db, user, round_id)
  claim if succeeds { (result is not none) == facts.is_scored(db, round_id) }
  claim if succeeds and result is some(shown) {
    is_permutation(
      shown.standings.map(row => row.id),
      facts.list_keys(db, round_id).map(key => key.1),
    )
  }

  claim if succeeds and result is some(shown) {
    are_placed(shown.standings) and every row in shown.standings {
      row.points == facts.round_points(db, round_id, row.id) and row.is_me == (row.id == user.id)
    }
  }

  claim if succeeds and result is some(shown) { are_true_words(db, round_id, user.id, shown.words) }

  claim if succeeds and result is some(shown) {
    every line in shown.words {
      every word: Word {
        line.joined.has(word)
          == (db.joins.row((round_id, word)) is some(main) and main == line.word)
      }
    }
  }

  caller = access.reader(user)
  if access.round(db, caller, round_id).stage is not :scored { return none }
  cards = scorecards.of_round(db, round_id)
  words = found_words.list(db, caller, cards, db.joins_in(round_id))
  proof lines_are_true(db, round_id, cards, caller.id, words)
  Results {
    standings: standings.rank(db, caller, cards.map(card => copy card.student_id), cards),
    words,
  }
}

// The class's present students, by their points in all of its scored rounds.
export query of_class(user: User, db: State, class_id: Text) -> List<Standing> {
  claim succeeds == facts.is_in_class(db, user, class_id)
  claim if succeeds {
    result.all_distinct(row => row.id) and every id: Text {
      result.any(row => row.id == id) == (db.enrolments.row((class_id, id)) == :enrolled)
    }
  }

  claim if succeeds {
    are_placed(result) and every row in result {
      row.points == facts.class_points(db, class_id, row.id) and row.is_me == (row.id == user.id)
    }
  }

  caller = access.reader(user)
  _ = access.class(db, caller, class_id)
  standings.rank(db, caller, db.student_ids(class_id), scorecards.of_class(db, class_id))
}

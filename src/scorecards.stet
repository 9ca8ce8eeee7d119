// Reads scorecards from the saved rows. Every score that anyone is shown comes from here, whether
// in a round's results, a class's standings or a rhyme book.
import ../share/verdicts { Verdict }
import ../share/words { Word }
import ./access
import ./facts
import ./results_claims { are_true_cards, cards_add_up, points_on }
import ./scoring { MainList, Scorecard }
import ./state { State }

// A card for each list, or no cards until the round is scored.
pub fn of_round(db: State, round_id: Str) -> List<Scorecard> {
  claim if db.rounds.row(round_id)?.stage != :scored { result.is_empty() }
  claim if facts.is_scored(db, round_id) { are_true_cards(db, round_id, result) }
  claim every id: Text {
    points_on(result, id) == facts.round_points(db, round_id, id)
  }

  if not db.is_scored(round_id) { return [] }
  lists = main_lists(db, round_id)
  prove every word: Word {
    lists.count(one => one.words.has(word)) == facts.finder_count(db, round_id, word)
      and lists.count(one => not one.words.has(word)) == facts.miss_count(db, round_id, word)
  }

  cards =
    scoring.score(lists, rulings_in(db, round_id)) else panic("a scored round has every ruling")
  prove are_true_cards(db, round_id, cards)
  prove every id: Text { points_on(cards, id) == facts.round_points(db, round_id, id) } by {
    cards_add_up(db, round_id, cards, id)
  }

  cards
}

// A closed round's lists, as if everyone had written the main spellings, each once.
fn main_lists(db: State, round_id: Str) -> List<MainList> {
  proved require facts.has_closed(db, round_id)
  spec keys = facts.list_keys(db, round_id)
  claim result.size == keys.size and every i in 0..keys.size {
    result[i].student_id == keys[i].1
      and result[i].words == facts.main_words(db, round_id, keys[i].1)
  }

  joins = db.joins_in(round_id)
  access.handed_in(db, round_id).map(one => one.in_main_spellings(joins))
}

fn rulings_in(db: State, round_id: Str) -> Map<Word, Verdict> {
  claim every word: Word { result.get(word) == db.rulings.row((round_id, word)) }

  Map.of(db.rulings.all().under(round_id).to_list(), ((key, verdict)) => (key.1, verdict))
}

// The cards of all of a class's scored rounds.
pub fn of_class(db: State, class_id: Str) -> List<Scorecard> {
  claim every id: Text {
    points_on(result, id) == facts.class_points(db, class_id, id)
  }

  all_together(db.round_ids(class_id).map(round_id => of_round(db, round_id)))
}

fn all_together(take by_round: List<List<Scorecard>>) -> List<Scorecard> {
  claim every id: Text {
    points_on(result, id) == (old by_round).sum(cards => points_on(cards, id))
  }

  by_round.flatten()
}

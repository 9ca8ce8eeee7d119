// A round's results, which the whole class sees once every word has a ruling.
part results_claims

import fields
import extra/text_order
import server/backend { User }
import ../share/names
import ../share/verdicts { Verdict }
import ../share/words { Joins, Word }
import ./access
import ./account
import ./facts
import ./scoring { MainList, Scorecard, ScoredWord }
import ./state { State }

// Every score that anyone is shown comes from here.
pub fn scorecards(db: State, round_id: Str) -> List<Scorecard> {
  claim if db.rounds.row(round_id)?.stage != :scored { result.is_empty() }
  claim if facts.is_scored(db, round_id) { are_true_cards(db, round_id, result) }
  claim every id: Text {
    points_on(result, id) == facts.round_points(db, round_id, id)
  }

  if not db.is_scored(round_id) { return [] }
  lists = main_lists(db, round_id)
  prove every word: Word {
    lists.count(one => one.words.has(word)) == facts.finder_count(db, round_id, word)
      and lists.count(one => not one.words.has(word)) == facts.miss_count(db, round_id, word)
  }

  cards =
    scoring.score(lists, rulings_in(db, round_id)) else panic("a scored round has every ruling")
  prove are_true_cards(db, round_id, cards)
  prove every id: Text { points_on(cards, id) == facts.round_points(db, round_id, id) } by {
    cards_add_up(db, round_id, cards, id)
  }

  cards
}

// A closed round's lists, as if everyone had written the main spellings, each once.
fn main_lists(db: State, round_id: Str) -> List<MainList> {
  proved require facts.has_closed(db, round_id)
  spec keys = facts.list_keys(db, round_id)
  claim result.size == keys.size and every i in 0..keys.size {
    result[i].student_id == keys[i].1
      and result[i].words == facts.main_words(db, round_id, keys[i].1)
  }

  joins = db.joins_in(round_id)
  lists = access.handed_in(db, round_id)
  prove every one in lists {
    identical(
      one.list.words.map(word => joins.get(word) else word),
      facts.words_of(db, round_id, one.student_id)
        .map(word => facts.main_spelling(db, round_id, word)),
    )
  }

  lists.map(one => one.in_main_spellings(joins))
}

fn rulings_in(db: State, round_id: Str) -> Map<Word, Verdict> {
  claim every word: Word { result.get(word) == db.rulings.row((round_id, word)) }

  Map.of(db.rulings.all().under(round_id).to_list(), ((key, verdict)) => (key.1, verdict))
}

// How a student has done, in one round or over several.
pub data Standing {
  key id: Text,
  name: Text,
  is_me: Bool,
  place: Int = 1,
  points: Int,
  round_count: Int,
  accepted_count: Int,
  unique_count: Int,  // of accepted words that nobody else found
}

pub Standing is fields.Fields

pub data FoundWord {
  key word: Text,
  joined: List<Word> = [],  // The other spellings, in alphabetical order.
  verdict: Verdict,
  points: Int,
  finder_count: Int,
  finders: Text,
  is_mine: Bool,
}

pub FoundWord is fields.Fields

// The standings are best first, and the words are rarest first, with the refused ones last.
pub data Results { standings: List<Standing>, words: List<FoundWord> }

// It's none until the round is scored.
export query of_round(user: User, db: State, round_id: Text) -> Results? {
  claim succeeds == facts.may_see_round(db, user, round_id)
  claim if succeeds { (result is not none) == facts.is_scored(db, round_id) }
  claim if succeeds and result is some(shown) {
    is_permutation(
      shown.standings.map(row => row.id),
      facts.list_keys(db, round_id).map(key => key.1),
    )
  }

  claim if succeeds and result is some(shown) {
    are_placed(shown.standings) and every row in shown.standings {
      row.points == facts.round_points(db, round_id, row.id) and row.is_me == (row.id == user.id)
    }
  }

  claim if succeeds and result is some(shown) { are_true_words(db, round_id, user.id, shown.words) }

  claim if succeeds and result is some(shown) {
    every line in shown.words {
      every word: Word {
        line.joined.has(word)
          == (db.joins.row((round_id, word)) is some(main) and main == line.word)
      }
    }
  }

  caller = access.reader(user)
  if access.round(db, caller, round_id).stage is not :scored { return none }
  cards = scorecards(db, round_id)
  words = found_words(db, caller, cards, db.joins_in(round_id))
  proof lines_are_true(db, round_id, cards, caller.id, words)
  Results {
    standings: standings(db, caller, cards.map(card => copy card.student_id), cards),
    words,
  }
}

// The class's present students, by their points in all of its scored rounds.
export query of_class(user: User, db: State, class_id: Text) -> List<Standing> {
  claim succeeds == facts.is_in_class(db, user, class_id)
  claim if succeeds {
    result.all_distinct(row => row.id) and every id: Text {
      result.any(row => row.id == id) == (db.enrolments.row((class_id, id)) == :enrolled)
    }
  }

  claim if succeeds {
    are_placed(result) and every row in result {
      row.points == facts.class_points(db, class_id, row.id) and row.is_me == (row.id == user.id)
    }
  }

  caller = access.reader(user)
  _ = access.class(db, caller, class_id)
  standings(db, caller, db.student_ids(class_id), class_cards(db, class_id))
}

fn class_cards(db: State, class_id: Str) -> List<Scorecard> {
  claim every id: Text {
    points_on(result, id) == facts.class_points(db, class_id, id)
  }

  all_together(db.round_ids(class_id).map(round_id => scorecards(db, round_id)))
}

fn all_together(take by_round: List<List<Scorecard>>) -> List<Scorecard> {
  claim every id: Text {
    points_on(result, id) == (old by_round).sum(cards => points_on(cards, id))
  }

  by_round.flatten()
}

fn standings(
  db: State,
  caller: access.Caller,
  student_ids: [Text],
  cards: [Scorecard],
) -> List<Standing> {
  claim is_permutation(result.map(row => row.id), student_ids)
  claim every row in result {
    row.points == points_on(cards, row.id) and row.is_me == (row.id == caller.id)
  }

  claim are_placed(result)

  placed(student_ids.map(id => tally(db, caller, id, cards)))
}

fn tally(db: State, caller: access.Caller, id: Str, cards: [Scorecard]) -> Standing {
  claim result.id == id
    and result.is_me == (id == caller.id)
    and result.points == points_on(cards, id)

  theirs = cards.filter(card => card.student_id == id)
  Standing {
    id,
    name: account.name_of(db, id),
    is_me: id == caller.id,
    points: theirs.sum(card => card.total()),
    round_count: theirs.size,
    accepted_count: theirs.sum(card => card.words.count(scored => scored.verdict is :accepted)),
    unique_count: theirs.sum(card => card.words.count(scored => scored.is_unique())),
  }
}

fn placed(rows: [Standing]) -> List<Standing> {
  claim is_permutation(result.map(row => row.id), rows.map(row => row.id))
  claim every row in result {
    any given in rows { identical(row, Standing { ..given, place: row.place }) }
  }

  claim are_placed(result)

  totals = rows.map(row => row.points)
  numbered = rows.map(row => Standing { ..row, place: scoring.place_of(row.points, totals) })
  sorted = numbered.sorted_by(row => (row.place, text_order.sort_key(row.name)))
  prove every points: Int {
    sorted.count(row => row.points > points) == totals.count(total => total > points)
  }

  sorted
}

// Each distinct word as it was scored, with the ids of those who found it.
fn by_word(cards: [Scorecard]) -> Map<Text, (ScoredWord, List<Text>)> {
  claim every word, (scored, _) in result {
    scored.word == word and cards.any(card => card.words.has(scored))
  }

  claim every word: Text {
    every id: Text {
      (result.get(word) is some((_, ids)) and ids.has(id)) == has_word(cards, id, word)
    }
  }

  var found = Map<Text, (ScoredWord, List<Text>)>()
  for done, card in cards {
    invariant every word, (scored, _) in found {
      scored.word == word and cards.any(other => other.words.has(scored))
    }

    invariant every word: Text {
      every id: Text {
        (found.get(word) is some((_, ids)) and ids.has(id)) == has_word(cards[..done], id, word)
      }
    }

    for at, scored in card.words {
      invariant every word, (first, _) in found {
        first.word == word and cards.any(other => other.words.has(first))
      }

      invariant every word: Text {
        every id: Text {
          (found.get(word) is some((_, ids)) and ids.has(id))
            == (has_word(cards[..done], id, word)
              or (id == card.student_id and card.words[..at].any(it => it.word == word)))
        }
      }

      found.get_or_insert(scored.word, (scored, [])).1.push(card.student_id)
    }
  }

  found
}

fn found_words(
  db: State,
  caller: access.Caller,
  cards: [Scorecard],
  joins: Joins,
) -> List<FoundWord> {
  claim lines_match_cards(cards, caller.id, result)
  claim every line in result {
    every word: Word {
      line.joined.has(word) == (joins.get(word) is some(main) and main == line.word)
    }
  }

  found = by_word(cards)
  prove every card in cards {
    every scored in card.words {
      has_word(cards, card.student_id, scored.word) and found.has(scored.word)
    }
  }

  var words = found.values().map(((scored, finder_ids)) => {
    ScoredWord { word, verdict, points, finder_count } = scored
    finders =
      finder_ids.map(id => account.name_of(db, id)).sorted_by(name => text_order.sort_key(name))
    FoundWord {
      word,
      joined: joined_to(word, joins),
      verdict,
      points,
      finder_count,
      finders: finders.map(name => names.shown(name)).join(", "),
      is_mine: finder_ids.has(caller.id),
    }
  })

  prove every word, _ in found { words.any(line => line.word == word) }
  prove words.all_distinct(line => line.word)
  words.sort_by(it => (it.verdict is not :accepted, -it.points, text_order.sort_key(it.word)))
  words
}

fn joined_to(word: Str, joins: Joins) -> List<Word> {
  claim every spelling: Word {
    result.has(spelling) == (joins.get(spelling) is some(main) and main == word)
  }

  var spellings = List<Word>()
  for spelling, main in joins {
    if main == word { spellings.push(spelling) }
  }

  spellings.sorted_by(spelling => text_order.sort_key(spelling))
}

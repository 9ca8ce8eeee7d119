// A round's results, which the whole class sees once every word has a ruling.
import fields
import extra/text_order
import server/backend { User }
import ../share/verdicts { Verdict }
import ../share/words { Word }
import ./access
import ./account
import ./facts
import ./scoring { Scorecard, ScoredWord }
import ./state { State }

// Every score that anyone is shown comes from here.
pub fn scorecards(db: State, round_id: Str) -> List<Scorecard> {
  claim if db.rounds.row(round_id)?.stage != :scored { result.is_empty() }
  claim if facts.is_scored(db, round_id) { are_true_cards(db, round_id, result) }
  claim every id: Text {
    points_on(result, id) == facts.round_points(db, round_id, id)
  }

  if not db.is_scored(round_id) { return [] }
  lists = access.handed_in(db, round_id)
  prove every word: Word {
    lists.count(one => one.list.words.has(word)) == facts.finder_count(db, round_id, word)
      and lists.count(one => not one.list.words.has(word)) == facts.miss_count(db, round_id, word)
  }

  cards =
    scoring.score(lists, rulings_in(db, round_id)) else panic("a scored round has every ruling")
  prove are_true_cards(db, round_id, cards)
  prove every id: Text { points_on(cards, id) == facts.round_points(db, round_id, id) } by {
    cards_add_up(db, round_id, cards, id)
  }

  cards
}

fn rulings_in(db: State, round_id: Str) -> Map<Word, Verdict> {
  claim every word: Word { result.get(word) == db.rulings.row((round_id, word)) }

  Map.of(db.rulings.all().under(round_id).to_list(), ((key, verdict)) => (key.1, verdict))
}

// How a student has done, in one round or over several.
pub data Standing {
  key id: Text,
  name: Text,
  is_me: Bool,
  place: Int = 1,
  points: Int,
  round_count: Int,
  accepted_count: Int,
  unique_count: Int,  // of accepted words that nobody else found
}

pub Standing is fields.Fields

pub data FoundWord {
  key word: Text,
  verdict: Verdict,
  points: Int,
  finder_count: Int,
  finders: Text,
  is_mine: Bool,
}

pub FoundWord is fields.Fields

// The standings are best first, and the words are rarest first, with the refused ones last.
pub data Results { standings: List<Standing>, words: List<FoundWord> }

// It's none until the round is scored.
export query of_round(user: User, db: State, round_id: Text) -> Results? {
  claim if succeeds { (result is not none) == facts.is_scored(db, round_id) }
  claim if succeeds and result is some(shown) {
    is_permutation(
      shown.standings.map(row => row.id),
      facts.list_keys(db, round_id).map(key => key.1),
    )
  }

  claim if succeeds and result is some(shown) {
    are_placed(shown.standings) and every row in shown.standings {
      row.points == facts.round_points(db, round_id, row.id) and row.is_me == (row.id == user.id)
    }
  }

  caller = access.reader(user)
  if access.round(db, caller, round_id).stage is not :scored { return none }
  cards = scorecards(db, round_id)
  Results {
    standings: standings(db, caller, cards.map(card => copy card.student_id), cards),
    words: found_words(db, caller, cards),
  }
}

// The class's present students, by their points in all of its scored rounds.
export query of_class(user: User, db: State, class_id: Text) -> List<Standing> {
  claim if succeeds {
    result.all_distinct(row => row.id) and every id: Text {
      result.any(row => row.id == id) == (db.enrolments.row((class_id, id)) == :enrolled)
    }
  }

  claim if succeeds {
    are_placed(result) and every row in result {
      row.points == facts.class_points(db, class_id, row.id) and row.is_me == (row.id == user.id)
    }
  }

  caller = access.reader(user)
  _ = access.class(db, caller, class_id)
  standings(db, caller, db.student_ids(class_id), class_cards(db, class_id))
}

fn class_cards(db: State, class_id: Str) -> List<Scorecard> {
  claim every id: Text {
    points_on(result, id) == facts.class_points(db, class_id, id)
  }

  round_ids = db.round_ids(class_id)
  var cards = List<Scorecard>()
  for done, round_id in round_ids {
    invariant every id: Text {
      points_on(cards, id) == round_ids[..done].sum(earlier => facts.round_points(db, earlier, id))
    }

    cards.append(scorecards(db, round_id))
  }

  cards
}

fn standings(
  db: State,
  caller: access.Caller,
  student_ids: [Text],
  cards: [Scorecard],
) -> List<Standing> {
  claim is_permutation(result.map(row => row.id), student_ids)
  claim every row in result {
    row.points == points_on(cards, row.id) and row.is_me == (row.id == caller.id)
  }

  claim are_placed(result)

  placed(student_ids.map(id => tally(db, caller, id, cards)))
}

fn tally(db: State, caller: access.Caller, id: Str, cards: [Scorecard]) -> Standing {
  claim result.id == id
    and result.is_me == (id == caller.id)
    and result.points == points_on(cards, id)

  theirs = cards.filter(card => card.student_id == id)
  Standing {
    id,
    name: account.name_of(db, id),
    is_me: id == caller.id,
    points: theirs.sum(card => card.total()),
    round_count: theirs.size,
    accepted_count: theirs.sum(card => card.words.count(scored => scored.verdict is :accepted)),
    unique_count: theirs.sum(card => card.words.count(scored => scored.is_unique())),
  }
}

fn placed(rows: [Standing]) -> List<Standing> {
  claim is_permutation(result.map(row => row.id), rows.map(row => row.id))
  claim every row in result {
    any given in rows { identical(row, Standing { ..given, place: row.place }) }
  }

  claim are_placed(result)

  totals = rows.map(row => row.points)
  numbered = rows.map(row => Standing { ..row, place: scoring.place_of(row.points, totals) })
  sorted = numbered.sorted_by(row => (row.place, text_order.sort_key(row.name)))
  prove every points: Int {
    sorted.count(row => row.points > points) == totals.count(total => total > points)
  }

  sorted
}

fn found_words(db: State, caller: access.Caller, cards: [Scorecard]) -> List<FoundWord> {
  var found = Map<Text, (ScoredWord, List<Text>)>()
  for card in cards {
    for scored in card.words {
      found.get_or_insert(scored.word, (scored, [])).1.push(card.student_id)
    }
  }

  var words = found.values().map(((scored, finder_ids)) => {
    ScoredWord { word, verdict, points, finder_count } = scored
    finders =
      finder_ids.map(id => account.name_of(db, id)).sorted_by(name => text_order.sort_key(name))
    FoundWord {
      word,
      verdict,
      points,
      finder_count,
      finders: finders.join(", "),
      is_mine: finder_ids.has(caller.id),
    }
  })

  words.sort_by(it => (it.verdict is not :accepted, -it.points, text_order.sort_key(it.word)))
  words
}

// ## What the claims say

// There's a card for each saved list. It has that list's words, and each word has its saved ruling,
// its number of finders and its points.
spec fn are_true_cards(db: State, round_id: Str, cards: [Scorecard]) -> Bool {
  keys = facts.list_keys(db, round_id)
  cards.size == keys.size
    and (every i in 0..keys.size { cards[i].student_id == keys[i].1 })
    and every card in cards { is_true_card(db, round_id, card) }
}

spec fn is_true_card(db: State, round_id: Str, card: Scorecard) -> Bool {
  words = facts.words_of(db, round_id, card.student_id)
  card.words.size == words.size and every i, scored in card.words {
    scored.word == words[i]
      and scored.verdict == db.rulings.row((round_id, words[i]))
      and scored.finder_count == facts.finder_count(db, round_id, words[i])
      and scored.points == facts.word_points(db, round_id, words[i])
  }
}

spec fn points_on(cards: [Scorecard], student_id: Str) -> Int {
  cards
    .filter(card => card.student_id == student_id)
    .sum(card => card.words.sum(scored => scored.points))
}

// The best come first, and a student's place is one more than the number who have more points.
spec fn are_placed(rows: [Standing]) -> Bool {
  (every i in 1..rows.size { rows[i - 1].place <= rows[i].place }) and every row in rows {
    row.place == 1 + rows.count(other => other.points > row.points)
  }
}

// A student has at most one card in a round, so no word is counted twice.
proof fn cards_add_up(db: State, round_id: Str, cards: [Scorecard], student_id: Text) {
  require facts.is_scored(db, round_id), are_true_cards(db, round_id, cards)
  claim points_on(cards, student_id) == facts.round_points(db, round_id, student_id)

  facts.each_list_has_one_key(db, round_id)
  prove cards.all_distinct(card => card.student_id)
  prove every card in cards {
    card.words.sum(scored => scored.points) == facts.round_points(db, round_id, card.student_id)
  }

  if cards.find_where(card => card.student_id == student_id) is some(at) {
    prove every i in 0..cards.size { (cards[i].student_id == student_id) == (i == at) }
  }
}

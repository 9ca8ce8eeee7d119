// A round's results, which the whole class sees once every word has a ruling.
import fields
import extra/text_order
import server/backend { User }
import ../share/verdicts { Verdict }
import ../share/words { Word }
import ./access
import ./account
import ./facts
import ./scoring { Scorecard, ScoredWord }
import ./state { State }

// Every score that anyone is shown comes from here.
pub fn scorecards(db: State, round_id: Str) -> List<Scorecard> {
  claim if db.rounds.row(round_id)?.stage != :scored { result.is_empty() }

  spec keys = facts.list_keys(db, round_id)
  claim if facts.is_scored(db, round_id) {
    result.size == keys.size and every i in 0..keys.size { result[i].student_id == keys[i].1 }
  }

  claim every card in result { is_true_card(db, round_id, card) }

  if not db.is_scored(round_id) { return [] }
  lists = access.handed_in(db, round_id)
  prove every word: Word {
    lists.count(one => one.list.words.has(word)) == facts.finder_count(db, round_id, word)
  }

  scoring.score(lists, rulings_in(db, round_id)) else panic("a scored round has every ruling")
}

// A card has its student's saved words, each with its saved ruling, its finders and its points.
spec fn is_true_card(db: State, round_id: Str, card: Scorecard) -> Bool {
  words = facts.words_of(db, round_id, card.student_id)
  card.words.size == words.size and every i, scored in card.words {
    scored.word == words[i]
      and scored.verdict == db.rulings.row((round_id, words[i]))
      and scored.finder_count == facts.finder_count(db, round_id, words[i])
      and scored.points == facts.word_points(db, round_id, words[i])
  }
}

fn rulings_in(db: State, round_id: Str) -> Map<Word, Verdict> {
  claim every word: Word { result.get(word) == db.rulings.row((round_id, word)) }

  Map.of(db.rulings.all().under(round_id).to_list(), ((key, verdict)) => (key.1, verdict))
}

// How a student has done, in one round or over several.
pub data Standing {
  key id: Text,
  name: Text,
  is_me: Bool,
  place: Int = 1,
  points: Int,
  round_count: Int,
  accepted_count: Int,
  unique_count: Int,  // of accepted words that nobody else found
}

pub Standing is fields.Fields

pub data FoundWord {
  key word: Text,
  verdict: Verdict,
  points: Int,
  finder_count: Int,
  finders: Text,
  is_mine: Bool,
}

pub FoundWord is fields.Fields

// The standings are best first, and the words are rarest first, with the refused ones last.
pub data Results { standings: List<Standing>, words: List<FoundWord> }

// It's none until the round is scored.
export query of_round(user: User, db: State, round_id: Text) -> Results? {
  caller = access.reader(user)
  if access.round(db, caller, round_id).stage is not :scored { return none }
  cards = scorecards(db, round_id)
  Results {
    standings: standings(db, caller, cards.map(card => copy card.student_id), cards),
    words: found_words(db, caller, cards),
  }
}

// The class's present students, by their points in all of its scored rounds.
export query of_class(user: User, db: State, class_id: Text) -> List<Standing> {
  caller = access.reader(user)
  _ = access.class(db, caller, class_id)
  cards = db.round_ids(class_id).flat_map(round_id => scorecards(db, round_id))
  standings(db, caller, db.student_ids(class_id), cards)
}

fn standings(
  db: State,
  caller: access.Caller,
  student_ids: [Text],
  cards: [Scorecard],
) -> List<Standing> {
  var rows = student_ids.map(id => {
    theirs = cards.filter(card => card.student_id == id)
    Standing {
      id,
      name: account.name_of(db, id),
      is_me: id == caller.id,
      points: theirs.sum(card => card.total()),
      round_count: theirs.size,
      accepted_count: theirs.sum(card => card.words.count(scored => scored.verdict is :accepted)),
      unique_count: theirs.sum(card => card.words.count(scored => scored.is_unique())),
    }
  })

  totals = rows.map(row => row.points)
  for edit row in rows { row.place = scoring.place_of(row.points, totals) }
  rows.sort_by(row => (row.place, text_order.sort_key(row.name)))
  rows
}

fn found_words(db: State, caller: access.Caller, cards: [Scorecard]) -> List<FoundWord> {
  var found = Map<Text, (ScoredWord, List<Text>)>()
  for card in cards {
    for scored in card.words {
      found.get_or_insert(scored.word, (scored, [])).1.push(card.student_id)
    }
  }

  var words = found.values().map(((scored, finder_ids)) => {
    ScoredWord { word, verdict, points, finder_count } = scored
    finders =
      finder_ids.map(id => account.name_of(db, id)).sorted_by(name => text_order.sort_key(name))
    FoundWord {
      word,
      verdict,
      points,
      finder_count,
      finders: finders.join(", "),
      is_mine: finder_ids.has(caller.id),
    }
  })

  words.sort_by(it => (it.verdict is not :accepted, -it.points, text_order.sort_key(it.word)))
  words
}

// What the claims say of a scorecard, a standing and a row of the table of words. None of this is
// built.
import ../share/words { Word }
import ./facts
import ./found_words { FoundWord }
import ./scoring { Scorecard, ScoredWord }
import ./standings { Standing }
import ./state { State }

// There's a card for each saved list. It has that list's main spellings, and each has its saved
// ruling, its number of finders and its points.
pub spec fn are_true_cards(db: State, round_id: Str, cards: [Scorecard]) -> Bool {
  keys = facts.list_keys(db, round_id)
  cards.size == keys.size
    and (every i in 0..keys.size { cards[i].student_id == keys[i].1 })
    and every card in cards { is_true_card(db, round_id, card) }
}

spec fn is_true_card(db: State, round_id: Str, card: Scorecard) -> Bool {
  words = facts.main_words(db, round_id, card.student_id)
  card.words.size == words.size and every i, scored in card.words {
    scored.word == words[i]
      and scored.verdict == db.rulings.row((round_id, words[i]))
      and scored.finder_count == facts.finder_count(db, round_id, words[i])
      and scored.points == facts.word_points(db, round_id, words[i])
  }
}

// Each word that was handed in is shown once, under its main spelling, with its saved ruling, its
// finders and its points.
pub spec fn are_true_words(db: State, round_id: Str, viewer_id: Str, lines: [FoundWord]) -> Bool {
  lines.all_distinct(line => line.word)
    and (every word: Word {
      if facts.is_found(db, round_id, word) { lines.any(line => line.word == word) }
    })
    and every line in lines {
      any word: Word {
        line.word == word
          and facts.is_found(db, round_id, word)
          and line.verdict == db.rulings.row((round_id, word))
          and line.finder_count == facts.finder_count(db, round_id, word)
          and line.points == facts.word_points(db, round_id, word)
          and line.is_mine == facts.main_words(db, round_id, viewer_id).has(word)
      }
    }
}

pub spec fn lines_match_cards(cards: [Scorecard], viewer_id: Str, lines: [FoundWord]) -> Bool {
  lines.all_distinct(line => line.word)
    and (every card in cards {
      every scored in card.words { lines.any(line => line.word == scored.word) }
    })
    and every line in lines {
      line.is_mine == has_word(cards, viewer_id, line.word)
        and cards.any(card => card.words.has(ScoredWord {
          word: line.word,
          verdict: line.verdict,
          finder_count: line.finder_count,
          points: line.points,
        }))
    }
}

pub spec fn has_word(cards: [Scorecard], student_id: Str, word: Str) -> Bool {
  cards.any(card => card.student_id == student_id and card.words.any(scored => scored.word == word))
}

pub spec fn points_on(cards: [Scorecard], student_id: Str) -> Int {
  cards
    .filter(card => card.student_id == student_id)
    .sum(card => card.words.sum(scored => scored.points))
}

// The best come first, and a student's place is one more than the number who have more points.
pub spec fn are_placed(rows: [Standing]) -> Bool {
  (every i in 1..rows.size { rows[i - 1].place <= rows[i].place }) and every row in rows {
    row.place == 1 + rows.count(other => other.points > row.points)
  }
}

// ## Lemmas

// A student has at most one card in a round, so no word is counted twice.
pub proof fn cards_add_up(db: State, round_id: Str, cards: [Scorecard], student_id: Text) {
  require facts.is_scored(db, round_id), are_true_cards(db, round_id, cards)
  claim points_on(cards, student_id) == facts.round_points(db, round_id, student_id)

  facts.each_list_has_one_key(db, round_id)
  prove cards.all_distinct(card => card.student_id)
  prove every card in cards {
    card.words.sum(scored => scored.points) == facts.round_points(db, round_id, card.student_id)
  }

  if cards.find_where(card => card.student_id == student_id) is some(at) {
    prove every i in 0..cards.size { (cards[i].student_id == student_id) == (i == at) }
  }
}

pub proof fn lines_are_true(
  db: State,
  round_id: Str,
  cards: [Scorecard],
  viewer_id: Text,
  lines: [FoundWord],
) {
  require are_true_cards(db, round_id, cards), lines_match_cards(cards, viewer_id, lines)
  claim are_true_words(db, round_id, viewer_id, lines)

  prove every id: Text {
    every word: Word {
      has_word(cards, id, word) == facts.main_words(db, round_id, id).has(word)
    }
  } by {
    card_has_saved_words(db, round_id, cards, id, word)
  }
}

proof fn card_has_saved_words(db: State, round_id: Str, cards: [Scorecard], id: Text, word: Word) {
  require are_true_cards(db, round_id, cards)
  claim has_word(cards, id, word) == facts.main_words(db, round_id, id).has(word)

  if facts.list_keys(db, round_id).find((round_id, id)) is some(at) {
    prove cards[at].student_id == id and is_true_card(db, round_id, cards[at])
  }
}

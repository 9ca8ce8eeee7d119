// A scored round's table of words, which has a row for each main spelling.
import fields
import extra/text_order
import ../share/names
import ../share/verdicts { Verdict }
import ../share/words { Joins, Word }
import ./access
import ./account
import ./results_claims { has_word, lines_match_cards }
import ./scoring { Scorecard, ScoredWord }
import ./state { State }

// `finders` is one text, so that the page's table can show and search it.
pub data FoundWord {
  key word: Text,
  joined: List<Word> = [],  // The other spellings, in alphabetical order.
  verdict: Verdict,
  points: Int,
  finder_count: Int,
  finders: Text,
  is_mine: Bool,
}

pub FoundWord is fields.Fields

// Rarest first, with the refused words last.
pub fn list(db: State, caller: access.Caller, cards: [Scorecard], joins: Joins) -> List<FoundWord> {
  claim lines_match_cards(cards, caller.id, result)
  claim every line in result {
    every word: Word {
      line.joined.has(word) == (joins.get(word) is some(main) and main == line.word)
    }
  }

  found = by_word(cards)
  prove every card in cards {
    every scored in card.words {
      has_word(cards, card.student_id, scored.word) and found.has(scored.word)
    }
  }

  var words = found.values().map(((scored, finder_ids)) => {
    ScoredWord { word, verdict, points, finder_count } = scored
    FoundWord {
      word,
      joined: joined_to(word, joins),
      verdict,
      points,
      finder_count,
      finders: names_in_a_row(db, finder_ids),
      is_mine: finder_ids.has(caller.id),
    }
  })

  prove every word, _ in found { words.any(line => line.word == word) }
  prove words.all_distinct(line => line.word)
  words.sort_by(it => (it.verdict is not :accepted, -it.points, text_order.sort_key(it.word)))
  words
}

// Each distinct word as it was scored, with the ids of those who found it.
fn by_word(cards: [Scorecard]) -> Map<Text, (ScoredWord, List<Text>)> {
  claim every word, (scored, _) in result {
    scored.word == word and cards.any(card => card.words.has(scored))
  }

  claim every word: Text {
    every id: Text {
      (result.get(word) is some((_, ids)) and ids.has(id)) == has_word(cards, id, word)
    }
  }

  var found = Map<Text, (ScoredWord, List<Text>)>()
  for done, card in cards {
    invariant every word, (scored, _) in found {
      scored.word == word and cards.any(other => other.words.has(scored))
    }

    invariant every word: Text {
      every id: Text {
        (found.get(word) is some((_, ids)) and ids.has(id)) == has_word(cards[..done], id, word)
      }
    }

    for at, scored in card.words {
      invariant every word, (first, _) in found {
        first.word == word and cards.any(other => other.words.has(first))
      }

      invariant every word: Text {
        every id: Text {
          (found.get(word) is some((_, ids)) and ids.has(id))
            == (has_word(cards[..done], id, word)
              or (id == card.student_id and card.words[..at].any(it => it.word == word)))
        }
      }

      found.get_or_insert(scored.word, (scored, [])).1.push(card.student_id)
    }
  }

  found
}

// Everywhere else it's the page that calls `names.shown`. It can't tell these names apart once they
// are one text, so each is kept from reordering its neighbors here.
fn names_in_a_row(db: State, ids: [Text]) -> Text {
  sorted = ids.map(id => account.name_of(db, id)).sorted_by(name => text_order.sort_key(name))
  sorted.map(name => names.shown(name)).join(", ")
}

fn joined_to(word: Str, joins: Joins) -> List<Word> {
  claim every spelling: Word {
    result.has(spelling) == (joins.get(spelling) is some(main) and main == word)
  }

  var spellings = List<Word>()
  for spelling, main in joins {
    if main == word { spellings.push(spelling) }
  }

  spellings.sorted_by(spelling => text_order.sort_key(spelling))
}

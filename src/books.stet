// Rhyme books, for their owners and their teachers.
import server/backend { User }
import ../share/leaning { Turn }
import ../share/words { Joins }
import ./access
import ./account
import ./facts
import ./rhyme_book { Book, ScoredTurn }
import ./scorecards
import ./scoring { HandedIn, Scorecard, ScoredWord }
import ./state { Round, State }

export query mine(user: User, db: State) -> Book {
  claim if succeeds {
    every id: Text {
      if facts.is_scored(db, id) { avoids_list(result, db, id, user.id) }
    }
  }

  book_from(db, user.id, db.scored_rounds_of(user.id))
}

pub data StudentBook { student: Text, class_name: Text, book: Book }

// A teacher sees only what comes from their own class, though the student may be in others.
export query of_student(user: User, db: State, class_id: Text, student_id: Text) -> StudentBook {
  claim succeeds
    == (facts.teaches(db, user.id, user.role, class_id)
      and db.enrolments.row((class_id, student_id)) is not none)

  claim if succeeds {
    every id: Text {
      if facts.is_scored(db, id) and db.rounds.row(id)?.class_id == class_id {
        avoids_list(result.book, db, id, student_id)
      }
    }
  }

  class = access.class_with_student(db, access.reader(user), class_id, student_id)
  rounds = db.scored_rounds_of(student_id).filter(((_, round)) => round.class_id == class_id)
  StudentBook {
    student: account.name_of(db, student_id),
    class_name: class.name,
    book: book_from(db, student_id, rounds),
  }
}

pub fn book_from(db: State, student_id: Str, rounds: [(Text, Round)]) -> Book {
  claim every (id, _) in rounds {
    if facts.is_scored(db, id) { avoids_list(result, db, id, student_id) }
  }

  rhyme_book.build(rounds.map(((id, round)) => {
    turn = turn_of(student_id, round, access.handed_in(db, id), db.joins_in(id))
    ScoredTurn { turn, class_words: by_main_spelling(scorecards.of_round(db, id)) }
  }))
}

fn turn_of(student_id: Str, round: Round, lists: [HandedIn], joins: Joins) -> Turn {
  own = lists.first_where(one => one.student_id == student_id) else panic("they took part")
  Turn(round.setup.ending, own.list.words, joins)
}

// A word is scored alike on every card that has it.
fn by_main_spelling(cards: [Scorecard]) -> Map<Text, ScoredWord> {
  var words = Map<Text, ScoredWord>()
  for card in cards {
    for scored in card.words {
      if not words.has(scored.word) { words[scored.word] = scored }
    }
  }

  words
}

// Whether a book recommends none of the spellings on a saved list.
spec fn avoids_list(book: Book, db: State, round_id: Str, student_id: Str) -> Bool {
  every word in facts.words_of(db, round_id, student_id) { not rhyme_book.recommends(book, word) }
}

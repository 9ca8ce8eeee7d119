// A student's list for a round, which is secret until the round closes.
import calls
import extra/text_order
import server/backend { Tx, User }
import server/private_rows { Private }
import ../share/leaning { Turn }
import ../share/typing
import ../share/words { Word }
import ./access
import ./account
import ./earlier_uses
import ./facts
import ./rounds { RoundForm }
import ./state { State, WordList }

// `classmate_count` is how many classmates have used the word before.
pub data OwnWord { key word: Text, is_leaned_on: Bool, classmate_count: Int }

// The caller's own words, in the order that they added them.
export query mine(user: User, db: State, round_id: Text) -> List<OwnWord> {
  claim succeeds == facts.may_see_round(db, user, round_id)
  spec saved = facts.own_words(db, round_id, user.id)
  claim if succeeds {
    result.size == saved.size and every i, own in result {
      own.word == saved[i]
        and own.classmate_count == facts.note_count(db, round_id, user.id, saved[i])
    }
  }

  caller = access.reader(user)
  round = access.round(db, caller, round_id)
  words = access.own_words(db, caller, round_id)
  counts = earlier_uses.count_classmates(db, round_id, round, caller.id, words)
  with_hints(words, counts, own_turns(db, caller))
}

// The caller's lists in scored rounds, oldest first.
pub fn own_turns(db: State, caller: access.Caller) -> List<Turn> {
  db.scored_rounds_of(caller.id).map(((id, round)) => {
    Turn(round.setup.ending, access.own_words(db, caller, id), db.joins_in(id))
  })
}

fn with_hints(words: [Word], counts: Map<Word, Int>, turns: [Turn]) -> List<OwnWord> {
  words.map(word => OwnWord {
    word,
    is_leaned_on: leaning.is_warned_of(word, turns),
    classmate_count: counts.get(word) else panic("every word was counted"),
  })
}

// Adds one word or several. If they don't all fit, none is added. `shown` is the round as its
// writer saw it, since the teacher may change one that nobody has started while a word is on its
// way.
export mutation add(
  edit db: State,
  edit tx: Tx,
  round_id: Text,
  words: Text,
  shown: RoundForm? = none,
) {
  claim facts.only_list_differs(old db, db, round_id, tx.user_id)
  claim if succeeds and shown is some(seen) {
    db.rounds.row(round_id)?.setup is some(saved)
      and saved.ending == seen.ending
      and saved.theme == seen.theme
      and saved.word_limit == seen.word_limit
  }

  // No word is lost, and none appears that wasn't typed.
  claim if succeeds and typing.read_words(words) returns typed {
    every word: Word {
      facts.words_of(db, round_id, tx.user_id).has(word)
        == (facts.own_words(old db, round_id, tx.user_id).has(word) or typed.has(word))
    }
  }

  caller = access.writer(tx)
  setup = access.round_to_write_in(db, caller, round_id, tx.now).setup
  if shown is some(seen) and not rounds.has_same_terms(setup, seen) {
    fail refusal(
      "The ending, the theme or the number of words has just changed. Check them, and try again."
    )
  }

  list =
    extended(access.own_words(db, caller, round_id), typing.read_words(words), setup.word_limit)
  db.lists.put((round_id, caller.id), Private(caller.id, WordList { words: list }))
}

fn extended(list: [Word], typed: [Word], limit: Int) -> List<Word> {
  claim if succeeds { result.size <= limit }
  claim if succeeds {
    every word in list { result.has(word) } and every word in typed { result.has(word) }
  }

  claim if succeeds {
    every word in result { list.has(word) or typed.has(word) }
  }

  first = typed.first() else fail refusal("Type a word first.")
  new_words = typed.filter(word => not list.has(word))
  if new_words.is_empty() {
    fail refusal("“{first}” is already on your list. A word counts once, whatever its capitals.")
  }

  room = limit - list.size
  if room <= 0 {
    fail refusal("Your list is full. Remove a word to make room.")
  }

  if new_words.size > room {
    fail refusal("That's {new_words.size} new words, and your list has room for {room}.")
  }

  list + new_words
}

fn refusal(message: Str) -> calls.CallError { calls.invalid(message, field: "words") }

// Someone who removes their last word is no longer taking part.
export mutation remove(edit db: State, edit tx: Tx, round_id: Text, word: Text) {
  claim facts.only_list_differs(old db, db, round_id, tx.user_id)
  claim if succeeds {
    facts.words_of(db, round_id, tx.user_id)
      == facts.own_words(old db, round_id, tx.user_id).filter(other => other != word)
  }

  caller = access.writer(tx)
  limit = access.round_to_write_in(db, caller, round_id, tx.now).setup.word_limit
  words = access.own_words(db, caller, round_id).filter(other => other != word)
  if words.size > limit { panic("a saved list is over its limit") }
  if words.is_empty() {
    db.lists.remove((round_id, caller.id))
  } else {
    db.lists.put((round_id, caller.id), Private(caller.id, WordList { words }))
  }
}

pub data Turnout { key id: Text, name: Text, has_started: Bool }

// This is all that a teacher can learn of the lists while a round is open.
export query turnout(user: User, db: State, round_id: Text) -> List<Turnout> {
  claim succeeds == facts.teaches_round(db, user.id, user.role, round_id)

  round = access.taught_round(db, access.reader(user), round_id)
  var students = db.student_ids(round.class_id).map(id => Turnout {
    id,
    name: account.name_of(db, id),
    has_started: db.lists.has((round_id, id)),
  })

  text_order.sort_by(edit students, student => student.name)
  students
}

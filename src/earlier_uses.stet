// Counts the classmates who have used a word before, for the note on a student's list.
import ../share/words { Joins, Word, main_spelling }
import ./access
import ./facts
import ./key_order { walk_is_filter }
import ./scoring { HandedIn }
import ./state { Round, State }

// For each word, how many of the student's classmates wrote it in the class's earlier rounds.
pub fn count_classmates(
  db: State,
  round_id: Str,
  round: Round,
  student_id: Str,
  words: [Word],
) -> Map<Word, Int> {
  proved require identical(db.rounds.row(round_id), some(round))
  claim every word in words {
    result.get(word) == facts.note_count(db, round_id, student_id, word)
  }

  // A round's page asks again after every save, so it doesn't pay for notes that it won't show.
  if words.is_empty() or round.stage is :scored { return Map.of(words, word => (word, 0)) }

  // Ids sort in the order that their rounds were set.
  earlier = db.round_ids(round.class_id).filter(id => id < round_id)
  by_round = earlier.map(id => known_uses(db, id, words))
  prove every word in words {
    every id: Text {
      by_round.any(uses => has_use(uses, id, word))
        == facts.has_used_before(db, round.class_id, round_id, id, word)
    }
  }

  tally(words, classmates(db, round.class_id, student_id), by_round)
}

// A removed student keeps their enrolment, and so still counts.
fn classmates(db: State, class_id: Str, student_id: Str) -> List<Text> {
  claim identical(result, facts.classmates(db, class_id, student_id))

  // Not the student, nobody twice, and nobody who was never in the class.
  claim result.all_distinct(id => id)
  claim every id: Text {
    result.has(id) == (id != student_id and db.enrolments.row((class_id, id)) is not none)
  }

  keys = db.enrolments.all().under(class_id).keys()
  proof walk_is_filter(keys, db.enrolments.entries(), key => key.0 == class_id)
  ids = keys.map(key => key.1)
  prove ids.all_distinct(id => id)
  prove every id: Text { ids.has(id) == keys.has((class_id, id)) }
  ids.filter(id => id != student_id)
}

// By student, the words that they used in one round.
pub type Uses = Map<Text, List<Word>>

fn has_use(uses: Uses, student_id: Str, word: Word) -> Bool {
  uses.get(student_id) is some(words) and words.has(word)
}

// Students learn of no list until its round closes, and of no join until it's scored.
pub fn known_uses(db: State, round_id: Str, words: [Word]) -> Uses {
  claim every word in words {
    every id: Text {
      has_use(result, id, word) == facts.is_known_use(db, round_id, id, word)
    }
  }

  lists = access.handed_in(db, round_id)
  joins = if db.is_scored(round_id) { db.joins_in(round_id) } else { Joins() }
  proof facts.each_list_has_one_key(db, round_id)
  prove every one in lists {
    one.list.words == facts.words_of(db, round_id, one.student_id)
  }

  prove every id: Text {
    if facts.has_closed(db, round_id) and db.lists.row((round_id, id)) is not none {
      lists.any(one => one.student_id == id)
    }
  }

  prove every one in lists {
    every word: Word {
      is_on(one.list.words, word, joins) == facts.is_known_use(db, round_id, one.student_id, word)
    }
  }

  uses_in(lists, joins, words)
}

spec fn is_on(list: [Word], word: Word, joins: Joins) -> Bool {
  list.any(other => (joins.get(other) else other) == (joins.get(word) else word))
}

fn uses_in(lists: [HandedIn], joins: Joins, words: [Word]) -> Uses {
  proved require lists.all_distinct(one => one.student_id)
  claim every word in words {
    every id: Text {
      has_use(result, id, word)
        == lists.any(one => one.student_id == id and is_on(one.list.words, word, joins))
    }
  }

  found = lists.map(one => (copy one.student_id, found_in(one.list.words, words, joins)))
  Map.of(found, entry => copy entry)
}

// Those of `words` that are on a list, in any spelling that has the same main one.
fn found_in(list: [Word], words: [Word], joins: Joins) -> List<Word> {
  claim every word in words { result.has(word) == is_on(list, word, joins) }

  mains = Set.of(list.map(word => copy main_spelling(word, joins)))
  words.filter(word => mains.has(main_spelling(word, joins)))
}

fn tally(words: [Word], classmates: [Text], by_round: [Uses]) -> Map<Word, Int> {
  claim every word in words {
    result.get(word) == classmates.count(id => by_round.any(uses => has_use(uses, id, word)))
  }

  Map.of(
    words,
    word => (word, classmates.count(id => by_round.any(uses => has_use(uses, id, word)))),
  )
}

// What the saved rows mean, in the brief's terms. Only a claim can call these. They read the tables
// directly, and not through the code that they judge.
import server/backend { User }
import server/private_rows
import ../share/words { Word }
import ./roles { Role }
import ./state { State }

// ## Classes

// Someone who is no longer a teacher teaches nothing.
pub spec fn teaches(db: State, user_id: Str, rank: Int, class_id: Str) -> Bool {
  db.classes.row(class_id)?.teacher_id == user_id and rank >= Role.teacher.rank()
}

pub spec fn studies_in(db: State, user_id: Str, class_id: Str) -> Bool {
  db.classes.row(class_id) is not none and db.enrolments.row((class_id, user_id)) == :enrolled
}

pub spec fn is_in_class(db: State, user: User, class_id: Str) -> Bool {
  teaches(db, user.id, user.role, class_id) or studies_in(db, user.id, class_id)
}

// ## Rounds

pub spec fn may_see_round(db: State, user: User, round_id: Str) -> Bool {
  db.rounds.row(round_id) is some(round) and is_in_class(db, user, round.class_id)
}

pub spec fn teaches_round(db: State, user_id: Str, rank: Int, round_id: Str) -> Bool {
  db.rounds.row(round_id) is some(round) and teaches(db, user_id, rank, round.class_id)
}

pub spec fn round_ids(db: State, class_id: Str) -> List<Text> {
  db.rounds.entries().map(entry => entry.0).filter(id => db.rounds.row(id)?.class_id == class_id)
}

// ## Lists

// A student who has no list has no words.
pub spec fn words_of(db: State, round_id: Str, student_id: Str) -> [Word] {
  stored = db.lists.row((round_id, student_id)) else return []
  stored.read(private_rows.read_as(stored.owner))?.words else []
}

// No change can save a list under another's key, but a proof starts from any rows at all.
pub spec fn own_words(db: State, round_id: Str, student_id: Str) -> [Word] {
  if db.lists.row((round_id, student_id))?.owner != student_id { return [] }
  words_of(db, round_id, student_id)
}

// secrecy.stet swaps only a list, so it wouldn't see a copy that its writer's own call had saved.
pub spec fn only_list_differs(was: State, db: State, round_id: Str, student_id: Str) -> Bool {
  identical(db, State { ..was, lists: db.lists })
    and db.lists.differs_only_at(was.lists, (round_id, student_id))
}

pub spec fn is_listed(db: State, round_id: Str, word: Word) -> Bool {
  any student_id: Text { words_of(db, round_id, student_id).has(word) }
}

// The keys of a round's lists, in order. There's one for each student who takes part.
pub spec fn list_keys(db: State, round_id: Str) -> List<(Text, Text)> {
  db.lists.entries().map(entry => entry.0).filter(key => key.0 == round_id)
}

pub proof fn each_list_has_one_key(db: State, round_id: Str) {
  spec keys = list_keys(db, round_id)
  claim every key: (Text, Text) {
    keys.has(key) == (key.0 == round_id and db.lists.row(key) is not none)
  }

  claim keys.strictly_sorted((a, b) => a < b)
  claim keys.all_distinct(key => key.1)

  prove db.lists.entries().map(entry => entry.0).strictly_sorted((a, b) => a < b)
}

// The keys of a student's lists, in order.
pub spec fn keys_of_student(db: State, student_id: Str) -> List<(Text, Text)> {
  db.lists.entries().map(entry => entry.0).filter(key => key.1 == student_id)
}

pub spec fn has_closed(db: State, round_id: Str) -> Bool {
  db.rounds.row(round_id)?.stage is some(:closed | :scored)
}

// ## Spellings

pub spec fn main_spelling(db: State, round_id: Str, word: Word) -> Word {
  db.joins.row((round_id, word)) else word
}

pub spec fn is_main_spelling(db: State, round_id: Str, word: Word) -> Bool {
  any spelling: Word { db.joins.row((round_id, spelling)) == word }
}

// The list that a student would have if they had written the main spellings, each once.
pub spec fn main_words(db: State, round_id: Str, student_id: Str) -> [Word] {
  each_once(words_of(db, round_id, student_id).map(word => main_spelling(db, round_id, word)))
}

pub spec fn each_once(words: [Word]) -> [Word] {
  claim result.all_distinct(word => word)
  claim every word: Word { result.has(word) == words.has(word) }
  claim if words.all_distinct(word => word) { result == words }

  last = words.last() else return []
  earlier = each_once(words[..words.size - 1])
  if earlier.has(last) { earlier } else { earlier + [last] }
}

pub spec fn is_found(db: State, round_id: Str, word: Word) -> Bool {
  any student_id: Text { main_words(db, round_id, student_id).has(word) }
}

// ## Notes

// Whether a student wrote a word in a round, as far as their classmates may know. Its lists are
// secret until it closes, and its joins until it's scored.
pub spec fn is_known_use(db: State, round_id: Str, student_id: Str, word: Word) -> Bool {
  if is_scored(db, round_id) {
    words_of(db, round_id, student_id)
      .any(written => main_spelling(db, round_id, written) == main_spelling(db, round_id, word))
  } else {
    has_closed(db, round_id) and words_of(db, round_id, student_id).has(word)
  }
}

// Everyone else who has ever joined the class, including those who were removed.
pub spec fn classmates(db: State, class_id: Str, student_id: Str) -> List<Text> {
  keys = db.enrolments.entries().map(entry => entry.0).filter(key => key.0 == class_id)
  keys.map(key => key.1).filter(id => id != student_id)
}

// Ids sort in the order that their rounds were set.
pub spec fn has_used_before(
  db: State,
  class_id: Str,
  round_id: Str,
  student_id: Str,
  word: Word,
) -> Bool {
  any earlier: Text {
    earlier < round_id
      and db.rounds.row(earlier)?.class_id == class_id
      and is_known_use(db, earlier, student_id, word)
  }
}

pub spec fn note_count(db: State, round_id: Str, student_id: Str, word: Word) -> Int {
  round = db.rounds.row(round_id) else return 0
  if round.stage is :scored { return 0 }
  classmates(db, round.class_id, student_id)
    .count(id => has_used_before(db, round.class_id, round_id, id, word))
}

// ## Scores

pub spec fn has_waiting_word(db: State, round_id: Str) -> Bool {
  any word: Word {
    is_listed(db, round_id, word)
      and db.rulings.row((round_id, word)) is none
      and db.joins.row((round_id, word)) is none
  }
}

pub spec fn is_scored(db: State, round_id: Str) -> Bool {
  db.rounds.row(round_id)?.stage == :scored
}

pub spec fn finder_count(db: State, round_id: Str, word: Word) -> Int {
  list_keys(db, round_id).count(key => main_words(db, round_id, key.1).has(word))
}

pub spec fn miss_count(db: State, round_id: Str, word: Word) -> Int {
  list_keys(db, round_id).count(key => not main_words(db, round_id, key.1).has(word))
}

// An accepted word earns one point for every participating classmate who missed it.
pub spec fn word_points(db: State, round_id: Str, word: Word) -> Int {
  if db.rulings.row((round_id, word)) == :accepted { miss_count(db, round_id, word) } else { 0 }
}

pub spec fn round_points(db: State, round_id: Str, student_id: Str) -> Int {
  if not is_scored(db, round_id) { return 0 }
  main_words(db, round_id, student_id).sum(word => word_points(db, round_id, word))
}

pub spec fn class_points(db: State, class_id: Str, student_id: Str) -> Int {
  round_ids(db, class_id).sum(round_id => round_points(db, round_id, student_id))
}

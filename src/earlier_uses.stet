// Counts the classmates who have used a word before, for the note on a student's list.
import ../share/words { Word }
import ./access
import ./scoring { HandedIn }
import ./state { Round, State }

// For each word, how many of the student's classmates wrote it in the class's earlier rounds.
pub fn count_classmates(
  db: State,
  round_id: Str,
  round: Round,
  student_id: Str,
  words: [Word],
) -> Map<Word, Int> {
  // A round's page asks again after every save, so it doesn't pay for notes that it won't show.
  if words.is_empty() or round.stage is :scored { return Map.of(words, word => (word, 0)) }

  // Ids sort in the order that their rounds were set.
  earlier = db.round_ids(round.class_id).filter(id => id < round_id)
  uses = earlier.map(id => uses_in(access.handed_in(db, id), shown_joins(db, id), words))

  // A removed student keeps their enrolment, and so still counts.
  everyone = db.enrolments.all().under(round.class_id).keys().map(key => key.1)
  tally(words, everyone.filter(id => id != student_id), uses)
}

// Students see no join until the round's last ruling is saved.
fn shown_joins(db: State, round_id: Str) -> Map<Word, Word> {
  if db.is_scored(round_id) { db.joins_in(round_id) } else { Map() }
}

data Use { student_id: Text, word: Word }

// Who wrote each of these words in one round, in any spelling that has the same main one.
fn uses_in(lists: [HandedIn], joins: Map<Word, Word>, words: [Word]) -> List<Use> {
  lists.flat_map(one => {
    mains = Set.of(one.list.words.map(word => joins.get(word) else word))
    words
      .filter(word => mains.has(joins.get(word) else word))
      .map(word => Use { student_id: one.student_id, word })
  })
}

fn tally(words: [Word], classmates: [Text], take by_round: List<List<Use>>) -> Map<Word, Int> {
  uses = Set.of(by_round.flatten())
  Map.of(words, word => (word, classmates.count(student_id => uses.has(Use { student_id, word }))))
}

// The rulings that a teacher has chosen and not yet saved. They're kept on this device, so that the
// work outlasts a reload or a sign-out.
import json { Json }
import storage
import ../../share/verdicts { Verdict }
import ../../share/words as spelling { Word }

pub type Mark = verdict(Verdict) | same_as(Word)

// One round's marks. `waiting` is the words on its sheet that have no ruling yet.
pub helper kept_marks(round_id: Text, waiting: List<Text>) {
  live slot = storage.slot("marks", StoredMarks {}, area: :unsent)
  pub live by_word = @slot.value.of_round(round_id)

  // Gives each of the words this mark, or none.
  pub fn set(words: List<Text>, mark: Mark?) {
    // A change can't read the helper's parameters itself.
    (id, still_waiting) = (copy round_id, copy waiting)
    @slot.change(stored => {
      for word in words { stored.set(id, word, mark) }
      stored.drop_verdicts_off_sheet(id, still_waiting)
    })
  }
}

// Marks as a browser stores them, by round and word. `by_round` is older than joins, and holds only
// verdicts. Joins have a map of their own so that marks which an earlier release stored still load.
// A word is in one of the two at most.
data StoredMarks {
  by_round: Map<Text, Map<Text, Verdict>> = Map(),
  joins_by_round: Map<Text, Map<Text, Word>> = Map(),
}

StoredMarks is Json

fn StoredMarks.of_round(self, round_id: Str) -> Map<Text, Mark> {
  var marks = Map<Text, Mark>()
  for word, verdict in @by_round.get(round_id) else Map() { marks[word] = :verdict(verdict) }
  for word, main in @joins_by_round.get(round_id) else Map() { marks[word] = :same_as(main) }
  marks
}

fn StoredMarks.set(edit self, round_id: Str, word: Str, mark: Mark?) {
  edit verdicts = @by_round.get_or_insert(round_id, Map())
  edit joins = @joins_by_round.get_or_insert(round_id, Map())
  _ = verdicts.swap_remove(word)
  _ = joins.swap_remove(word)
  match mark {
    some(:verdict(verdict)) => verdicts[word] = verdict
    some(:same_as(main)) => joins[word] = main
    none => {}
  }
}

// A typed main spelling leaves the sheet with its last join, and mustn't come back already marked.
fn StoredMarks.drop_verdicts_off_sheet(edit self, round_id: Str, waiting: [Text]) {
  mains = @joins_by_round.get(round_id)?.values() else []
  on_sheet = Set.of(waiting + mains.map(main => Text(main)))
  @by_round.get_or_insert(round_id, Map()).retain((word, _) => on_sheet.has(word))
}

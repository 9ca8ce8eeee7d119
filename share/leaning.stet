// Finds the words that a student leans on. Only recent rounds count, so a habit can be broken.
import ./rhyme
import ./words { Joins, Word, main_spelling }

// A student leans on a word if they used it at 3 or more of its last 5 chances. A chance is a round
// where the word fitted or was used anyway.
pub const uses_to_lean = 3
pub const chances_counted = 5

// A student's list in one scored round. A list's warnings and the rhyme book are both made from
// these.
pub data Turn { ending: Text, spellings: List<Spelling> }

// The two are equal unless the teacher joined the written one in that round.
pub data Spelling { written: Word, main: Word }

pub fn Turn.new(ending: Str, list: [Word], joins: Joins) -> Turn {
  claim every word in list { result.spellings.any(it => it.written == word) }

  spellings = list.map(written => Spelling { written, main: main_spelling(written, joins) })
  Turn { ending, spellings }
}

// A use goes by the main spelling. A refused word counts too, since reaching for a favorite that
// doesn't suit the theme is just what leaning is.
pub fn Turn.has_used(self, word: Str) -> Bool { @spellings.any(it => it.main == word) }

// Each main spelling once, in the list's order.
pub fn Turn.used_words(self) -> List<Word> {
  var used = List<Word>()
  for spelling in @spellings { used.push_unique(spelling.main) }
  used
}

// `recent_uses` says whether the word was used at each of its latest chances, oldest first.
pub data Habit { recent_uses: List<Bool> }

pub fn Habit.use_count(self) -> Int { @recent_uses.count(is_use => is_use) }

// Returns none unless the student leans on the word. The turns are oldest first.
pub fn habit(word: Str, turns: [Turn]) -> Habit? {
  // The numbers are written out, so that the claims don't follow a slip in the constants.
  spec counted = last_five_chances(word, turns)
  claim (result is not none) == (uses_in(word, counted) >= 3)
  claim if result is some(shown) {
    shown.recent_uses == counted.map(turn => was_used(word, turn))
  }

  // Nobody is told off for a word that they've used only once or twice.
  claim if result is not none { turns.count(turn => was_used(word, turn)) >= 3 }

  // A word that's in each of the last three rounds is never missed, whatever their endings.
  claim if is_in_last_three(word, turns) { result is not none }

  proof recent_uses_are_bounded(word, turns)
  if turns.count(turn => turn.has_used(word)) < uses_to_lean { return none }

  chances = turns.filter(turn => turn.has_used(word) or rhyme.fit(word, turn.ending) is not :off)
  latest = chances[max(0, chances.size - chances_counted)..]
  found = Habit { recent_uses: latest.map(turn => turn.has_used(word)) }
  if found.use_count() >= uses_to_lean { found } else { none }
}

// Whether a list warns of a spelling. It does if the student leans on it, or wrote it in a round
// where it was joined to a word that they lean on.
pub fn is_warned_of(written: Word, turns: [Turn]) -> Bool {
  var meanings = Set.of([written])
  for turn in turns {
    if turn.spellings.first_where(it => it.written == written) is some(spelling) {
      _ = meanings.add(spelling.main)
    }
  }

  meanings.any(meant => habit(meant, turns) is not none)
}

// ## What the claims say

pub spec fn was_used(word: Str, turn: Turn) -> Bool {
  any spelling in turn.spellings { spelling.main == word }
}

spec fn was_a_chance(word: Str, turn: Turn) -> Bool {
  was_used(word, turn) or rhyme.fit(word, turn.ending) != :off
}

spec fn last_five_chances(word: Str, turns: [Turn]) -> [Turn] {
  chances = turns.filter(turn => was_a_chance(word, turn))
  if chances.size <= 5 { chances[..] } else { chances[chances.size - 5..] }
}

spec fn uses_in(word: Str, turns: [Turn]) -> Int { turns.count(turn => was_used(word, turn)) }

spec fn is_in_last_three(word: Str, turns: [Turn]) -> Bool {
  turns.size >= 3 and turns[turns.size - 3..].all(turn => was_used(word, turn))
}

proof fn recent_uses_are_bounded(word: Str, turns: [Turn]) {
  spec counted = last_five_chances(word, turns)
  claim uses_in(word, counted) <= uses_in(word, turns)
  claim if is_in_last_three(word, turns) { uses_in(word, counted) >= 3 }

  chances = turns.filter(turn => was_a_chance(word, turn))
  prove uses_in(word, chances) == uses_in(word, turns)
  if is_in_last_three(word, turns) {
    last_three = turns[turns.size - 3..]
    filter_all(last_three, turn => was_a_chance(word, turn))
    count_join(counted[..counted.size - 3], last_three, turn => was_used(word, turn))
  }
}

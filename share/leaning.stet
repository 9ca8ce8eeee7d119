// Finds the words that a student leans on. Only recent rounds count, so a habit can be broken.
import ./rhyme

// A student leans on a word if they used it at 3 or more of its last 5 chances. A chance is a round
// where the word fitted or was used anyway.
pub const uses_to_lean = 3
pub const chances_counted = 5

// What a student wrote in one scored round. A refused word counts too, since reaching for a
// favorite that doesn't suit the theme is just what leaning is.
pub data Turn { ending: Text, words: List<Text> }

// `recent_uses` says whether the word was used at each of its latest chances, oldest first.
pub data Habit { recent_uses: List<Bool> }

pub fn Habit.use_count(self) -> Int { @recent_uses.count(was_used => was_used) }

// Returns none unless the student leans on the word. The turns are oldest first.
pub fn habit(word: Str, turns: [Turn]) -> Habit? {
  // The numbers are written out, so that the claims don't follow a slip in the constants.
  spec counted = last_five_chances(word, turns)
  claim (result is not none) == (uses_in(word, counted) >= 3)
  claim if result is some(shown) {
    shown.recent_uses == counted.map(turn => turn.words.has(word))
  }

  // Nobody is told off for a word that they've used only once or twice.
  claim if result is not none { turns.count(turn => turn.words.has(word)) >= 3 }

  // A word that's in each of the last three rounds is never missed, whatever their endings.
  claim if is_in_last_three(word, turns) { result is not none }

  proof recent_uses_are_bounded(word, turns)
  if turns.count(turn => turn.words.has(word)) < uses_to_lean { return none }

  chances = turns.filter(turn => turn.words.has(word) or rhyme.fit(word, turn.ending) is not :off)
  latest = chances[max(0, chances.size - chances_counted)..]
  found = Habit { recent_uses: latest.map(turn => turn.words.has(word)) }
  if found.use_count() >= uses_to_lean { found } else { none }
}

// ## What the claims say

spec fn was_a_chance(word: Str, turn: Turn) -> Bool {
  turn.words.has(word) or rhyme.fit(word, turn.ending) != :off
}

spec fn last_five_chances(word: Str, turns: [Turn]) -> [Turn] {
  chances = turns.filter(turn => was_a_chance(word, turn))
  if chances.size <= 5 { chances[..] } else { chances[chances.size - 5..] }
}

spec fn uses_in(word: Str, turns: [Turn]) -> Int { turns.count(turn => turn.words.has(word)) }

spec fn is_in_last_three(word: Str, turns: [Turn]) -> Bool {
  turns.size >= 3 and turns[turns.size - 3..].all(turn => turn.words.has(word))
}

proof fn recent_uses_are_bounded(word: Str, turns: [Turn]) {
  spec counted = last_five_chances(word, turns)
  claim uses_in(word, counted) <= uses_in(word, turns)
  claim if is_in_last_three(word, turns) { uses_in(word, counted) >= 3 }

  chances = turns.filter(turn => was_a_chance(word, turn))
  prove uses_in(word, chances) == uses_in(word, turns)
  if is_in_last_three(word, turns) {
    (earlier, last_three) = (turns[..turns.size - 3], turns[turns.size - 3..])
    filter_join(earlier, last_three, turn => was_a_chance(word, turn))
    filter_all(last_three, turn => was_a_chance(word, turn))
    prove chances.size >= 3 and identical(chances[chances.size - 3..], last_three)
    count_join(counted[..counted.size - 3], last_three, turn => turn.words.has(word))
  }
}

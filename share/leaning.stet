// Finds the words that a student leans on. Only recent rounds count, so a habit can be broken.
import ./rhyme

// A student leans on a word if they used it in at least 3 of the last 5 rounds where it fitted.
pub const uses_to_lean = 3
pub const chances_counted = 5

// What a student wrote in one scored round. A refused word counts too, since reaching for a
// favorite that doesn't suit the theme is just what leaning is.
pub data Turn { ending: Text, words: List<Text> }

// `recent_uses` says whether the word was used at each of its latest chances, oldest first.
pub data Habit { recent_uses: List<Bool> }

pub fn Habit.use_count(self) -> Int { @recent_uses.count(was_used => was_used) }

// Returns none unless the student leans on the word. The turns are oldest first.
pub fn habit(word: Str, turns: [Turn]) -> Habit? {
  // Nobody is told off for a word that they've used only once or twice.
  claim if result is not none { turns.count(turn => turn.words.has(word)) >= 3 }

  if turns.count(turn => turn.words.has(word)) < uses_to_lean { return none }

  chances = turns.filter(turn => turn.words.has(word) or rhyme.fit(word, turn.ending) is not :off)
  latest = chances[max(0, chances.size - chances_counted)..]
  found = Habit { recent_uses: latest.map(turn => turn.words.has(word)) }
  if found.use_count() >= uses_to_lean { found } else { none }
}

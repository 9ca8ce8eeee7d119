// Builds a student's rhyme book from the scored rounds that they took part in.
import extra/text_order
import ../share/leaning { Habit, Turn }
import ../share/rhyme
import ./scoring { ScoredWord }

// A student's turn, and every word that the class found in that round, by its main spelling.
pub data ScoredTurn { turn: Turn, class_words: Map<Text, ScoredWord> }

// `use_count` is how many of the student's lists have had the word, whatever the rulings were.
pub data BookWord { key word: Text, use_count: Int, was_unique: Bool, is_leaned_on: Bool }

// The student's accepted words for one ending, and the class's that they have never written.
pub data Chapter { key ending: Text, words: List<BookWord>, to_learn: List<Text> }

// `ending` is from the latest round where the word rhymed. If it never has, nothing is offered.
pub data Crutch { key word: Text, ending: Text?, habit: Habit, alternatives: List<Text> }

// The counts are of distinct accepted words.
pub data Book {
  round_count: Int,
  word_count: Int,
  unique_count: Int,
  crutches: List<Crutch>,
  chapters: List<Chapter>,
}

const alternatives_offered = 4

// The rounds are oldest first.
pub fn build(rounds: [ScoredTurn]) -> Book {
  claim every crutch in result.crutches {
    every offer in crutch.alternatives { can_replace(offer, crutch.word, rounds) }
  }

  claim every round in rounds {
    every spelling in round.turn.spellings { not recommends(result, spelling.written) }
  }

  turns = rounds.map(round => copy round.turn)
  vocabulary = Vocabulary(turns)
  crutches = find_crutches(rounds, turns, vocabulary)
  chapters = sorted_ties_as_given(turns.map(turn => copy turn.ending))
    .map(ending => { write_chapter(ending, rounds, vocabulary, crutches) })

  own = rounds.flat_map(round => round.own_words())
  Book {
    round_count: rounds.size,
    word_count: Set.of(accepted(own)).size,
    unique_count: unique_words(own).size,
    crutches,
    chapters,
  }
}

// Each spelling that a student knows, and the number of their turns that used it. That's 0 for one
// that they wrote only where it was joined to another.
data Vocabulary { use_counts: Map<Text, Int> }

fn Vocabulary.new(turns: [Turn]) -> Vocabulary {
  claim every turn in turns {
    every spelling in turn.spellings { result.knows(spelling.written) }
  }

  // The uses go in first, since cards that tie are in the order of their first use.
  var use_counts = Map<Text, Int>()
  for turn in turns {
    for word in turn.used_words() { use_counts.get_or_insert(word, 0) += 1 }
  }

  for turn in turns {
    for spelling in turn.spellings { _ = use_counts.get_or_insert(spelling.written, 0) }
  }

  Vocabulary { use_counts }
}

fn Vocabulary.knows(self, word: Str) -> Bool { @use_counts.has(word) }

// The most used come first.
fn find_crutches(rounds: [ScoredTurn], turns: [Turn], vocabulary: Vocabulary) -> List<Crutch> {
  claim every crutch in result {
    every offer in crutch.alternatives {
      can_replace(offer, crutch.word, rounds) and not vocabulary.knows(offer)
    }
  }

  var crutches = sorted_ties_as_given(vocabulary.use_counts.keys()).filter_map(word => {
    write_card(word, try leaning.habit(word, turns), rounds, vocabulary)
  })

  crutches.sort_by(crutch => -crutch.habit.use_count())
  crutches
}

fn write_card(word: Str, habit: Habit, rounds: [ScoredTurn], vocabulary: Vocabulary) -> Crutch {
  claim every offer in result.alternatives {
    can_replace(offer, result.word, rounds) and not vocabulary.knows(offer)
  }

  latest = rounds.last_where(round => round.has_rhymed(word))
    else return Crutch { word, ending: none, habit, alternatives: [] }

  ending = latest.turn.ending
  Crutch { word, ending, habit, alternatives: alternatives(ending, rounds, vocabulary) }
}

// Whether the student used the word in this round, and it rhymed. The app's guess counts only where
// the teacher's ruling doesn't say.
fn ScoredTurn.has_rhymed(self, word: Str) -> Bool {
  claim if result { rhymed_in(word, self) }

  if not @turn.has_used(word) { return false }
  verdict = @scored(word).verdict
  verdict is :accepted or (verdict is not :no_rhyme and rhyme.fit(word, @turn.ending) is not :off)
}

fn ScoredTurn.own_words(self) -> List<ScoredWord> {
  @turn.used_words().map(word => copy @scored(word))
}

fn ScoredTurn.scored(self, own_word: Str) -> read ScoredWord {
  from self

  @class_words.get(own_word) else panic("the student's words are among the class's")
}

// A few words to try instead, from the latest rounds with that ending, and the rarest first.
fn alternatives(ending: Str, rounds: [ScoredTurn], vocabulary: Vocabulary) -> List<Text> {
  claim every word in result {
    was_accepted_for(ending, word, rounds) and not vocabulary.knows(word)
  }

  var found = List<Text>()
  for round in reverse rounds {
    if round.turn.ending != ending { continue }
    for word in accepted(round.class_words.values().sorted_by(scored => scored.finder_count)) {
      if not vocabulary.knows(word) and not found.has(word) { found.push(word) }
      if found.size == alternatives_offered { return found }
    }
  }

  found
}

fn write_chapter(
  ending: Str,
  rounds: [ScoredTurn],
  vocabulary: Vocabulary,
  crutches: [Crutch],
) -> Chapter {
  claim every word in result.to_learn { not vocabulary.knows(word) }

  its_rounds = rounds.filter(round => round.turn.ending == ending)
  own = its_rounds.flat_map(round => round.own_words())
  unique = unique_words(own)
  words = sorted_ties_as_given(accepted(own)).map(word => BookWord {
    word,
    use_count: vocabulary.use_counts.get(word) else panic("every own word was counted"),
    was_unique: unique.has(word),
    is_leaned_on: crutches.any(crutch => crutch.word == word),
  })

  everyones = its_rounds.flat_map(round => accepted(round.class_words.values()))
  Chapter {
    ending,
    words,
    to_learn: sorted_ties_as_given(everyones.filter(word => not vocabulary.knows(word))),
  }
}

fn accepted(words: [ScoredWord]) -> List<Text> {
  words.filter(scored => scored.verdict is :accepted).map(scored => copy scored.word)
}

fn unique_words(words: [ScoredWord]) -> Set<Text> {
  Set.of(words.filter(scored => scored.is_unique()).map(scored => copy scored.word))
}

// Each text once, in alphabetical order. Two that differ only by accents stay in the order that
// they came.
fn sorted_ties_as_given(texts: [Text]) -> List<Text> {
  claim every text in result { texts.has(text) }

  var distinct = List<Text>()
  for text in Set.of(texts) { distinct.push(text) }
  text_order.sort_by(edit distinct, text => text)
  distinct
}

// ## What the claims say

pub spec fn recommends(book: Book, word: Str) -> Bool {
  book.crutches.any(crutch => crutch.alternatives.has(word))
    or book.chapters.any(chapter => chapter.to_learn.has(word))
}

// Whether the offer was accepted for an ending that the student's word has rhymed with.
spec fn can_replace(offer: Str, word: Str, rounds: [ScoredTurn]) -> Bool {
  any round in rounds {
    rhymed_in(word, round) and was_accepted_for(round.turn.ending, offer, rounds)
  }
}

spec fn was_accepted_for(ending: Str, word: Str, rounds: [ScoredTurn]) -> Bool {
  any round in rounds {
    round.turn.ending == ending
      and round.class_words.values()
        .any(scored => scored.word == word and scored.verdict == :accepted)
  }
}

spec fn rhymed_in(word: Str, round: ScoredTurn) -> Bool {
  leaning.was_used(word, round.turn) and match round.class_words.get(word)?.verdict {
    some(:accepted) => true
    some(:no_rhyme) | none => false
    some(:off_theme | :not_a_word) => rhyme.fit(word, round.turn.ending) != :off
  }
}

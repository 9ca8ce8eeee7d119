// Builds a student's rhyme book from the scored rounds that they took part in.
import extra/text_order
import ../share/leaning { Habit, Turn }
import ../share/rhyme
import ../share/words { Word }
import ./scoring { ScoredWord }

// One round. `written` is the student's list as they spelled it, and the others have main
// spellings. `everyones` has the words of every list, including the student's own.
pub data Played {
  ending: Text,
  written: List<Word>,
  own: List<ScoredWord>,
  everyones: List<ScoredWord>,
}

// `use_count` is how many of the student's lists have had the word, whatever the rulings were.
pub data BookWord { key word: Text, use_count: Int, was_unique: Bool, is_leaned_on: Bool }

// The student's accepted words for one ending, and the class's that they have never written.
pub data Chapter { key ending: Text, words: List<BookWord>, to_learn: List<Text> }

// `ending` is from the latest round where the word rhymed. If it never has, nothing is offered.
pub data Crutch { key word: Text, ending: Text?, habit: Habit, alternatives: List<Text> }

// The counts are of distinct accepted words.
pub data Book {
  round_count: Int,
  word_count: Int,
  unique_count: Int,
  crutches: List<Crutch>,
  chapters: List<Chapter>,
}

const alternatives_offered = 4

// The rounds are oldest first.
pub fn build(rounds: [Played]) -> Book {
  claim every crutch in result.crutches {
    every offer in crutch.alternatives { can_replace(offer, crutch.word, rounds) }
  }

  claim every round in rounds {
    every word in round.written { not recommends(result, word) }
  }

  use_counts = count_uses(rounds)
  known = known_spellings(rounds)
  crutches = find_crutches(rounds, use_counts, known)
  chapters = in_order(rounds.map(round => copy round.ending)).map(ending => {
    write_chapter(
      ending,
      rounds.filter(round => round.ending == ending),
      use_counts,
      known,
      crutches,
    )
  })

  own = rounds.flat_map(round => copy round.own)
  Book {
    round_count: rounds.size,
    word_count: Set.of(accepted(own)).size,
    unique_count: unique_words(own).size,
    crutches,
    chapters,
  }
}

fn count_uses(rounds: [Played]) -> Map<Text, Int> {
  var counts = Map<Text, Int>()
  for round in rounds {
    for scored in round.own { counts.get_or_insert(scored.word, 0) += 1 }
  }

  counts
}

// What the student has written, and the main spellings that any of it was joined to.
fn known_spellings(rounds: [Played]) -> Set<Text> {
  claim every round in rounds {
    every word in round.written { result.has(word) }
  }

  var known = Set<Text>()
  for round in rounds {
    for word in round.written { _ = known.add(word) }
    for scored in round.own { _ = known.add(scored.word) }
  }

  known
}

// The most used come first.
fn find_crutches(rounds: [Played], use_counts: Map<Text, Int>, known: Set<Text>) -> List<Crutch> {
  claim every crutch in result {
    every offer in crutch.alternatives {
      can_replace(offer, crutch.word, rounds) and not known.has(offer)
    }
  }

  turns =
    rounds.map(round => Turn { ending: round.ending, words: round.own.map(it => copy it.word) })
  var crutches = in_order(use_counts.keys()).filter_map(word => {
    habit = try leaning.habit(word, turns)
    ending = rounds.last_where(round => round.has_rhymed(word))?.ending
    offers = ending.map(it => alternatives(it, rounds, known)) else []
    Crutch { word, ending, habit, alternatives: offers }
  })

  crutches.sort_by(crutch => -crutch.habit.use_count())
  crutches
}

// Whether the student used the word in this round, and it rhymed. The app's guess counts only where
// the teacher's ruling doesn't say.
fn Played.has_rhymed(self, word: Str) -> Bool {
  claim if result { rhymed_in(word, self) }

  verdict = @own.first_where(scored => scored.word == word)?.verdict else return false
  verdict is :accepted or (verdict is not :no_rhyme and rhyme.fit(word, @ending) is not :off)
}

// A few words to try instead, from the latest rounds with that ending, and the rarest first.
fn alternatives(ending: Str, rounds: [Played], known: Set<Text>) -> List<Text> {
  claim every word in result {
    was_accepted_for(ending, word, rounds) and not known.has(word)
  }

  var found = List<Text>()
  for round in reverse rounds {
    if round.ending != ending { continue }
    for word in accepted(round.everyones.sorted_by(scored => scored.finder_count)) {
      if not known.has(word) and not found.has(word) { found.push(word) }
      if found.size == alternatives_offered { return found }
    }
  }

  found
}

fn write_chapter(
  ending: Str,
  rounds: [Played],
  use_counts: Map<Text, Int>,
  known: Set<Text>,
  crutches: [Crutch],
) -> Chapter {
  claim every word in result.to_learn { not known.has(word) }

  own = rounds.flat_map(round => copy round.own)
  unique = unique_words(own)
  words = in_order(accepted(own)).map(word => BookWord {
    word,
    use_count: use_counts.get(word) else panic("every own word was counted"),
    was_unique: unique.has(word),
    is_leaned_on: crutches.any(crutch => crutch.word == word),
  })

  everyones = rounds.flat_map(round => accepted(round.everyones))
  Chapter { ending, words, to_learn: in_order(everyones.filter(word => not known.has(word))) }
}

fn accepted(words: [ScoredWord]) -> List<Text> {
  words.filter(scored => scored.verdict is :accepted).map(scored => copy scored.word)
}

fn unique_words(words: [ScoredWord]) -> Set<Text> {
  Set.of(words.filter(scored => scored.is_unique()).map(scored => copy scored.word))
}

// Each text once, in alphabetical order.
fn in_order(texts: [Text]) -> List<Text> {
  claim every text in result { texts.has(text) }

  var distinct = List<Text>()
  for text in Set.of(texts) { distinct.push(text) }
  text_order.sort_by(edit distinct, text => text)
  distinct
}

// ## What the claims say

pub spec fn recommends(book: Book, word: Str) -> Bool {
  book.crutches.any(crutch => crutch.alternatives.has(word))
    or book.chapters.any(chapter => chapter.to_learn.has(word))
}

// Whether the offer was accepted for an ending that the student's word has rhymed with.
spec fn can_replace(offer: Str, word: Str, rounds: [Played]) -> Bool {
  any round in rounds {
    rhymed_in(word, round) and was_accepted_for(round.ending, offer, rounds)
  }
}

spec fn was_accepted_for(ending: Str, word: Str, rounds: [Played]) -> Bool {
  any round in rounds {
    round.ending == ending
      and round.everyones.any(scored => scored.word == word and scored.verdict == :accepted)
  }
}

spec fn rhymed_in(word: Str, round: Played) -> Bool {
  any scored in round.own {
    scored.word == word and match scored.verdict {
      :accepted => true
      :no_rhyme => false
      :off_theme | :not_a_word => rhyme.fit(word, round.ending) != :off
    }
  }
}

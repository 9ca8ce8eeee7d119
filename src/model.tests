// Plays generated terms on the server and on a plain model, which is written from NOTES.md and
// calls none of the server's code. It checks what the proofs leave out: that allowed actions
// succeed, the finders' names, the standings' counts, the hints on a list, and the rhyme book.
import calls { Edit }
import server/scenarios { TestClient, kill, start, wait }
import ../share/verdicts { Verdict }
import ../share/words { Word }
import ./books
import ./lists
import ./main { play }
import ./results { Results }
import ./rulings { Join, Ruling }
import ./school { School, new_school, ruling_on }
import ./students
import ./rounds { RoundForm }

// There are few of each, so that they often meet. Pupils and words are in alphabetical order.
type Pupil = ane | jon | unai
type Rhyme = gari | pena | sari
type Ending = ari | ena
type Theme = farm | sea
const word_limit = 2

type Step =
  | add(Pupil, Rhyme)
  | erase(Pupil, Rhyme)
  | remove(Pupil)
  | let_back_in(Pupil)
  | set_theme(Theme)
  | close
  | pass_the_deadline
  | rule(Rhyme, Verdict)
  | join(Rhyme, Rhyme, Verdict?)  // The verdict is for the main spelling, in the same save.
  | crash

type Words = List<Rhyme> where it.size <= 3
type Steps = List<Step> where it.size <= 5
type Joins = List<(Rhyme, Rhyme)> where it.size <= 2

// The pupils write their lists, and then the steps happen. Unless the round is abandoned, the
// teacher then closes it, tries the joins, and accepts the words that are left.
data Plan {
  ending: Ending,
  ane: Words,
  jon: Words,
  unai: Words,
  steps: Steps,
  joins: Joins,
  is_abandoned: Bool,
}

type Term = List<Plan> where it.size <= 7

// ## The model

data Played {
  id: Text,
  ending: Ending,
  theme: Theme = :farm,
  is_open: Bool = true,
  written: List<(Pupil, Rhyme)> = [],
  rulings: Map<Rhyme, Verdict> = Map(),
  joins: Map<Rhyme, Rhyme> = Map(),
}

fn Played.words_of(self, pupil: Pupil) -> List<Rhyme> {
  @written.filter(((writer, _)) => writer == pupil).map(((_, rhyme)) => rhyme)
}

fn Played.has_list(self, pupil: Pupil) -> Bool { not @words_of(pupil).is_empty() }

fn Played.finders(self, rhyme: Rhyme) -> List<Pupil> {
  Pupil.all.filter(pupil => @written.has((pupil, rhyme)))
}

fn Played.is_scored(self) -> Bool {
  not @is_open and @written.all(((_, rhyme)) => @rulings.has(rhyme) or @joins.has(rhyme))
}

// The round as it would be if everyone had written the main spellings, each once.
fn Played.respelled(self) -> Played {
  var written = List<(Pupil, Rhyme)>()
  for (pupil, rhyme) in @written {
    entry = (pupil, @joins.get(rhyme) else rhyme)
    if not written.has(entry) { written.push(entry) }
  }

  Played { ..self, written, joins: Map() }
}

// Whether a student can know that two spellings are one word in this round.
fn Played.is_one_word(self, first: Rhyme, second: Rhyme) -> Bool {
  if first == second { return true }
  (main, other_main) = (@joins.get(first), @joins.get(second))
  @is_scored()
    and (main == second or other_main == first or (main is not none and main == other_main))
}

// Whether each word has one ruling at most, each join leads from a handed-in word to a verdict, and
// any other verdict is on a handed-in word.
fn Played.is_well_ruled(self) -> Bool {
  Rhyme.all.all(rhyme => {
    is_handed_in = not @finders(rhyme).is_empty()
    if @joins.get(rhyme) is some(main) {
      return is_handed_in and @rulings.has(main) and not @rulings.has(rhyme)
    }

    is_handed_in or not @rulings.has(rhyme) or @joins.values().has(rhyme)
  })
}

// Makes a save if it changes no earlier ruling and leaves the round well ruled.
fn Played.save(edit self, verdict: (Rhyme, Verdict)?, join: (Rhyme, Rhyme)?) -> Bool {
  var after = copy self
  if verdict is some((rhyme, given)) and after.rulings.get_or_insert(rhyme, given) != given {
    return false
  }

  if join is some((rhyme, main)) and after.joins.get_or_insert(rhyme, main) != main { return false }
  if @is_open or not after.is_well_ruled() { return false }
  self = after
  true
}

fn Played.accepted_of(self, pupil: Pupil) -> List<Rhyme> {
  @words_of(pupil).filter(rhyme => @rulings.get(rhyme) == :accepted)
}

fn Played.unique_of(self, pupil: Pupil) -> List<Rhyme> {
  @accepted_of(pupil).filter(rhyme => @finders(rhyme) == [pupil])
}

fn Played.points_of(self, pupil: Pupil) -> Int {
  @accepted_of(pupil)
    .sum(rhyme => Pupil.all.count(other => @has_list(other) and not @written.has((other, rhyme))))
}

data Model { rounds: List<Played> = [], removed: Set<Pupil> = Set() }

// Takes a step in the latest round, and returns whether it's allowed.
fn Model.take_step(edit self, step: Step) -> Bool {
  latest = @rounds.size - 1
  match step {
    :add(pupil, rhyme) => {
      edit round = @rounds[latest]
      own = round.words_of(pupil)
      if @removed.has(pupil) or not round.is_open { return false }
      if own.has(rhyme) or own.size == word_limit { return false }
      round.written.push((pupil, rhyme))
    }
    :erase(pupil, rhyme) => {
      if @removed.has(pupil) or not @rounds[latest].is_open { return false }
      @rounds[latest].written.retain(entry => entry != (pupil, rhyme))
    }
    :remove(pupil) => {
      _ = @removed.add(pupil)
      for edit round in @rounds {
        if round.is_open { round.written.retain(((writer, _)) => writer != pupil) }
      }
    }
    :let_back_in(pupil) => _ = @removed.swap_remove(pupil)
    :set_theme(theme) => {
      edit round = @rounds[latest]
      if not round.is_open { return false }
      if round.written.is_empty() { round.theme = theme }
      return round.theme == theme
    }
    :close => @rounds[latest].is_open = false
    :pass_the_deadline => for edit round in @rounds { round.is_open = false }
    :rule(rhyme, verdict) => return @rounds[latest].save((rhyme, verdict), none)
    :join(rhyme, main, verdict) =>
      return @rounds[latest].save(verdict.map(given => (main, given)), (rhyme, main))
    :crash => {}
  }

  true
}

// The scored rounds that a pupil took part in, by their main spellings.
fn Model.rounds_of(self, pupil: Pupil) -> List<Played> {
  @rounds
    .filter(round => round.is_scored() and round.has_list(pupil))
    .map(round => round.respelled())
}

fn Model.leans_on(self, pupil: Pupil, rhyme: Rhyme) -> Bool {
  var chances = 0, uses = 0
  for round in reverse @rounds_of(pupil) {
    was_used = round.written.has((pupil, rhyme))
    if chances < 5 and (was_used or rhyme.name.ends_with(round.ending.name)) {
      chances += 1
      if was_used { uses += 1 }
    }
  }

  uses >= 3
}

// The ending of the latest round where the pupil's use of a word rhymed.
fn Model.ending_for(self, pupil: Pupil, rhyme: Rhyme) -> Ending? {
  for round in reverse @rounds_of(pupil) {
    if not round.written.has((pupil, rhyme)) { continue }
    verdict = round.rulings.get(rhyme)
    if verdict == :accepted { return round.ending }
    if verdict != :no_rhyme and rhyme.name.ends_with(round.ending.name) { return round.ending }
  }

  none
}

// The words that were accepted for an ending, and that the pupil neither wrote nor had a spelling
// joined to.
fn Model.new_words(self, pupil: Pupil, ending: Ending?) -> List<Text> {
  rounds = @rounds_of(pupil)
  names(rhyme => {
    rounds.any(round => round.ending == ending and round.rulings.get(rhyme) == :accepted)
      and not rounds.any(round => round.written.has((pupil, rhyme)))
      and not @rounds.any(round => round.is_scored() and round.written.has((pupil, rhyme)))
  })
}

fn Model.is_warned_of(self, pupil: Pupil, rhyme: Rhyme) -> Bool {
  @leans_on(pupil, rhyme) or @rounds.any(round => {
    round.is_scored()
      and round.written.has((pupil, rhyme))
      and round.joins.get(rhyme) is some(main)
      and @leans_on(pupil, main)
  })
}

// How many others wrote a word in the rounds before this one, whose lists are no longer secret.
fn Model.note_on(self, pupil: Pupil, rhyme: Rhyme, position: Int) -> Int {
  if @rounds[position].is_scored() { return 0 }
  Pupil.all.count(
    other => other != pupil and @rounds[..position].any(round => {
      not round.is_open and round.words_of(other).any(written => round.is_one_word(written, rhyme))
    })
  )
}

// ## The server

data Classroom { school: School, pupils: List<TestClient> }

// Returns whether the server allowed the step. A refusal has to be one that it meant.
fn Classroom.take_step(self, round_id: Str, step: Step) -> Bool {
  (teacher, class_id) = (@school.teacher, @school.class_id)
  reply = match step {
    :add(pupil, rhyme) =>
      @pupils[Int(pupil)].post_call(Server.lists.add(round_id, typed_by(pupil, rhyme)))
    :erase(pupil, rhyme) => @pupils[Int(pupil)].post_call(Server.lists.remove(round_id, rhyme.name))
    :remove(pupil) =>
      teacher.post_call(Server.students.remove(class_id, @school.student_id(pupil.name)))
    :let_back_in(pupil) =>
      teacher.post_call(Server.students.let_back_in(class_id, @school.student_id(pupil.name)))
    :set_theme(theme) => {
      setup = @school.setup_of(round_id)
      change = Edit.of(setup, RoundForm { ..setup, theme: theme.name })
      teacher.post_call(Server.rounds.change(round_id, change))
    }
    :close => teacher.post_call(Server.rounds.close(round_id))
    :rule(rhyme, verdict) => teacher.post_call(ruling_on(round_id, rhyme.name, verdict))
    :join(rhyme, main, verdict) => teacher.post_call(
      Server.rulings.save(
        round_id,
        if verdict is some(given) {
          [Ruling { word: Word(main.name), verdict: given }]
        } else {
          []
        },
        joins: [Join { word: Word(rhyme.name), main: main.name.upper_ascii() }],
      )
    )
    :pass_the_deadline => {
      wait(11m)
      return true
    }
    :crash => {
      kill()
      start([])
      return true
    }
  }

  expect reply.status() < 500
  reply.status() < 300
}

// Jon writes in capitals.
fn typed_by(pupil: Pupil, rhyme: Rhyme) -> Text {
  if pupil is :jon { rhyme.name.upper_ascii() } else { rhyme.name }
}

// ## Comparing them

fn Classroom.check_round(self, round: Played) {
  expect @school.setup_of(round.id).theme == round.theme.name
  shown = @school.teacher.send(Server.results.of_round(round.id))
  expect (shown is not none) == round.is_scored()
  Results { standings, words } = shown else return
  respelled = round.respelled()
  expect words.map(line => copy line.word).sorted()
    == names(rhyme => not respelled.finders(rhyme).is_empty())
  for line in words {
    rhyme = Rhyme.from_name(line.word) else panic("nobody wrote that")
    expect line.finders == respelled.finders(rhyme).map(pupil => Text(pupil.name)).join(", ")
    expect line.joined.map(word => Text(word)) == names(other => round.joins.get(other) == rhyme)
  }

  for row in standings {
    points = respelled.points_of(Pupil.from_name(row.name) else panic("there's no such pupil"))
    expect row.points == points
    expect row.place == 1 + Pupil.all.count(other => respelled.points_of(other) > points)
  }
}

fn Classroom.check_standing(self, model: Model, pupil: Pupil) {
  standings = @school.teacher.send(Server.results.of_class(@school.class_id))
  found = standings.first_where(row => row.name == pupil.name)
  expect (found is none) == model.removed.has(pupil)
  row = found else return
  rounds = model.rounds_of(pupil)
  expect row.points == rounds.sum(round => round.points_of(pupil))
  expect row.round_count == rounds.size
  expect row.accepted_count == rounds.sum(round => round.accepted_of(pupil).size)
  expect row.unique_count == rounds.sum(round => round.unique_of(pupil).size)
}

fn Classroom.check_book(self, model: Model, pupil: Pupil) {
  (book, rounds) = (@pupils[Int(pupil)].send(Server.books.mine()), model.rounds_of(pupil))
  expect book.round_count == rounds.size
  expect book.word_count == Set.of(rounds.flat_map(round => round.accepted_of(pupil))).size
  expect book.unique_count == Set.of(rounds.flat_map(round => round.unique_of(pupil))).size
  expect book.crutches.map(it => it.word).sorted() == names(rhyme => model.leans_on(pupil, rhyme))
  for crutch in book.crutches {
    ending = model.ending_for(pupil, Rhyme.from_name(crutch.word) else panic("nobody wrote that"))
    expect crutch.ending == ending.map(it => Text(it.name))
    expect crutch.alternatives.sorted() == model.new_words(pupil, ending)
  }

  endings = Ending.all.filter(ending => rounds.any(round => round.ending == ending))
  expect book.chapters.map(it => it.ending) == endings.map(ending => Text(ending.name))
  for i, chapter in book.chapters {
    its_rounds = rounds.filter(round => round.ending == endings[i])
    expect chapter.words.map(it => it.word)
      == names(rhyme => its_rounds.any(round => round.accepted_of(pupil).has(rhyme)))
    expect chapter.to_learn == model.new_words(pupil, endings[i])

    for entry in chapter.words {
      rhyme = Rhyme.from_name(entry.word) else panic("nobody wrote that")
      expect entry.use_count == rounds.count(round => round.written.has((pupil, rhyme)))
      expect entry.was_unique == its_rounds.any(round => round.unique_of(pupil).has(rhyme))
      expect entry.is_leaned_on == model.leans_on(pupil, rhyme)
    }
  }
}

fn Classroom.check_list(self, model: Model, pupil: Pupil, position: Int) {
  if model.removed.has(pupil) { return }
  round = model.rounds[position]
  own = @pupils[Int(pupil)].send(Server.lists.mine(round.id))
  expect own.map(it => (it.word, it.is_leaned_on))
    == round.words_of(pupil).map(rhyme => (Text(rhyme.name), model.is_warned_of(pupil, rhyme)))
  expect own.map(it => it.classmate_count)
    == round.words_of(pupil).map(rhyme => model.note_on(pupil, rhyme, position))
}

fn names(is_wanted: fn(Rhyme) -> Bool) -> List<Text> {
  Rhyme.all.filter(rhyme => is_wanted(rhyme)).map(rhyme => Text(rhyme.name))
}

fn Plan.all_steps(self) -> List<Step> {
  var steps = List<Step>()
  for (pupil, words) in [(Pupil.ane, @ane), (Pupil.jon, @jon), (Pupil.unai, @unai)] {
    steps.extend(words.map(rhyme => Step.add(pupil, rhyme)))
  }

  steps.extend(@steps)
  if not @is_abandoned {
    steps.push(:close)
    steps.extend(@joins.map(((rhyme, main)) => Step.join(rhyme, main, :accepted)))
    steps.extend(Rhyme.all.map(rhyme => Step.rule(rhyme, :accepted)))
  }

  steps
}

fn play_term(term: [Plan]) {
  play(() => {
    school = new_school()
    room = Classroom { school, pupils: Pupil.all.map(pupil => school.student(pupil.name)) }
    var model = Model {}
    for plan in term {
      id = school.round(
        ending: plan.ending.name,
        theme: Theme.farm.name,
        word_limit: word_limit,
        closes_at: Clock.now() + 10m,
      )
      model.rounds.push(Played { id, ending: plan.ending })
      for step in plan.all_steps() {
        // The notes go once a round is scored, so this looks at them before then.
        if step is :close {
          for pupil in Pupil.all { room.check_list(model, pupil, model.rounds.size - 1) }
        }

        expect room.take_step(id, step) == model.take_step(step)
      }

      for round in model.rounds { room.check_round(round) }
      for pupil in Pupil.all {
        for position in 0..model.rounds.size { room.check_list(model, pupil, position) }
        room.check_standing(model, pupil)
        room.check_book(model, pupil)
      }
    }
  })
}

test "the server agrees with a plain model of a term" (term: Term) with scenarios {
  set_time_limit(5m)
  play_term(term)
}

// A generated term is seldom long enough for a habit to form and then fade.
test "the server agrees with the model as a habit forms, outlasts another ending and fades"
    with scenarios {
  usual = Plan {
    ending: :ari,
    ane: [:gari],
    jon: [:gari, :sari],
    unai: [:pena],
    steps: [],
    joins: [],
    is_abandoned: false,
  }

  refused = Plan { ..usual, steps: [:close, :rule(:gari, :off_theme)] }
  other_ending = Plan { ..usual, ending: :ena, ane: [:pena] }
  missed = Plan { ..usual, ane: [] }
  without = Plan { ..usual, ane: [:sari] }
  play_term([usual, refused, usual, other_ending, missed, without, without, without, usual])
}

test "the server agrees with the model as a habit forms under several spellings" with scenarios {
  joined = Plan {
    ending: :ari,
    ane: [:sari],
    jon: [:gari, :sari],
    unai: [:pena],
    steps: [],
    joins: [(:sari, :gari)],
    is_abandoned: false,
  }

  typed = Plan { ..joined, jon: [:sari] }
  apart = Plan { ..joined, unai: [:sari], joins: [] }
  reversed = Plan { ..joined, joins: [(:gari, :sari)] }
  play_term([joined, typed, Plan { ..joined, ane: [:gari] }, apart, reversed, reversed, typed])
}

// Ane reaches for gari in every round, so that it always has a card. She may write another word for
// it, which is then joined to it.
data Use { ending: Ending, spelling: Rhyme, verdict: Verdict, jon: Words }
type Uses = List<Use> where 3 <= it.size <= 5

test "the server agrees with the model on the advice for a habit" (uses: Uses) with scenarios {
  set_time_limit(5m)
  play_term(uses.map(use => Plan {
    ending: use.ending,
    ane: [use.spelling],
    jon: use.jon,
    unai: [],
    steps: [:close, :join(use.spelling, :gari, use.verdict), :rule(:gari, use.verdict)],
    joins: [],
    is_abandoned: false,
  }))
}

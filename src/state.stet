// What the server saves. Rows are held in memory, and each change is synced to a log on disk before
// the reply is sent. rules.stet spells out the rules that are listed here.
import server/members
import server/private_rows { Private }
import server/saved_state
import server/store
import ../share/verdicts { Verdict }
import ../share/words { Joins, Word }
import ./facts
import ./key_order { walk_is_filter }
import ./roles { Role }
import ./rules

// A form shows the message that follows each `where`.
pub type UserName = Text
  where not it.is_blank() and it.char_count() <= 100, "Enter a name of up to 100 characters."

pub type ClassName = Text
  where not it.is_blank() and it.char_count() <= 60, "Enter a name of up to 60 characters."

pub data Class { name: ClassName, teacher_id: Text, code: Text }

pub data ClassIndexes { teacher: store.Index<Text>, code: store.Index<Text> }

pub ClassIndexes is store.Indexes<Text, Class> {
  fn add_keys(edit self, _id: Text, class: Class) {
    @teacher.add(class.teacher_id)
    @code.add_unique(class.code)
  }
}

// A removed student keeps their row, so that the class's code doesn't let them straight back in.
pub type Enrolment = enrolled | removed

pub data EnrolmentIndexes { student: store.Index<Text> }

pub EnrolmentIndexes is store.Indexes<(Text, Text), Enrolment> {
  fn add_keys(edit self, key: (Text, Text), _enrolment: Enrolment) { @student.add(key.1) }
}

pub type Theme = Text
  where not it.is_blank() and it.char_count() <= 120, "Enter a theme of up to 120 characters."

pub type WordLimit = Int where 1 <= it <= 30, "Choose a number from 1 to 30."

// With no closing time, a round stays open until the teacher closes it.
pub data Setup { ending: Word, theme: Theme, word_limit: WordLimit, closes_at: Moment? }

// A round goes through these in order. It's scored once every word has a ruling.
pub type Stage = open | closed | scored

pub data Round {
  class_id: Text,
  setup: Setup,
  opened_at: Moment,
  stage: Stage = :open,
  scored_at: Moment? = none,  // A round that was scored before this field was added has none.
}

// The job that closes a round may run late, so a change asks this and not just the stage.
pub fn Round.is_open_at(self, now: Moment) -> Bool {
  claim if @stage is not :open { not result }
  claim if @setup.closes_at is some(deadline) and now >= deadline { not result }
  claim result or @stage is not :open or (@setup.closes_at is some(deadline) and now >= deadline)

  @stage is :open and (@setup.closes_at.map(closes_at => now < closes_at) else true)
}

pub data RoundIndexes { class: store.Index<Text>, closing: store.Due }

pub RoundIndexes is store.Indexes<Text, Round> {
  fn add_keys(edit self, _id: Text, round: Round) {
    @class.add(round.class_id)
    if round.stage is :open { @closing.add(round.setup.closes_at) }
  }
}

// A list as its student wrote it. No spelling is on it twice, though two may later be joined. A
// student with no words has no list, so the lists of a round are also who is taking part in it.
pub data WordList { words: List<Word> } where not words.is_empty() and has_no_repeats(words)

fn has_no_repeats(words: [Word]) -> Bool {
  claim result == words.all_distinct(word => word)

  for at, word in words {
    if words[..at].has(word) { return false }
  }

  true
}

pub data ListIndexes { student: store.Index<Text> }

pub ListIndexes is store.Indexes<(Text, Text), Private<WordList>> {
  fn add_keys(edit self, key: (Text, Text), _list: Private<WordList>) { @student.add(key.1) }
}

pub type State {
  // By user id. Show these to others, and not email addresses.
  pub names: store.Table<Text, UserName> = store.Table(),
  pub classes: store.Table<Text, Class, store.InMemory, ClassIndexes> = store.Table(),

  // By class and student.
  pub enrolments: store.Table<(Text, Text), Enrolment, store.InMemory, EnrolmentIndexes> =
    store.Table(),
  pub rounds: store.Table<Text, Round, store.InMemory, RoundIndexes> = store.Table(),

  // By round and student. main.stet says which functions may look inside one.
  pub lists: store.Table<(Text, Text), Private<WordList>, store.InMemory, ListIndexes> =
    store.Table(),

  // By round and word, so that everyone who found a word has the same ruling.
  pub rulings: store.Table<(Text, Word), Verdict> = store.Table(),

  // The fifth ruling, "Same as": by round and spelling, the main spelling that it's joined to. A
  // word is in just one of these two tables, and a main spelling is in `rulings`.
  pub joins: store.Table<(Text, Word), Word> = store.Table(),
}

pub State is store.Tables

// The students who are in a class now.
pub fn State.student_ids(self, class_id: Str) -> List<Text> {
  claim every id: Text {
    result.has(id) == (@enrolments.row((class_id, id)) == :enrolled)
  }

  claim result.all_distinct(id => id)

  keys = @enrolments.all().under(class_id).keys()
  present = keys.filter(key => @enrolments.get(key) == :enrolled)
  prove every key in present {
    key.0 == class_id and @enrolments.row((class_id, key.1)) == :enrolled
  }

  prove every id: Text {
    if @enrolments.row((class_id, id)) == :enrolled { present.has((class_id, id)) }
  }

  prove present.all_distinct(key => key)
  present.map(key => key.1)
}

// A class's rounds, oldest first.
pub fn State.round_ids(self, class_id: Str) -> List<Text> {
  claim identical(result, facts.round_ids(self, class_id))
  claim every id: Text { result.has(id) == (@rounds.row(id)?.class_id == class_id) }

  ids = @rounds.all_with_key(it => it.class, class_id).keys()
  proof walk_is_filter(ids, @rounds.entries(), id => @rounds.row(id)?.class_id == class_id)
  ids
}

// The keys of a round's lists, in order.
pub fn State.list_keys(self, round_id: Str) -> List<(Text, Text)> {
  claim identical(result, facts.list_keys(self, round_id))

  keys = @lists.all().under(round_id).keys()
  proof walk_is_filter(keys, @lists.entries(), key => key.0 == round_id)
  keys
}

// Whether a word has any of the five rulings.
pub fn State.is_ruled_on(self, round_id: Str, word: Word) -> Bool {
  @rulings.has((round_id, word)) or @joins.has((round_id, word))
}

pub fn State.joins_in(self, round_id: Str) -> Joins {
  claim every word: Word { result.get(word) == @joins.row((round_id, word)) }

  Map.of(@joins.all().under(round_id).to_list(), ((key, main)) => (key.1, main))
}

// The main spelling of each join in a round.
pub fn State.main_spellings(self, round_id: Str) -> List<Word> {
  claim every word: Word {
    result.has(word) == facts.is_main_spelling(self, round_id, word)
  }

  rows = @joins.all().under(round_id).to_list()
  prove every row in rows { @joins.row((round_id, row.0.1)) == row.1 }
  prove every word: Word {
    if @joins.row((round_id, word)) is some(main) { rows.has(((round_id, word), main)) }
  }

  rows.map(((_, main)) => main)
}

pub fn State.is_scored(self, round_id: Str) -> Bool { @rounds.get(round_id)?.stage == :scored }

// The scored rounds that a student took part in, oldest first, with their ids.
pub fn State.scored_rounds_of(self, student_id: Str) -> List<(Text, Round)> {
  claim every id: Text {
    if @rounds.row(id) is some(round)
        and round.stage == :scored
        and @lists.row((id, student_id)) is not none {
      result.has((id, round))
    }
  }

  rounds = @keys_of_student(student_id).filter_map(key => (key.0, try @rounds.get(key.0)))
  rounds.filter(((_, round)) => round.stage is :scored)
}

fn State.keys_of_student(self, student_id: Str) -> List<(Text, Text)> {
  claim identical(result, facts.keys_of_student(self, student_id))

  keys = @lists.all_with_key(it => it.student, student_id).keys()
  proof walk_is_filter(keys, @lists.entries(), key => key.1 == student_id)
  keys
}

pub const database = saved_state.Database<State>.new()

// Users sign in with an email address that they've shown is theirs. Their session is in a cookie.
pub const store_options: saved_state.Options = saved_state.Options {
  members: members.Options {
    token_transport: :cookie,
    names: :confirmed_emails,
    top_role: Role.admin.rank(),  // so that an admin who leaves can be removed by another
  },
}

pub State is saved_state.Stored {
  keeps_members = true
  keeps_jobs = true
  staff_role = Role.teacher.rank()  // The lowest rank for an export that takes `Staff`.

  // This runs after every change, whichever mutation, job or sign-up made it. If a rule is broken,
  // nothing is saved. Each `proved require` also has `stet prove` show that no change can break it.
  fn rules(before: State, after: State, edit tx: saved_state.Tx) {
    // A new table won't compile until it's listed here, as a reminder to give it a rule.
    State { names: _, classes: _, enrolments: _, rounds: _, lists: _, rulings: _, joins: _ } = after

    tx.guard_rule("only staff can set someone else's name", rules.names_are_own(before, after, tx))

    kept_classes = tx.keeps_rule(
      "only its teacher starts or changes a class, and only an admin hands it over",
      rules.teacher_keeps_class(before, after, tx),
    )
    proved require kept_classes

    kept_handovers = tx.keeps_rule(
      "a class is only handed to someone who can sign in and teach it",
      rules.new_teacher_can_teach(before, after, tx),
    )
    proved require kept_handovers

    kept_enrolments = tx.keeps_rule(
      "a student joins by themselves, and then only the teacher decides if they stay",
      rules.students_enrol_themselves(before, after, tx),
    )
    proved require kept_enrolments

    kept_rounds = tx.keeps_rule(
      "only the teacher sets, changes or closes a round before its time",
      rules.teacher_runs_rounds(before, after, tx),
    )
    proved require kept_rounds

    kept_closed = tx.keeps_rule(
      "a closed round is never opened, changed or deleted",
      rules.closed_rounds_stay(before, after, tx),
    )
    proved require kept_closed

    kept_terms = tx.keeps_rule(
      "only a round's closing time changes under someone who has started",
      rules.terms_stay_for_lists(before, after),
    )
    proved require kept_terms

    kept_lists = tx.keeps_rule(
      "only its student writes a list, and only while the round is open",
      rules.students_write_own_lists(before, after, tx),
    )
    proved require kept_lists

    kept_removals = tx.keeps_rule(
      "a student who is removed has no list left in the class's open rounds",
      rules.removal_discards_open_lists(before, after, tx),
    )
    proved require kept_removals

    kept_limits = tx.keeps_rule(
      "no list has more words than its round allows",
      rules.lists_are_within_limits(before, after),
    )
    proved require kept_limits

    kept_rulings = tx.keeps_rule(
      "only the teacher rules, after closing, and once on each word",
      rules.teacher_rules_once(before, after, tx),
    )
    proved require kept_rulings

    kept_words = tx.keeps_rule(
      "a ruling is on a word that someone handed in for that round, or on its main spelling",
      rules.rulings_are_on_listed_words(before, after),
    )
    proved require kept_words

    kept_joins = tx.keeps_rule(
      "a joined spelling leads straight to one that's accepted or refused",
      rules.joins_lead_to_verdicts(before, after),
    )
    proved require kept_joins

    kept_scored = tx.keeps_rule(
      "a round isn't scored until every word has a ruling",
      rules.scored_rounds_are_ruled(before, after),
    )
    proved require kept_scored

    kept_times =
      tx.keeps_rule("a round records when it was scored", rules.scoring_is_dated(before, after, tx))
    proved require kept_times
  }
}

// The rules that every change has to follow. Each compares the State before a change with the State
// after it. They don't ask access.stet who may do what, so that a slip there can't weaken them too.
import server/private_rows { Private }
import server/saved_state { Tx }
import ../share/words { Word }
import ./facts
import ./roles { Role }
import ./state { Class, Round, Setup, State, WordList }

pub fn names_are_own(before: State, after: State, tx: Tx) -> Bool {
  tx.role >= Role.teacher.rank()
    or after.names.all_changes(before.names, (user_id, _, _) => user_id == tx.user_id)
}

pub fn teacher_keeps_class(before: State, after: State, tx: Tx) -> Bool {
  after.classes.all_changes(before.classes, (id, old_class, new_class) => {
    class = new_class else return false
    if old_class is some(was) and was.teacher_id != class.teacher_id {
      return tx.role >= Role.admin.rank()
        and class == Class { ..was, teacher_id: class.teacher_id }
        and not after.enrolments.has((id, class.teacher_id))
    }

    tx.role >= Role.teacher.rank() and class.teacher_id == tx.user_id
  })
}

pub fn new_teacher_can_teach(before: State, after: State, tx: Tx) -> Bool {
  after.classes.all_changes(before.classes, (_, old_class, new_class) => {
    (some(was), some(class)) = (old_class, new_class) else return true
    if class.teacher_id == was.teacher_id { return true }
    account = tx.members.get(class.teacher_id) else return false
    account.role >= Role.teacher.rank() and not account.invited and not account.disabled
  })
}

pub fn students_enrol_themselves(before: State, after: State, tx: Tx) -> Bool {
  after.enrolments.all_changes(before.enrolments, (key, old_enrolment, new_enrolment) => {
    (class_id, student_id) = key

    // The row is what keeps a former student from being handed the class.
    if new_enrolment is none { return false }
    if old_enrolment is not none { return is_by_teacher(before, class_id, tx) }
    class = before.classes.get(class_id) else return false
    student_id == tx.user_id and student_id != class.teacher_id
  })
}

pub fn teacher_runs_rounds(before: State, after: State, tx: Tx) -> Bool {
  after.rounds.all_changes(
    before.rounds,
    (_, old_round, new_round) => match (old_round, new_round) {
      (some(was), some(round)) => round.class_id == was.class_id
        and (is_by_teacher(before, was.class_id, tx) or closes_on_time(was, round, tx.now))
      (none, some(round)) => round.stage is :open and is_by_teacher(before, round.class_id, tx)
      (some(was), none) => is_by_teacher(before, was.class_id, tx)
      (none, none) => true
    },
  )
}

fn closes_on_time(was: Round, round: Round, now: Moment) -> Bool {
  was.stage is :open
    and not was.is_open_at(now)
    and round.stage is not :open
    and round.setup == was.setup
}

// A round has closed once its time has passed, even if the job hasn't changed its stage yet.
pub fn closed_rounds_stay(before: State, after: State, tx: Tx) -> Bool {
  after.rounds.all_changes(before.rounds, (_, old_round, new_round) => {
    was = old_round else return true
    was.is_open_at(tx.now)
      or new_round == was
      or (was.stage is not :scored
        and new_round == Round { ..was, stage: :scored, scored_at: tx.now })
      or (was.stage is :open and new_round == Round { ..was, stage: :closed })
  })
}

// This names what may change, so a field that's added to Setup is fixed too.
pub fn terms_stay_for_lists(before: State, after: State) -> Bool {
  after.rounds.all_changes(before.rounds, (id, old_round, new_round) => {
    was = old_round else return true
    if after.lists.count_under(id) == 0 { return true }
    round = new_round else return false
    round.setup == Setup { ..was.setup, closes_at: round.setup.closes_at }
  })
}

// The one exception is that a teacher discards the list of a student whom they remove.
pub fn students_write_own_lists(before: State, after: State, tx: Tx) -> Bool {
  after.lists.all_changes(before.lists, (key, _, new_list) => {
    (round_id, student_id) = key
    round = before.rounds.get(round_id) else return false
    if not round.is_open_at(tx.now) { return false }
    if after.enrolments.get((round.class_id, student_id)) != :enrolled {
      return new_list is none and is_by_teacher(before, round.class_id, tx)
    }

    student_id == tx.user_id and (new_list is none or new_list?.owner == student_id)
  })
}

pub fn removal_discards_open_lists(before: State, after: State, tx: Tx) -> Bool {
  after.enrolments.all_changes(before.enrolments, (key, _, enrolment) => {
    (class_id, student_id) = key
    enrolment == :enrolled or not has_open_list(before, after, class_id, student_id, tx.now)
  })
}

// It goes by the rounds as they were, so closing one in the same change doesn't get round the rule.
fn has_open_list(before: State, after: State, class_id: Str, student_id: Str, now: Moment) -> Bool {
  claim result == any round_id: Text {
    after.lists.row((round_id, student_id)) is not none
      and before.rounds.row(round_id) is some(round)
      and round.class_id == class_id
      and round.is_open_at(now)
  }

  after.lists.all_with_key(it => it.student, student_id).keys().any(key => {
    before.rounds.get(key.0) is some(round) and round.class_id == class_id and round.is_open_at(now)
  })
}

pub fn lists_are_within_limits(before: State, after: State) -> Bool {
  after.lists.all_changes(before.lists, (key, _, new_list) => {
    stored = new_list else return true
    after.rounds.get(key.0) is some(round) and words_in(stored).size <= round.setup.word_limit
  })
}

// No word is both joined and accepted or refused, so a main spelling is never joined to another.
pub fn teacher_rules_once(before: State, after: State, tx: Tx) -> Bool {
  are_verdicts_new = after.rulings.all_changes(before.rulings, (key, old_verdict, _) => {
    old_verdict is none and not after.joins.has(key) and may_rule(before, key.0, tx)
  })

  are_verdicts_new and after.joins.all_changes(before.joins, (key, old_main, _) => {
    old_main is none and not after.rulings.has(key) and may_rule(before, key.0, tx)
  })
}

fn may_rule(db: State, round_id: Str, tx: Tx) -> Bool {
  round = db.rounds.get(round_id) else return false
  round.stage is not :open and is_by_teacher(db, round.class_id, tx)
}

pub fn rulings_are_on_listed_words(before: State, after: State) -> Bool {
  after.joins.all_changes(before.joins, (key, _, _) => is_on_a_list(after, key.0, key.1))
    and after.rulings.all_changes(before.rulings, (key, _, _) => {
      is_on_a_list(after, key.0, key.1) or after.main_spellings(key.0).has(key.1)
    })
}

pub fn joins_lead_to_verdicts(before: State, after: State) -> Bool {
  after.joins.all_changes(before.joins, (key, _, joined_to) => {
    joined_to is some(main) and after.rulings.has((key.0, main))
  })
}

fn is_on_a_list(db: State, round_id: Str, word: Word) -> Bool {
  claim result == facts.is_listed(db, round_id, word)

  any_list(db, round_id, words => words.has(word))
}

pub fn scored_rounds_are_ruled(before: State, after: State) -> Bool {
  after.rounds.all_changes(before.rounds, (id, _, round) => {
    round?.stage != :scored or not has_waiting_word(after, id)
  })
}

fn has_waiting_word(db: State, round_id: Str) -> Bool {
  claim result == facts.has_waiting_word(db, round_id)

  any_list(db, round_id, words => words.any(word => not db.is_ruled_on(round_id, word)))
}

pub fn scoring_is_dated(before: State, after: State, tx: Tx) -> Bool {
  after.rounds.all_changes(before.rounds, (_, was, round) => {
    was?.stage == :scored or round?.stage != :scored or round?.scored_at == tx.now
  })
}

// Whether the words of any list in the round pass the test.
fn any_list(db: State, round_id: Str, passes: fn([Word]) -> Bool) -> Bool {
  db.lists.all().under(round_id).keys().any(key => {
    db.lists.read(key, stored => passes(words_in(stored))) == true
  })
}

// main.stet keeps anything but the rules from calling this.
fn words_in(stored: Private<WordList>) -> [Word] {
  stored.read(private_rows.read_as(stored.owner))?.words else panic("that's its owner")
}

fn is_by_teacher(db: State, class_id: Str, tx: Tx) -> Bool {
  tx.role >= Role.teacher.rank() and db.classes.get(class_id)?.teacher_id == tx.user_id
}

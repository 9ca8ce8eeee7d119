// These tests break each rule on purpose. The mutations never do, so nothing else would notice if a
// rule were weakened or removed.
import system { FakeDisk }
import server/members
import server/private_rows { Private }
import server/saved_state
import ./state { Class, database, Setup, Stage, WordList }
import ../share/words { Word }

// Maite teaches the class "c", which Ane and Jon are in. Xabier is a teacher too.
fn school() -> State {
  var db = State {}
  db.classes.insert("c", class_of("maite"))
  for student_id in ["ane", "jon"] { db.enrolments.insert(("c", student_id), :enrolled) }
  db
}

fn class_of(teacher_id: Str, name: Str = "Tuesdays") -> Class {
  Class { name, teacher_id, code: "{teacher_id}'s {name}" }
}

// The same school, with the round "r". Every change is made at noon.
fn school_at(stage: Stage, closes_at: Moment? = none) -> State {
  var db = school()
  db.rounds.insert("r", round_at(stage, closes_at: closes_at))
  db
}

const noon = Moment.epoch() + 12h

fn round_at(stage: Stage, closes_at: Moment? = none, ending: Str = "ari") -> Round {
  setup = Setup { ending, theme: "Trades", word_limit: 2, closes_at }
  scored_at = if stage is :scored { some(noon) } else { none }
  Round { class_id: "c", setup, opened_at: Moment.epoch(), stage, scored_at }
}

fn write_list(edit db: State, student_id: Str, words: List<Word>) {
  db.lists.put(("r", student_id), Private(student_id, WordList { words }))
}

// The same round, in which Ane has written two words.
fn with_list(stage: Stage) -> State {
  var db = school_at(stage)
  write_list(edit db, "ane", ["gari", "sari"])
  db
}

fn role_of(user_id: Str) -> Role {
  match user_id {
    "admin" => :admin
    "maite" | "xabier" => :teacher
    else => :student
  }
}

fn tx_of(user_id: Str) -> Tx { saved_state.fake_tx(user_id, noon, role_of(user_id).rank()) }

// Returns whether the rules let `user_id` make this edit.
fn is_allowed(before: State, user_id: Str, make_edit: fn(edit State)) -> Bool {
  is_allowed_in(before, tx_of(user_id), make_edit)
}

fn is_allowed_in(before: State, tx: Tx, make_edit: fn(edit State)) -> Bool {
  var after = copy before, trial = copy tx
  make_edit(edit after)
  saved_state.run_rules(before, after, edit trial)
  trial.broken_rule is none
}

test "only staff can set someone else's name" {
  expect is_allowed(school(), each("ane", "maite"), db => db.names.put("ane", "Ane"))
  expect not is_allowed(school(), "jon", db => db.names.put("ane", "Ane"))
}

test "only its teacher starts or changes a class" {
  expect is_allowed(school(), "xabier", db => db.classes.put("new", class_of("xabier")))
  expect not is_allowed(
    school(),
    "xabier",
    db => db.classes.put("new", class_of("maite", name: "New")),
  )
  expect not is_allowed(school(), "ane", db => db.classes.put("new", class_of("ane")))

  renamed = class_of("maite", name: "Fridays")
  expect is_allowed(school(), "maite", db => db.classes.put("c", renamed))
  expect not is_allowed(school(), each("xabier", "admin"), db => db.classes.put("c", renamed))
  expect not is_allowed(school(), "xabier", db => db.classes.put("c", class_of("xabier")))
  expect not is_allowed(school(), "maite", db => db.classes.remove("c"))
}

type Standing = accepted | invited | disabled | removed

// Returns a transaction of `user_id`'s in which there's one account, and that account's id.
fn with_account(user_id: Str, role: Role, standing: Standing) -> (Tx, Text) {
  var tx = tx_of(user_id)
  with Fs, Disk, FileInfo, FileControl = FakeDisk.new() {
    // Hashing a password reads the store's options.
    with saved_state.Store = database.open_in("data", state.store_options) {
      password = match standing {
        :invited => members.no_password()
        else => members.hash_password("a-password", database)
      }

      id = members.add_account(edit tx, "xabier@example.com", password, database).id
      permission = members.allowed_by_app()
      members.set_role(edit tx, id, role.rank(), permission, database)
      if standing is :disabled { members.disable(edit tx, id, permission, database) }
      if standing is :removed { members.remove_account(edit tx, id, permission, database) }
      (tx, id)
    }
  }
}

test "only an admin hands a class over, and never to one of its students" {
  user_id = each("admin", "maite", "xabier")
  (tx, teacher_id) = with_account(user_id, :teacher, :accepted)
  handed = Class { ..class_of("maite"), teacher_id }
  expect is_allowed_in(school(), tx, db => db.classes.put("c", handed)) == (user_id == "admin")
  expect not is_allowed_in(school(), tx, db => db.classes.put("c", Class {
    ..handed,
    code: "KNOWN",
  }))

  var studied = school()
  studied.enrolments.insert(("c", teacher_id), each(:enrolled, :removed))
  expect not is_allowed_in(studied, tx, db => db.classes.put("c", handed))
}

test "a class is only handed to someone who can sign in and teach it" {
  (role, standing) = (each(Role.all), each(Standing.all))
  (tx, teacher_id) = with_account("admin", role, standing)
  handed = Class { ..class_of("maite"), teacher_id }
  expect is_allowed_in(school(), tx, db => db.classes.put("c", handed))
    == (role is not :student and standing is :accepted)
}

test "a student joins by themselves, and then only the teacher decides if they stay" {
  expect is_allowed(school(), "unai", db => db.enrolments.put(("c", "unai"), :enrolled))
  expect not is_allowed(school(), "maite", db => db.enrolments.put(("c", "unai"), :enrolled))
  expect not is_allowed(school(), "maite", db => db.enrolments.put(("c", "maite"), :enrolled))
  expect not is_allowed(school(), "unai", db => db.enrolments.put(("none", "unai"), :enrolled))

  expect is_allowed(school(), "maite", db => db.enrolments.put(("c", "ane"), :removed))
  expect not is_allowed(school(), "maite", db => db.enrolments.remove(("c", "ane")))
  someone_else = each("ane", "jon", "xabier")
  expect not is_allowed(school(), someone_else, db => db.enrolments.put(("c", "ane"), :removed))
}

test "only the teacher sets, changes or closes a round before its time" {
  user_id = each("maite", "xabier", "ane", "")
  is_teacher = user_id == "maite"
  expect is_allowed(school(), user_id, db => db.rounds.put("r", round_at(:open))) == is_teacher
  expect is_allowed(school_at(:open), user_id, db => db.rounds.remove("r")) == is_teacher

  (early, due) = (noon + 1ms, noon)
  expect is_teacher == is_allowed(
    school_at(:open, closes_at: early),
    user_id,
    db => db.rounds.put("r", round_at(:closed, closes_at: early)),
  )
  expect is_allowed(
    school_at(:open, closes_at: due),
    user_id,
    db => db.rounds.put("r", round_at(:closed, closes_at: due)),
  )
}

test "a closed round is never opened, changed or deleted" {
  stage: Stage = each(:closed, :scored)
  expect not is_allowed(school_at(stage), "maite", db => db.rounds.put("r", round_at(:open)))
  expect not is_allowed(
    school_at(stage),
    "maite",
    db => db.rounds.put("r", round_at(stage, ending: "ena")),
  )
  expect not is_allowed(school_at(stage), "maite", db => db.rounds.remove("r"))
  expect not is_allowed(school_at(:scored), "maite", db => db.rounds.put("r", round_at(:closed)))
}

test "a round whose time has passed is closed, even before the job has marked it" {
  (due, early) = (noon, noon + 1ms)
  reopened = each(round_at(:open), round_at(:open, closes_at: noon + 1h))
  expect is_allowed(school_at(:open, closes_at: early), "maite", db => db.rounds.put("r", reopened))
  overdue = school_at(:open, closes_at: due)
  expect not is_allowed(overdue, "maite", db => db.rounds.put("r", reopened))

  changed = round_at(each(:open, :closed), closes_at: due, ending: "ena")
  expect not is_allowed(overdue, "maite", db => db.rounds.put("r", changed))
  expect not is_allowed(overdue, "maite", db => db.rounds.remove("r"))
}

test "only its student writes a list, and only while the round is open" {
  user_id = each("ane", "jon", "maite")
  is_own = user_id == "ane"
  expect is_allowed(school_at(:open), user_id, db => write_list(edit db, "ane", ["gari"])) == is_own
  expect is_allowed(with_list(:open), user_id, db => db.lists.remove(("r", "ane"))) == is_own
  expect not is_allowed(school_at(:open), "unai", db => write_list(edit db, "unai", ["gari"]))

  for too_late in [school_at(:closed), school_at(:scored), school_at(:open, closes_at: noon)] {
    expect not is_allowed(too_late, "ane", db => write_list(edit db, "ane", ["gari"]))
  }
}

test "a removed student's list can be discarded only while the round is open" {
  stage = each(Stage.open, Stage.closed)
  can_discard = is_allowed(with_list(stage), "maite", db => {
    db.enrolments.put(("c", "ane"), :removed)
    db.lists.remove(("r", "ane"))
  })

  expect can_discard == (stage is :open)
}

test "a student can't be removed while their list stays in an open round" {
  var db = with_list(:open)
  expect is_allowed(db, "maite", after => after.enrolments.put(("c", "jon"), :removed))
  expect not is_allowed(db, "maite", after => after.enrolments.put(("c", "ane"), :removed))
  expect not is_allowed(db, "maite", after => after.enrolments.remove(("c", "ane")))
  expect not is_allowed(db, "maite", after => {
    after.enrolments.put(("c", "ane"), :removed)
    after.rounds.put("r", round_at(:closed))
  })

  // Her list stays if its round has closed, or is another class's.
  db.rounds.put("r", each(round_at(:closed), round_at(:open, closes_at: noon), Round {
    ..round_at(:open),
    class_id: "other",
  }))

  expect is_allowed(db, "maite", after => after.enrolments.put(("c", "ane"), :removed))
}

test "no list has more words than its round allows" {
  expect is_allowed(school_at(:open), "ane", db => write_list(edit db, "ane", ["gari", "sari"]))
  expect not is_allowed(school_at(:open), "ane", db => write_list(edit db, "ane", [
    "gari", "sari", "hari",
  ]))
}

test "only a round's closing time changes under someone who has started" {
  other_ending = round_at(:open, ending: "ena")
  var other_theme = round_at(:open), other_limit = round_at(:open)
  other_theme.setup.theme = "trades"
  other_limit.setup.word_limit = 1
  changed = each(other_ending, other_theme, other_limit)
  expect is_allowed(school_at(:open), "maite", db => db.rounds.put("r", changed))
  expect not is_allowed(with_list(:open), "maite", db => db.rounds.put("r", changed))
  expect not is_allowed(with_list(:open), "maite", db => db.rounds.remove("r"))

  other_time = round_at(:open, closes_at: noon + 1h)
  expect is_allowed(with_list(:open), "maite", db => db.rounds.put("r", other_time))
}

test "only the teacher rules, after closing, and once on each word" {
  expect is_allowed(with_list(:closed), "maite", db => db.rulings.put(("r", "gari"), :accepted))
  expect not is_allowed(with_list(:open), "maite", db => db.rulings.put(("r", "gari"), :accepted))
  someone_else = each("ane", "xabier", "admin")
  expect not is_allowed(
    with_list(:closed),
    someone_else,
    db => db.rulings.put(("r", "gari"), :accepted),
  )

  var ruled = with_list(:closed)
  ruled.rulings.put(("r", "gari"), :accepted)
  expect not is_allowed(ruled, "maite", db => db.rulings.put(("r", "gari"), :off_theme))
  expect not is_allowed(ruled, "maite", db => db.rulings.remove(("r", "gari")))
}

test "a ruling is on a word that someone handed in for that round" {
  var db = with_list(:closed)
  write_list(edit db, "jon", ["hari"])
  db.rounds.put("other", round_at(:closed))
  word = Word(each("gari", "sari", "hari", "lari"))
  is_on_a_list = word != "lari"
  expect is_allowed(db, "maite", after => after.rulings.put(("r", word), :accepted)) == is_on_a_list
  expect not is_allowed(db, "maite", after => after.rulings.put(("other", word), :accepted))
}

fn join(edit db: State, word: Word, main: Word) { db.joins.put(("r", word), main) }

// The same round, in which "gari" has been accepted, and Jon has written "hari".
fn half_ruled(stage: Stage = :closed) -> State {
  var db = with_list(stage)
  write_list(edit db, "jon", ["hari"])
  db.rulings.put(("r", "gari"), :accepted)
  db
}

test "only the teacher joins a word, after closing, and only one that was handed in" {
  user_id = each("maite", "ane", "xabier", "admin")
  expect is_allowed(half_ruled(), user_id, db => join(edit db, "sari", "gari"))
    == (user_id == "maite")
  expect not is_allowed(half_ruled(stage: :open), "maite", db => join(edit db, "sari", "gari"))
  expect not is_allowed(half_ruled(), "maite", db => join(edit db, "lari", "gari"))
}

test "a join is a word's only ruling, and is final" {
  var joined = half_ruled()
  join(edit joined, "sari", "gari")
  joined.rulings.put(("r", "hari"), :off_theme)
  expect not is_allowed(joined, "maite", db => join(edit db, "sari", "hari"))
  expect not is_allowed(joined, "maite", db => db.joins.remove(("r", "sari")))
  expect not is_allowed(joined, "maite", db => db.rulings.put(("r", "sari"), :accepted))
  expect not is_allowed(joined, "maite", db => join(edit db, "gari", "hari"))
  expect not is_allowed(half_ruled(), "maite", db => {
    join(edit db, "sari", "gari")
    db.rulings.put(("r", "sari"), :accepted)
  })
}

test "a joined spelling leads straight to one that's accepted or refused in its round" {
  var db = half_ruled()
  db.rulings.put(("other", "hari"), :accepted)
  expect not is_allowed(db, "maite", after => join(edit after, "sari", each("sari", "hari")))
  expect not is_allowed(db, "maite", after => {
    join(edit after, "sari", "hari")
    join(edit after, "hari", each("sari", "gari"))
  })

  expect is_allowed(db, "maite", after => {
    join(edit after, "sari", "hari")
    after.rulings.put(("r", "hari"), :no_rhyme)
  })
}

test "a word that nobody handed in is ruled on only as a main spelling in that round" {
  var db = half_ruled()
  db.joins.put(("other", "sari"), "lari")
  main = Word(each("lari", "gari"))
  expect (main == "lari") == is_allowed(db, "maite", after => {
    join(edit after, "sari", main)
    after.rulings.put(("r", "lari"), :accepted)
  })
}

test "a join counts as a ruling when a round is scored" {
  var db = half_ruled()
  join(edit db, "sari", "gari")
  expect not is_allowed(db, "maite", after => after.rounds.put("r", round_at(:scored)))
  join(edit db, "hari", "gari")
  expect is_allowed(db, "maite", after => after.rounds.put("r", round_at(:scored)))
}

test "a round isn't scored until every word has a ruling" {
  var ruled = with_list(:closed)
  ruled.rulings.put(("r", "gari"), :accepted)
  expect not is_allowed(ruled, "maite", db => db.rounds.put("r", round_at(:scored)))
  ruled.rulings.put(("r", "sari"), :off_theme)
  expect is_allowed(ruled, "maite", db => db.rounds.put("r", round_at(:scored)))
}

test "a round records when it was scored, and that never changes" {
  misdated = Round { ..round_at(:scored), scored_at: each(none, some(noon - 1h)) }
  stage = each(Stage.open, Stage.closed)
  expect is_allowed(school_at(stage), "maite", db => db.rounds.put("r", round_at(:scored)))
  expect not is_allowed(school_at(stage), "maite", db => db.rounds.put("r", misdated))

  var earlier = school()
  earlier.rounds.insert("r", misdated)
  expect not is_allowed(earlier, "maite", db => db.rounds.put("r", round_at(:scored)))
}

// Who may see and do what. Queries and mutations get their rows from these functions, and don't
// test the user themselves.
import calls
import server/backend { Tx, User }
import server/private_rows
import ../share/words { Word }
import ./facts
import ./roles { Role }
import ./scoring { HandedIn }
import ./state { Class, Round, State }

// Who is calling. Only this module can make one, so nobody can ask as someone else.
pub check Caller { pub readonly id: Text, rank: Int }

pub fn reader(user: User) -> Caller { Caller { id: user.id, rank: user.role } }

// A mutation goes by its transaction, since that's who the rules are about.
pub fn writer(tx: Tx) -> Caller { Caller { id: tx.user_id, rank: tx.role } }

// ## Classes

// Someone who is no longer a teacher loses their classes too.
pub fn Caller.teaches(self, class: Class) -> Bool {
  class.teacher_id == @id and @rank >= Role.teacher.rank()
}

fn Caller.is_in(self, db: State, class_id: Str) -> Bool {
  class = db.classes.get(class_id) else return false
  @teaches(class) or db.enrolments.get((class_id, @id)) == :enrolled
}

// The ids of the classes that the caller teaches or studies in, newest first.
pub fn class_ids(db: State, caller: Caller) -> List<Text> {
  claim every id in result { caller.is_in(db, id) }

  taught = db.classes.all_with_key(it => it.teacher, caller.id).keys()
  studied = db.enrolments.all_with_key(it => it.student, caller.id).keys().map(key => key.0)
  (taught + studied).filter(id => caller.is_in(db, id)).sorted().reversed()
}

// An outsider can't tell this from a class that doesn't exist.
pub fn class(db: State, caller: Caller, id: Str) -> Class {
  if db.classes.get(id) is some(found) and caller.is_in(db, id) { return found }
  fail calls.not_found("You aren't in that class.")
}

pub fn taught_class(db: State, caller: Caller, id: Str) -> Class {
  found = class(db, caller, id)
  if not caller.teaches(found) {
    fail calls.forbidden("Only the class's teacher can do that.")
  }

  found
}

// The class, if the caller teaches it and this student has ever joined it.
pub fn class_with_student(db: State, caller: Caller, id: Str, student_id: Str) -> Class {
  found = taught_class(db, caller, id)
  if not db.enrolments.has((id, student_id)) {
    fail calls.not_found("That student hasn't joined this class.")
  }

  found
}

// The class that a code opens, and its id, if the caller may join it.
pub fn class_to_join(db: State, caller: Caller, code: Str) -> (Text, Class) {
  (id, found) = db.classes.find(it => it.code, code)
    else fail calls.invalid("No class has that code. Check it with your teacher.", field: "code")

  if found.teacher_id == caller.id {
    fail calls.forbidden("That's your own class. Give the code to your students.")
  }

  if db.enrolments.get((id, caller.id)) == :removed {
    fail calls.forbidden("You were removed from that class. Ask the teacher to let you back in.")
  }

  (id, found)
}

// ## Rounds

pub fn round(db: State, caller: Caller, id: Str) -> Round {
  if db.rounds.get(id) is some(found) and caller.is_in(db, found.class_id) { return found }
  fail calls.not_found("That round isn't in any of your classes. It may have been deleted.")
}

pub fn taught_round(db: State, caller: Caller, id: Str) -> Round {
  found = round(db, caller, id)
  _ = taught_class(db, caller, found.class_id)
  found
}

// ## Lists

pub fn round_to_write_in(db: State, caller: Caller, id: Str, now: Moment) -> Round {
  found = round(db, caller, id)
  if db.enrolments.get((found.class_id, caller.id)) != :enrolled {
    fail calls.forbidden("The teacher rules on the words, and so can't write a list.")
  }

  if not found.is_open_at(now) {
    fail calls.invalid("This round has closed, so your list can't be changed.")
  }

  found
}

pub fn own_words(db: State, caller: Caller, round_id: Str) -> List<Word> {
  claim if db.lists.row((round_id, caller.id))?.owner != caller.id { result.is_empty() }
  claim if db.lists.row((round_id, caller.id))?.owner == caller.id {
    result == facts.words_of(db, round_id, caller.id)
  }

  claim before private_rows.read_as(owner) { owner == caller.id }

  stored = db.lists.get((round_id, caller.id)) else return []
  stored.read(private_rows.read_as(caller.id))?.words else []
}

// Everyone's lists, which nobody can get while the round is open.
pub fn handed_in(db: State, round_id: Str) -> List<HandedIn> {
  claim facts.has_closed(db, round_id) or result.is_empty()

  // Then it has each list that was saved for the round, once, and no other.
  spec keys = facts.list_keys(db, round_id)
  claim if facts.has_closed(db, round_id) {
    result.size == keys.size and every i in 0..keys.size {
      result[i].student_id == keys[i].1
        and result[i].list.words == facts.words_of(db, round_id, keys[i].1)
    }
  }

  claim if facts.has_closed(db, round_id) {
    every word: Word {
      result.any(one => one.list.words.has(word)) == facts.is_listed(db, round_id, word)
    }
  }

  found = db.rounds.get(round_id) else return []
  if found.stage is :open { return [] }
  proof facts.each_list_has_one_key(db, round_id)
  db.list_keys(round_id).map(key => {
    stored = db.lists.get(key) else panic("the walk has just found it")
    list = stored.read(private_rows.read_as(stored.owner)) else panic("that's its owner")
    HandedIn { student_id: key.1, list }
  })
}

// ## Rulings

pub fn round_to_rule_on(db: State, caller: Caller, id: Str) -> Round {
  found = taught_round(db, caller, id)
  if found.stage is :open {
    fail calls.forbidden("The lists are secret until the round closes.")
  }

  found
}

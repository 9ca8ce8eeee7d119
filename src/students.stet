// Joining a class, and who is in one.
import calls
import extra/text_order
import server/backend { Tx, User }
import ./access
import ./account
import ./class_codes
import ./facts
import ./state { State }

pub data Student { key id: Text, name: Text, is_removed: Bool }

// Returns the class's id. Joining a second time changes nothing.
export mutation join(edit db: State, edit tx: Tx, code: Text) -> Text {
  claim if succeeds and class_codes.tidy(code) returns typed {
    db.classes.row(result)?.code == typed
  }

  claim if succeeds {
    facts.studies_in(db, tx.user_id, result)
      and db.enrolments.differs_only_at((old db).enrolments, (result, tx.user_id))
  }

  // Anyone can make an account, and tidying a huge text would hold up everyone else's saves.
  if code.size > 200 {
    fail calls.invalid("That's too long to be a code.", field: "code")
  }

  (class_id, _) = access.class_to_join(db, access.writer(tx), class_codes.tidy(code))
  db.enrolments.put((class_id, tx.user_id), :enrolled)
  class_id
}

// Only the teacher is shown those who were removed.
export query list(user: User, db: State, class_id: Text) -> List<Student> {
  claim succeeds == facts.is_in_class(db, user, class_id)

  caller = access.reader(user)
  is_teacher = caller.teaches(access.class(db, caller, class_id))
  var students = db.enrolments.all().under(class_id).map(row => {
    (_, id) = row.key()
    Student { id, name: account.name_of(db, id), is_removed: row.value() is :removed }
  })

  students.retain(student => is_teacher or not student.is_removed)
  text_order.sort_by(edit students, student => student.name)
  students
}

export mutation remove(edit db: State, edit tx: Tx, class_id: Text, student_id: Text) {
  _ = access.class_with_student(db, access.writer(tx), class_id, student_id)
  db.enrolments.put((class_id, student_id), :removed)
  discard_open_lists(edit db, class_id, student_id, tx.now)
}

// Otherwise someone who got in with a leaked code would still sway everyone's scores.
fn discard_open_lists(edit db: State, class_id: Str, student_id: Str, now: Moment) {
  claim every round_id: Text {
    if db.rounds.row(round_id) is some(round)
        and round.class_id == class_id
        and round.is_open_at(now) {
      db.lists.row((round_id, student_id)) is none
    }
  }

  round_ids = db.round_ids(class_id)
  for done, round_id in round_ids {
    invariant every id in round_ids[..done] {
      if db.rounds.row(id) is some(round) and round.class_id == class_id and round.is_open_at(now) {
        db.lists.row((id, student_id)) is none
      }
    }

    invariant every key: (Text, Text) {
      identical(db.lists.row(key), (old db).lists.row(key))
        or (db.lists.row(key) is none
          and key.1 == student_id
          and db.rounds.row(key.0) is some(its_round)
          and its_round.class_id == class_id
          and its_round.is_open_at(now))
    }

    round = db.rounds.get(round_id) else continue
    if round.class_id == class_id and round.is_open_at(now) {
      db.lists.remove((round_id, student_id))
    }
  }
}

export mutation let_back_in(edit db: State, edit tx: Tx, class_id: Text, student_id: Text) {
  _ = access.class_with_student(db, access.writer(tx), class_id, student_id)
  db.enrolments.put((class_id, student_id), :enrolled)
}

// An admin hands a class to another teacher, so that it doesn't end when its teacher leaves.
import calls { Seen }
import server/backend { Staff, Tx }
import ./account
import ./roles { Role }
import ./state { Class, State }

// This is all that an admin sees of a class that they don't teach.
pub data TaughtClass { key id: Text, name: Text, teacher: Text }

fn describe(db: State, id: Str, class: Class) -> TaughtClass {
  TaughtClass { id, name: class.name, teacher: account.name_of(db, class.teacher_id) }
}

export query list(staff: Staff, db: State) -> List<TaughtClass> {
  roles.check_at_least(staff.role, :admin)
  db.classes.all().map(row => describe(db, row.key(), row.value()))
}

export mutation hand_over(
  _: Staff,
  edit db: State,
  edit tx: Tx,
  seen: Seen<TaughtClass>,
  teacher_id: Text,
) {
  roles.check_at_least(tx.role, :admin)
  id = seen.value.id
  class = db.classes.get(id) else fail calls.not_found("There's no such class.")
  seen.check_unchanged(describe(db, id, class))

  chosen = tx.members.get(teacher_id)
  if chosen?.invited == true {
    fail calls.invalid("They haven't accepted their invitation yet.")
  }

  can_teach = chosen is some(member) and member.role >= Role.teacher.rank() and not member.disabled
  if not can_teach { fail calls.invalid("Choose someone who is a teacher.") }
  if db.enrolments.has((id, teacher_id)) {
    fail calls.invalid(
      "They have studied in this class, and might have to rule on their own words."
    )
  }

  db.classes.put(id, Class { ..class, teacher_id })
}

// The rules that every change has to follow. Each compares the State before a change with the State
// after it. They don't call access.stet, so that a slip there can't weaken them too.
import server/saved_state { Tx }
import ./roles { Role }
import ./state { State }

pub fn names_are_own(before: State, after: State, tx: Tx) -> Bool {
  tx.role >= Role.teacher.rank()
    or after.names.all_changes(before.names, (user_id, _, _) => user_id == tx.user_id)
}

pub fn teacher_keeps_class(before: State, after: State, tx: Tx) -> Bool {
  after.classes.all_changes(before.classes, (_, old_class, new_class) => {
    class = new_class else return false
    tx.role >= Role.teacher.rank()
      and class.teacher_id == tx.user_id
      and (old_class is none or old_class?.teacher_id == tx.user_id)
  })
}

pub fn students_enrol_themselves(before: State, after: State, tx: Tx) -> Bool {
  after.enrolments.all_changes(before.enrolments, (key, old_enrolment, _) => {
    (class_id, student_id) = key
    if old_enrolment is not none { return is_by_teacher(before, class_id, tx) }
    class = before.classes.get(class_id) else return false
    student_id == tx.user_id and student_id != class.teacher_id
  })
}

fn is_by_teacher(db: State, class_id: Str, tx: Tx) -> Bool {
  tx.role >= Role.teacher.rank() and db.classes.get(class_id)?.teacher_id == tx.user_id
}

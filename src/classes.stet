// Starting, renaming and showing a class. students.stet has who is in one.
import calls { Edit }
import server/backend { After, Staff, Tx, User }
import ./access
import ./account
import ./class_codes
import ./facts
import ./state { Class, State }

pub type ClassName = state.ClassName

pub data ClassInfo {
  key id: Text,
  name: ClassName,
  teacher: Text,
  student_count: Int,
  is_taught_by_me: Bool,
  code: Text?,  // Only the teacher is shown it.
}

fn describe(db: State, caller: access.Caller, id: Str) -> ClassInfo {
  class = access.class(db, caller, id)
  is_taught_by_me = caller.teaches(class)
  ClassInfo {
    id,
    name: class.name,
    teacher: account.name_of(db, class.teacher_id),
    student_count: db.student_ids(id).size,
    is_taught_by_me,
    code: if is_taught_by_me { class.code } else { none },
  }
}

// Only those in a class are shown it, and only its teacher is shown its code.
spec fn is_fit_for(db: State, user: User, class: ClassInfo) -> Bool {
  facts.is_in_class(db, user, class.id)
    and (class.code is not none) == facts.teaches(db, user.id, user.role, class.id)
}

export query mine(user: User, db: State) -> List<ClassInfo> {
  claim succeeds and every class in result { is_fit_for(db, user, class) }

  caller = access.reader(user)
  access.class_ids(db, caller).map(id => describe(db, caller, id))
}

export query get(user: User, db: State, id: Text) -> ClassInfo {
  claim succeeds == facts.is_in_class(db, user, id)
  claim if succeeds { result.id == id and is_fit_for(db, user, result) }

  describe(db, access.reader(user), id)
}

// A transaction can't draw a random code, so this returns `After`, and NewClass's `save` is the
// transaction. Its result is the class's id.
export mutation create(_: Staff, name: ClassName) -> After<NewClass, Text> {
  After(NewClass { name, code: class_codes.random() })
}

data NewClass { name: ClassName, code: Text }

NewClass is backend.Change {
  fn save(self, _: Staff, edit db: State, edit tx: Tx) -> Text {
    id = tx.new_id()
    db.classes.insert(id, Class { name: @name, teacher_id: tx.user_id, code: @code })
    id
  }
}

export mutation rename(edit db: State, edit tx: Tx, id: Text, name: Edit<ClassName>) -> ClassName {
  var class = access.taught_class(db, access.writer(tx), id)
  class.name = name.over(class.name)
  db.classes.put(id, class)
  class.name
}

// For a code that has got out. Those who have joined stay.
export mutation replace_code(_: User, id: Text) -> After<NewCode, ()> {
  After(NewCode { class_id: id, code: class_codes.random() })
}

data NewCode { class_id: Text, code: Text }

NewCode is backend.Change {
  fn save(self, _: User, edit db: State, edit tx: Tx) {
    class = access.taught_class(db, access.writer(tx), @class_id)
    db.classes.put(@class_id, Class { ..class, code: @code })
  }
}

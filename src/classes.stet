// Starting a class, and listing the classes that someone is in.
import server/backend { Staff, Tx, User }
import ./access
import ./account
import ./state { Class, State }

pub type ClassName = state.ClassName

pub data ClassCard { key id: Text, name: Text, teacher: Text }

export query mine(user: User, db: State) -> List<ClassCard> {
  access.class_ids(db, user).filter_map(id => {
    class = try db.classes.get(id)
    ClassCard { id, name: class.name, teacher: account.name_of(db, class.teacher_id) }
  })
}

export mutation create(_: Staff, edit db: State, edit tx: Tx, name: ClassName) -> Text {
  id = tx.new_id()
  db.classes.insert(id, Class { name, teacher_id: tx.user_id })
  id
}

// Who may see and do what. Queries and mutations get their rows from these functions, and don't
// test the user themselves.
import server/backend { User }
import ./state { State }

// The ids of the classes that the user is in, oldest first.
pub fn class_ids(db: State, user: User) -> List<Text> {
  db.classes.all_with_key(it => it.teacher, user.id).keys()
}

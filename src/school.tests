// The class that most scenes take place in.
import server/scenarios { TestClient }
import ./account { joined }
import ./classes
import ./people { invited }
import ./students

pub data School { teacher: TestClient, class_id: Text }

// Maite starts a class.
pub fn new_school() -> School {
  (teacher, _) = invited("Maite", :teacher)
  class_id = teacher.send(Server.classes.create("Tuesday group"))
  School { teacher, class_id }
}

pub fn School.address(self) -> Text { "/classes/{@class_id}" }

pub fn School.code(self) -> Text {
  @teacher.send(Server.classes.get(@class_id)).code else panic("a teacher sees the code")
}

// Someone makes an account, and joins the class.
pub fn School.student(self, name: Str) -> TestClient {
  student = joined(name)
  _ = student.send(Server.students.join(@code()))
  student
}

pub fn School.id_of(self, name: Str) -> Text {
  everyone = @teacher.send(Server.students.list(@class_id))
  everyone.first_where(student => student.name == name)?.id else panic("they haven't joined")
}

pub fn School.remove(self, name: Str) {
  @teacher.send(Server.students.remove(@class_id, @id_of(name)))
}

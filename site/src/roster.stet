// The students of a class, and for its teacher, the code that lets more of them in.
import avatar { Avatar }
import widgets/dialog
import ../../share/names
import ../../src/classes { ClassInfo }
import ../../src/people
import ../../src/students { Student }

pub view Roster(group: ClassInfo, everyone: List<Student>) {
  if group.code is some(code) { <JoinCode class_id={group.id} code={code}/> }
  if everyone.is_empty() {
    <p class="empty">"Students will appear here as they join."</p>
  }
  <ul class="list roster" tabindex="-1">
    for student in everyone { <StudentRow group={group} student={student}/> }
  </ul>
}

pub view JoinCode(class_id: Text, code: Text) {
  <div class="card join-code">
    <div>
      <p class="eyebrow">"Class code"</p>
      <p class="muted">"Students make an account on this site, and then enter this code."</p>
    </div>
    <code>{code}</code>
    <button
      class="ghost"
      on.click={
        detail = "The old one will stop working. Students who have joined will stay."
        if await dialog.confirm("Replace the code?", detail: detail, accept: "Replace") {
          await Server.classes.replace_code(class_id)
        }
      }
    >
      "New code"
    </button>
  </div>
}

view StudentRow(group: ClassInfo, student: Student) {
  action remove() {
    skip if running

    // Anyone can take a classmate's name. The row has no address, as the class may be watching.
    accounts = await Server.people.list()
    email = accounts.first_where(it => it.id == student.id)?.email else panic("they have joined")
    outcome = "Their lists in open rounds will be discarded. Closed rounds still count."
    is_sure = await dialog.confirm(
      "Remove {names.shown(student.name)} from the class?",
      detail: "This is {email}. {outcome}",
      accept: "Remove",
      is_destructive: true,
    )

    if is_sure { await Server.students.remove(group.id, student.id) }
  }

  <li>
    <Avatar name={student.name}/>
    <div class="name">{names.shown(student.name)}</div>
    if student.is_removed {
      <span class="badge">"Removed"</span>
      <button
        class="ghost small"
        aria-label="Let {student.name} back in"
        on.click={await Server.students.let_back_in(group.id, student.id)}
      >
        "Let back in"
      </button>
    } else if group.is_taught_by_me {
      <a
        class="button ghost small"
        href="/classes/{group.id}/books/{student.id}"
        aria-label="{student.name}'s rhyme book"
      >
        "Rhyme book"
      </a>
      <button class="ghost small" aria-label="Remove {student.name}" on.click={remove()}>
        "Remove"
      </button>
    }
  </li>
}

// A class, for its teacher and its students.
import editing { Draft }
import icons { Icon }
import widgets/dialog
import ../../src/classes { ClassInfo }
import ../../src/students
import ./layout { Field, Shell }
import ./roster { Roster }

view ClassScreen(id: Text) at "/classes/{id}" in Shell {
  live group = await Server.classes.get(id)
  live everyone = await Server.students.list(id)
  var is_renaming = false

  <title>{@group.name}</title>
  <header>
    <hgroup>
      <h1>{@group.name}</h1>
      <p>"Taught by {@group.teacher} · {@group.student_count.with_noun("student", "students")}"</p>
    </hgroup>
    if @group.is_taught_by_me {
      <button class="ghost" on.click={@is_renaming = true}>
        <Icon name={icons.pencil}/>
        "Rename"
      </button>
    }
  </header>
  <Roster group={@group} everyone={@everyone}/>
  if @is_renaming {
    <RenameDialog group={@group} on.close={@is_renaming = false}/>
  }
}

view RenameDialog(group: ClassInfo, on.close) {
  var draft = Draft.of(group.name)

  <dialog.Dialog aria-label="Rename the class" on.close={on.close()}>
    <form
      edits={edit @draft}
      key={group.id}
      on.submit={
        await Server.classes.rename(group.id, form)
        await on.close()
      }
    >
      <h2>"Rename the class"</h2>
      <Field label="Class name" value={edit @draft} required autofocus/>
      <footer>
        <button type="button" on.click={on.close()}>"Cancel"</button>
        <button class="primary">"Save"</button>
      </footer>
    </form>
  </dialog.Dialog>
}

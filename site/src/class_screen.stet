// A class, for its teacher and its students.
import editing { Draft }
import icons { Icon }
import widgets/dialog
import widgets/tabs
import ../../share/names
import ../../src/classes { ClassInfo }
import ../../src/rounds { RoundInfo }
import ../../src/students
import ./layout { Field, LiveShell }
import ./roster { JoinCode, Roster }
import ./round_forms { NewRoundDialog }
import ./round_tiles { RoundTiles }
import ./standings { ClassStandings }

table Part  | label: Str {
  rounds    | "Rounds"
  standings | "Standings"
  students  | "Students"
}

view ClassScreen(id: Text, edit part: Part = :rounds) at "/classes/{id}" in LiveShell {
  live group = await Server.classes.get(id)
  live everyone = await Server.students.list(id)
  live listed = await Server.rounds.in_class(id)
  var is_renaming = false
  var is_setting = false

  <title>{names.shown(@group.name)}</title>
  <header>
    <hgroup>
      <h1>{names.shown(@group.name)}</h1>
      <p>
        "Taught by {names.shown(@group.teacher)}"
        " · {@group.student_count.with_noun("student", "students")}"
      </p>
    </hgroup>
    if @group.is_taught_by_me {
      <button class="ghost" on.click={@is_renaming = true}>
        <Icon name={icons.pencil}/>
        "Rename"
      </button>
      <button class="primary" on.click={@is_setting = true}>
        <Icon name={icons.plus}/>"New round"
      </button>
    }
  </header>
  <tabs.Tabs
    id="class"
    aria-label="This class"
    items={Part.all}
    selected={@part}
    on.select={@part = value}
  >
    view label(item) { {item.label} }
  </tabs.Tabs>
  <tabs.Panel id="class" class="stack">
    match @part {
      :rounds => <Rounds group={@group} listed={@listed}/>
      :standings => <ClassStandings class_id={id}/>
      :students => <Roster group={@group} everyone={@everyone}/>
    }
  </tabs.Panel>
  if @is_setting {
    <NewRoundDialog class_id={id} on.close={@is_setting = false}/>
  }
  if @is_renaming {
    <RenameDialog group={@group} on.close={@is_renaming = false}/>
  }
}

view Rounds(group: ClassInfo, listed: List<RoundInfo>) {
  if listed.is_empty() and group.code is some(code) {
    <JoinCode class_id={group.id} code={code}/>
    <p class="empty">"Once your students have joined, set the first round."</p>
  } else if listed.is_empty() {
    <p class="empty">"Your teacher hasn't set a round yet."</p>
  }
  <RoundTiles listed={listed}/>
}

view RenameDialog(group: ClassInfo, on.close) {
  var draft = Draft.of(group.name)

  <dialog.Dialog aria-label="Rename the class" on.close={on.close()}>
    <form
      edits={edit @draft}
      key={group.id}
      on.submit={
        await Server.classes.rename(group.id, form)
        await on.close()
      }
    >
      <h2>"Rename the class"</h2>
      <Field label="Class name" value={edit @draft} required autofocus/>
      <footer>
        <button type="button" on.click={on.close()}>"Cancel"</button>
        <button class="primary">"Save"</button>
      </footer>
    </form>
  </dialog.Dialog>
}

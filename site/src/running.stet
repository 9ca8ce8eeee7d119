// An open round, as its teacher sees it.
import avatar { Avatar }
import icons { Icon }
import router
import widgets/dialog
import ../../share/names
import ../../src/lists { Turnout }
import ../../src/rounds { RoundInfo }
import ./round_forms { ChangeRoundDialog }

pub view Running(round: RoundInfo) {
  live turnout = Server.lists.turnout(round.id)
  var is_changing = false

  action close() {
    skip if running

    detail = "Nobody will be able to change their list, and the round can't be opened again."
    if await dialog.confirm("Close the round?", detail: detail, accept: "Close it") {
      await Server.rounds.close(round.id)
    }
  }

  <div class="row">
    <button class="primary" on.click={close()}><Icon name={icons.lock}/>"Close the round"</button>
    <button class="ghost" on.click={@is_changing = true}>
      <Icon name={icons.pencil}/>"Change"
    </button>
    if round.list_count == 0 { <DeleteButton round={round}/> }
  </div>
  if @turnout is some(students) { <WhoHasStarted students={students}/> }
  if @is_changing {
    <ChangeRoundDialog round={round} on.close={@is_changing = false}/>
  }
}

view WhoHasStarted(students: List<Turnout>) {
  live started = students.count(student => student.has_started)

  <div class="card stack">
    <hgroup>
      <h2>"{@started} of {students.size} {if @started == 1 { "has" } else { "have" }} started"</h2>
      <p>"Their words stay secret, even from you, until the round closes."</p>
    </hgroup>
    <ul class="turnout">
      for student in students {
        <li>
          <Avatar name={student.name}/>
          <div>
            <strong>{names.shown(student.name)}</strong>
            <span class="status" class.success={student.has_started}>
              if student.has_started { "Has started" } else { "Not yet" }
            </span>
          </div>
        </li>
      }
    </ul>
  </div>
}

view DeleteButton(round: RoundInfo) {
  <button
    class="ghost"
    on.click={
      if await dialog.confirm("Delete this round?", accept: "Delete it", is_destructive: true) {
        await Server.rounds.delete(round.id)
        router.replace("/classes/{round.class_id}")
      }
    }
  >
    <Icon name={icons.trash}/>
    "Delete"
  </button>
}

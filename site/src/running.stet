// An open round, as its teacher sees it.
import icons { Icon }
import router
import widgets/dialog
import ../../src/rounds { RoundInfo }
import ./round_forms { ChangeRoundDialog }

pub view Running(round: RoundInfo) {
  var is_changing = false

  action close() {
    skip if running

    detail = "Nobody will be able to change their list, and the round can't be opened again."
    if await dialog.confirm("Close the round?", detail: detail, accept: "Close it") {
      await Server.rounds.close(round.id)
    }
  }

  <div class="row">
    <button class="primary" on.click={close()}><Icon name={icons.lock}/>"Close the round"</button>
    <button class="ghost" on.click={@is_changing = true}>
      <Icon name={icons.pencil}/>"Change"
    </button>
    <DeleteButton round={round}/>
  </div>
  if @is_changing {
    <ChangeRoundDialog round={round} on.close={@is_changing = false}/>
  }
}

view DeleteButton(round: RoundInfo) {
  <button
    class="ghost"
    on.click={
      if await dialog.confirm("Delete this round?", accept: "Delete it", is_destructive: true) {
        await Server.rounds.delete(round.id)
        router.replace("/classes/{round.class_id}")
      }
    }
  >
    <Icon name={icons.trash}/>
    "Delete"
  </button>
}

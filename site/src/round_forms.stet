// The dialogs in which a teacher sets a round, and changes one.
import editing { Draft }
import router
import widgets/dialog
import ../../src/rounds { RoundForm, RoundInfo }
import ./layout { Field }

pub view NewRoundDialog(class_id: Text, on.close) {
  var draft = Draft<RoundForm>.blank()

  <dialog.Dialog aria-label="New round" on.close={on.close()}>
    <form
      edits={edit @draft}
      key={class_id}
      on.submit={
        id = await Server.rounds.start(class_id, form)
        router.push("/rounds/{id}")
      }
    >
      <h2>"New round"</h2>
      <RoundFields setup={edit @draft}/>
      <footer>
        <button type="button" on.click={on.close()}>"Cancel"</button>
        <button class="primary">"Open the round"</button>
      </footer>
    </form>
  </dialog.Dialog>
}

pub view ChangeRoundDialog(round: RoundInfo, on.close) {
  var draft = Draft.of(round.setup)

  <dialog.Dialog aria-label="Change the round" on.close={on.close()}>
    <form
      edits={edit @draft}
      key={round.id}
      on.submit={
        await Server.rounds.change(round.id, form)
        await on.close()
      }
    >
      <h2>"Change the round"</h2>
      <RoundFields setup={edit @draft}/>
      <footer>
        <button type="button" on.click={on.close()}>"Cancel"</button>
        <button class="primary">"Save"</button>
      </footer>
    </form>
  </dialog.Dialog>
}

view RoundFields(edit setup: Draft<RoundForm>) {
  var times_cleared = 0

  // A partly typed time has no value, so setting none doesn't empty its field. A new key replaces
  // it.
  fn clear_closing_time() {
    @setup.closes_at.set(none)
    @times_cleared += 1
  }

  // The field shows whole minutes, so this rounds up to the next one.
  fn close_in(length: Duration) {
    minutes = (Clock.now() + length).ms().ceil_div(60_000)
    @setup.closes_at.set(Moment.checked_from_ms(minutes * 60_000))
  }

  <div class="pair">
    <Field
      label="Ending"
      value={edit @setup.ending}
      placeholder="ari"
      autocapitalize="none"
      spellcheck="false"
      required
      autofocus
    />
    <Field label="Words per student" type="number" value={edit @setup.word_limit} required/>
  </div>
  <Field label="Theme" value={edit @setup.theme} placeholder="The village festival" required/>
  <Field
    label="Closing time (optional)"
    type="datetime-local"
    value={edit @setup.closes_at}
    key={@times_cleared}
  />
  <div class="row shortcuts">
    <button type="button" class="small" on.click={close_in(10m)}>"In 10 min"</button>
    <button type="button" class="small" on.click={close_in(24h)}>"In a day"</button>
    <button type="button" class="small" on.click={close_in(168h)}>"In a week"</button>
    <button type="button" class="small" on.click={clear_closing_time()}>"None"</button>
  </div>
}

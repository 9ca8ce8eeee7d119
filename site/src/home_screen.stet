// The first screen, which has the current rounds and the classes that someone is in.
import icons { Icon }
import router
import widgets/dialog
import ../../share/names
import ../../src/account
import ../../src/classes { ClassInfo }
import ../../src/rounds
import ../../src/students
import ./layout { Field, LiveShell }
import ./round_tiles { RoundTiles }

view HomeScreen() at "/" in LiveShell {
  live me = await Server.account.me()
  live groups = await Server.classes.mine()
  live current = await Server.rounds.current()
  live under_way = @current.filter(round => round.stage is not :scored)
  live scored = @current.filter(round => round.stage is :scored)
  var is_starting = false

  <header>
    <h1 lang="eu">"Kaixo, {names.shown(@me.name)}"</h1>
    if @me.may_teach {
      <button on.click={@is_starting = true}><Icon name={icons.plus}/>"Start a class"</button>
    }
  </header>
  if not @under_way.is_empty() {
    <h2>"Under way"</h2>
    <RoundTiles listed={@under_way}/>
  }
  if not @scored.is_empty() {
    <h2>"Latest results"</h2>
    <RoundTiles listed={@scored}/>
  }
  <h2>"Your classes"</h2>
  if @groups.is_empty() {
    <p class="empty">
      if @me.may_teach {
        "Start a class, and you'll get a code to give your students."
      } else {
        "You aren't in a class yet. Ask your teacher for its code."
      }
    </p>
  }
  <div class="tiles">
    for group in @groups { <ClassTile group={group}/> }
  </div>
  <JoinForm/>
  if @is_starting { <NewClassDialog on.close={@is_starting = false}/> }
}

view ClassTile(group: ClassInfo) {
  <a class="card tile class-card" href="/classes/{group.id}" aria-label={group.name}>
    <h3>{names.shown(group.name)}</h3>
    <p class="muted">
      if group.is_taught_by_me { "You teach it" } else { "Taught by {names.shown(group.teacher)}" }
      " · {group.student_count.with_noun("student", "students")}"
    </p>
  </a>
}

view JoinForm() {
  // A constant key tells Stet that this is always the same form, so a half-typed code comes back
  // after a reload, even if the rounds beside it have changed.
  <form
    class="row short-form"
    key={1}
    on.submit={
      id = await Server.students.join(form)
      router.push("/classes/{id}")
    }
  >
    <div>
      <input
        name="code"
        aria-label="Class code"
        placeholder="Class code, from your teacher"
        autocomplete="off"
        autocapitalize="characters"
        required
      />
    </div>
    <button>"Join the class"</button>
  </form>
}

view NewClassDialog(on.close) {
  <dialog.Dialog aria-label="New class" on.close={on.close()}>
    <form
      on.submit={
        id = await Server.classes.create(form)
        router.push("/classes/{id}")
      }
    >
      <h2>"New class"</h2>
      <Field label="Class name" name="name" placeholder="Tuesday group" required autofocus/>
      <footer>
        <button type="button" on.click={on.close()}>"Cancel"</button>
        <button class="primary">"Start"</button>
      </footer>
    </form>
  </dialog.Dialog>
}

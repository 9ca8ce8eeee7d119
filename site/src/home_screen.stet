// The first screen, which has the classes that someone is in.
import icons { Icon }
import widgets/dialog
import ../../src/account
import ../../src/classes { ClassCard }
import ./layout { Field, Shell }

view HomeScreen() at "/" in Shell {
  live me = await Server.account.me()
  live cards = await Server.classes.mine()
  var is_starting = false

  <header>
    <h1 lang="eu">"Kaixo, {@me.name}"</h1>
    if @me.may_teach {
      <button on.click={@is_starting = true}><Icon name={icons.plus}/>"Start a class"</button>
    }
  </header>
  <h2>"Your classes"</h2>
  if @cards.is_empty() {
    <p class="empty">"You aren't in a class yet."</p>
  }
  <div class="tiles">
    for card in @cards { <ClassTile card={card}/> }
  </div>
  if @is_starting { <NewClassDialog on.close={@is_starting = false}/> }
}

view ClassTile(card: ClassCard) {
  <div class="card class-card">
    <h3>{card.name}</h3>
    <p class="muted">"Taught by {card.teacher}"</p>
  </div>
}

view NewClassDialog(on.close) {
  <dialog.Dialog aria-label="New class" on.close={on.close()}>
    <form
      on.submit={
        _ = await Server.classes.create(form)
        await on.close()
      }
    >
      <h2>"New class"</h2>
      <Field label="Class name" name="name" placeholder="Tuesday group" required autofocus/>
      <footer>
        <button type="button" on.click={on.close()}>"Cancel"</button>
        <button class="primary">"Start"</button>
      </footer>
    </form>
  </dialog.Dialog>
}

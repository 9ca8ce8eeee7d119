// What the screens share.
import avatar { Avatar }
import icons { Icon }
import router
import widgets/dialog
import widgets/toasts
import ../../share/names
import ../../src/account
import ./sign_in { SignInAgain }

// Goes around every screen.
pub view Layout(children: view()) {
  <title>"Rhymes Nobody Else Found"</title>
  if Server.session_ended { <SignInAgain/> }

  // An invisible screen keeps its typing and its scroll position.
  <div class.signed-out={Server.session_ended}>children()</div>
  <dialog.ConfirmDialog/>
  <toasts.ToastList/>

  // The last title wins, and the screen's may be private.
  if Server.session_ended { <title>"Sign in again"</title> }
}

// Goes around the screens that need no account.
pub view PlainLayout(children: view()) in Layout { <main class="flow narrow">children()</main> }

// Goes around the screens that need an account.
pub view Shell(children: view()) in Layout {
  live me = await Server.account.me()
  live section = router.segments().first() else ""

  <div class="shell">
    <header>
      <a class="brand" href="/"><Icon name={icons.mic_vocal}/>"Rhymes"</a>
      <nav>
        <a href="/" aria-current={if @section is "" | "classes" | "rounds" { "page" }}>
          <Icon name={icons.school}/>
          "Classes"
        </a>
        <a href="/book" aria-current={if @section == "book" { "page" }}>
          <Icon name={icons.book_open}/>
          "Rhyme book"
        </a>
        if @me.may_teach {
          <a href="/people" aria-current={if @section == "people" { "page" }}>
            <Icon name={icons.users}/>
            "People"
          </a>
        }
      </nav>
      <div class="row">
        <a class="me" href="/account" aria-label="Your account">
          <Avatar name={@me.name}/>
          <span class="wide-only">{names.shown(@me.name)}</span>
        </a>
        <button class="ghost small" on.click={Server.sign_out("/")}>"Sign out"</button>
      </div>
    </header>
    <main class="flow">children()</main>
  </div>
}

// Goes around the screens that follow other people's changes. A rhyme book doesn't, since the
// server would build it again for each word that anyone adds.
pub view LiveShell(children: view()) in Shell {
  task live { await Server.follow_changes() }

  children()
}

// An input and its label. If what's typed is refused, Stet puts the reason after the label, inside
// the div.
pub view Field(label: Str, ...input) {<div><label>{label} <input .../></label></div>}

// A student's own list, which they write while the round is open.
import icons { Icon }
import ../../src/lists { OwnWord }
import ../../src/rounds { RoundInfo }
import ./words { FitHint, RhymeWord }

pub view OwnList(round: RoundInfo, own_words: List<OwnWord>) {
  live is_open = round.stage is :open

  <div class="columns">
    <div class="card stack wide">
      <div class="row">
        <h2>"Your list"</h2>
        <p class="end muted count" role="status">"{own_words.size} of {round.setup.word_limit}"</p>
      </div>
      if @is_open { <AddForm round={round}/> }
      if own_words.is_empty() {
        <p class="muted">
          if @is_open { "Add a word to take part." } else { "You didn't take part in this round." }
        </p>
      }
      <ol class="lines" tabindex="-1">
        for own in own_words { <Line round={round} own={own}/> }
      </ol>
    </div>
    <aside class="stack">
      if @is_open { <HowItWorks round={round}/> } else { <Waiting/> }
    </aside>
  </div>
}

view AddForm(round: RoundInfo) {
  <form
    class="row"
    key={round.id}
    on.submit={
      await Server.lists.add(round.id, form, shown: round.setup)
      form.reset()
    }
  >
    <div>
      <input
        name="words"
        aria-label="New word"
        placeholder="…{round.setup.ending}"
        lang="eu"
        autocomplete="off"
        autocapitalize="none"
        spellcheck="false"
        required
        autofocus
      />
    </div>
    <button class="primary">"Add"</button>
  </form>
}

view Line(round: RoundInfo, own: OwnWord) {
  <li>
    <div>
      <RhymeWord word={own.word} ending={round.setup.ending}/>
      <FitHint word={own.word} ending={round.setup.ending}/>
      if own.is_leaned_on { <span class="badge warning">"You lean on this"</span> }
      if own.classmate_count > 0 {
        <small class="muted">
          "{own.classmate_count.with_noun("classmate has", "classmates have")} used this"
        </small>
      }
    </div>
    if round.stage is :open {
      <button
        class="ghost icon small"
        aria-label="Remove {own.word}"
        on.click={await Server.lists.remove(round.id, own.word)}
      >
        <Icon name={icons.x}/>
      </button>
    }
  </li>
}

view HowItWorks(round: RoundInfo) {
  <Note icon={icons.eye_off} title="Only you can see this">
    "Not even your teacher sees your words until the round closes. Each is saved as you add it."
  </Note>
  <Note icon={icons.gem} title="Rare words win">
    "An accepted word earns a point for every classmate who takes part and misses it."
  </Note>
  <Note icon={icons.users} title="{round.list_count} taking part so far">
    "Everyone with a word on their list takes part."
  </Note>
}

view Waiting() {
  <Note icon={icons.gavel} title="Your teacher is ruling">
    "The scores will appear here as soon as every word has a ruling."
  </Note>
}

view Note(icon: icons.Drawing, title: Str, children: view()) {
  <div class="note">
    <Icon name={icon}/>
    <div>
      <strong>{title}</strong>
      <p class="muted">children()</p>
    </div>
  </div>
}

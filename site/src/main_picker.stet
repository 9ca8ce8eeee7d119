// Asks for the main spelling that a word is the same as.
import text_search
import widgets/combobox
import widgets/dialog
import ../../share/look_alikes { outline }
import ../../share/typing
import ../../share/words { Word }

// `spellings` are those on the sheet that could be a main one. It's lazy, so that a student's
// round doesn't wait for the tables that reading a word takes.
pub lazy view MainPicker(word: Word, spellings: List<Word>, on.pick: Word, on.close) {
  var typed = ""
  live offer = offer_for(word, @typed, spellings)

  <dialog.Dialog class="stack main-picker" aria-label="Same as" on.close={on.close()}>
    <div class="row">
      <h2>"“{word}” is the same as…"</h2>
      <button class="ghost end" on.click={on.close()}>"Cancel"</button>
    </div>
    <combobox.Combobox
      aria-label="Main spelling"
      placeholder="Find a word, or type a new one"
      lang="eu"
      autocapitalize="none"
      spellcheck="false"
      data-never-store=""
      autofocus
      mode={:always_open}
      text={@typed}
      options={@offer.choices}
      no_options={@offer.why_none}
      on.input={@typed = value}
      on.pick={on.pick(value)}
    >
      view row(choice) {
        <span class="word" lang="eu">{choice}</span>
        if not spellings.has(choice) { " " <span class="badge">"As typed"</span> }
      }
    </combobox.Combobox>
  </dialog.Dialog>
}

data Offer { choices: List<Word>, why_none: Text = "A word can't be the same as itself." }

// What was typed comes first, so that Enter never picks a longer word in its place.
fn offer_for(word: Word, typed: Str, spellings: [Word]) -> Offer {
  if typed.is_blank() {
    return Offer { choices: spellings.filter(other => other != word) }
  }

  main = typing.read_word(typed) catch refusal {
    return Offer { choices: [], why_none: refusal.message }
  }

  matches = spellings.filter(other => {
    other != main and (text_search.contains(other, main) or outline(other) == outline(main))
  })

  Offer { choices: ([main] + matches).filter(other => other != word) }
}

// Where a teacher rules on a closed round's words. A ruling is final, so they first mark the words,
// which they can change freely, and then save what they've marked.
import json { Json }
import storage
import widgets/dialog
import ../../share/rhyme
import ../../share/verdicts { Verdict }
import ../../src/rounds { RoundInfo }
import ../../src/rulings { Ruling, SheetLine }
import ./words { FitHint, RhymeWord, VerdictBadge }

data Marks { by_round: Map<Text, Map<Text, Verdict>> = Map() }
Marks is Json

fn Marks.set(edit self, round_id: Str, words: [Text], verdict: Verdict?) {
  edit marks = @by_round.get_or_insert(round_id, Map())
  for word in words {
    if verdict is some(chosen) { marks[word] = chosen } else { _ = marks.swap_remove(word) }
  }
}

pub view RulingSheet(round: RoundInfo) {
  live sheet = Server.rulings.sheet(round.id)

  if @sheet is some(lines) {
    ruled = lines.filter(line => line.verdict is not none)
    <div class="stack ruling">
      <hgroup>
        <h2>"{ruled.size} of {lines.size.with_noun("word", "words")} ruled on"</h2>
        <p>"Names are hidden while you rule. The scores appear when every word has a ruling."</p>
      </hgroup>
      <progress aria-label="Words ruled on" value="{ruled.size}" max="{lines.size}"></progress>
      <Unruled round={round} lines={lines.filter(line => line.verdict is none)}/>
      if not ruled.is_empty() { <Ruled round={round} lines={ruled}/> }
    </div>
  }
}

view Unruled(round: RoundInfo, lines: List<SheetLine>) {
  // Marks are kept on this device, so that the teacher's work outlasts a reload or a sign-out.
  live kept = storage.slot("marks", Marks {}, area: :unsent)
  live marks = @kept.value.by_round.get(round.id) else Map()
  live marked =
    lines.filter_map(line => Ruling { word: line.word, verdict: try @marks.get(line.word) })
  live plain_rhymes = lines.filter(
    line => not @marks.has(line.word) and rhyme.fit(line.word, round.setup.ending) is :exact
  )

  fn mark(words: List<Text>, verdict: Verdict?) {
    round_id = copy round.id
    @kept.change(all => all.set(round_id, words, verdict))
  }

  action save(rulings: List<Ruling>) {
    skip if running

    accepted = rulings.count(ruling => ruling.verdict is :accepted)
    outcome = if rulings.size == lines.size { " The class will then see the scores." } else { "" }
    is_sure = await dialog.confirm(
      "Accept {accepted} and refuse {rulings.size - accepted}?",
      detail: "A ruling is final, and holds for everyone who found the word.{outcome}",
      accept: "Make it final",
    )

    if not is_sure { return }
    await Server.rulings.save(round.id, rulings)
    mark(rulings.map(ruling => ruling.word), none)
  }

  <ul class="sheet">
    for line in lines {
      <li>
        <div>
          <RhymeWord word={line.word} ending={round.setup.ending}/>
          <FitHint word={line.word} ending={round.setup.ending}/>
        </div>
        <VerdictButtons
          word={line.word}
          chosen={@marks.get(line.word)}
          on.choose={mark([line.word], value)}
        />
      </li>
    }
  </ul>
  <div class="card row save-bar">
    <p role="status">"{@marked.size} of {lines.size} marked"</p>
    <button
      class="end"
      disabled={@plain_rhymes.is_empty()}
      on.click={mark(@plain_rhymes.map(line => line.word), :accepted)}
    >
      "Accept the rest in -{round.setup.ending}"
    </button>
    <button class="primary" disabled={@marked.is_empty()} on.click={save(@marked)}>
      "Save rulings"
    </button>
  </div>
}

// Pressing the chosen one again takes the mark off.
view VerdictButtons(word: Text, chosen: Verdict?, on.choose: Verdict?) {
  <div class="segmented" role="group" aria-label="Ruling on {word}">
    for verdict in Verdict.all {
      <button
        class.accept={verdict is :accepted}
        aria-label="{word}: {verdict.label}"
        aria-pressed={chosen == verdict}
        on.click={on.choose(if chosen == verdict { none } else { verdict })}
      >
        {verdict.label}
      </button>
    }
  </div>
}

view Ruled(round: RoundInfo, lines: List<SheetLine>) {
  <h2>"Already ruled on"</h2>
  <ul class="word-grid ruled">
    for line in lines {
      verdict = line.verdict else continue
      <li>
        <RhymeWord word={line.word} ending={round.setup.ending}/>
        <VerdictBadge verdict={verdict}/>
      </li>
    }
  </ul>
}

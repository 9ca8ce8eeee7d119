// Where a teacher rules on a closed round's words. A ruling is final, so they first mark the words,
// which they can change freely, and then save what they've marked.
import icons { Icon }
import widgets/dialog
import ../../share/look_alikes { outline }
import ../../share/rhyme
import ../../share/verdicts { Verdict }
import ../../share/words as spelling { Word }
import ../../src/rounds { RoundInfo }
import ../../src/rulings { Join, Ruling, SheetLine }
import ./main_picker { MainPicker }
import ./marks { Mark, kept_marks }
import ./words { FitHint, RhymeWord, VerdictBadge }

fn is_waiting(line: SheetLine) -> Bool { line.verdict is none and line.same_as is none }

// The waiting words. A typed main spelling follows the first that's joined to it, where the teacher
// will see it.
fn lines_to_mark(sheet: [SheetLine], marks: Map<Text, Mark>) -> List<SheetLine> {
  var lines = List<SheetLine>(), known = Set.of(sheet.map(line => copy line.word))
  for line in sheet {
    if not is_waiting(line) { continue }
    lines.push(line)
    if marks.get(line.word) is some(:same_as(main)) and known.add(main) {
      lines.push(SheetLine { word: main, is_handed_in: false, verdict: none, same_as: none })
    }
  }

  lines
}

// For each handed-in word that has look-alikes, their lines.
fn find_look_alikes(sheet: [SheetLine]) -> Map<Word, List<SheetLine>> {
  var found = Map<Word, List<SheetLine>>()
  for _, group in sheet.filter(line => line.is_handed_in).group_by(line => outline(line.word)) {
    if group.size == 1 { continue }
    for line in group {
      found[line.word] = group.filter(other => other.word != line.word)
    }
  }

  found
}

// What a save would send.
data Batch { rulings: List<Ruling> = [], joins: List<Join> = [] }

fn Batch.of(lines: [SheetLine], marks: Map<Text, Mark>) -> Batch {
  var batch = Batch {}
  for SheetLine { word, .. } in lines {
    match marks.get(word) {
      some(:verdict(verdict)) => batch.rulings.push(Ruling { word, verdict })
      some(:same_as(main)) => batch.joins.push(Join { word, main })
      none => {}
    }
  }

  batch
}

fn Batch.word_count(self) -> Int { @rulings.size + @joins.size }

fn Batch.words(self) -> List<Text> {
  @rulings.map(ruling => Text(ruling.word)) + @joins.map(join => Text(join.word))
}

fn Batch.question(self) -> Text {
  accepted = @rulings.count(ruling => ruling.verdict is :accepted)
  refused = @rulings.size - accepted
  if @joins.is_empty() { return "Accept {accepted} and refuse {refused}?" }
  "Accept {accepted}, refuse {refused} and join {@joins.size}?"
}

// Asks the teacher whether to save a batch. `is_last` says that it leaves no word waiting.
fn confirm(batch: Batch, is_last: Bool) -> Bool {
  outcome = if is_last { " The class will then see the scores." } else { "" }
  await dialog.confirm(
    batch.question(),
    detail: "A ruling is final, and holds for everyone who found the word.{outcome}",
    accept: "Make it final",
  )
}

// What the picker offers as a main spelling, with the typed ones that aren't saved yet first.
fn possible_mains(lines: [SheetLine], sheet: [SheetLine]) -> List<Word> {
  typed = lines.filter(line => not line.is_handed_in)
  (typed + sheet).filter(line => line.same_as is none).map(line => line.word)
}

pub view RulingSheet(round: RoundInfo) {
  live sheet = Server.rulings.sheet(round.id)

  if @sheet is some(lines) {
    ruled = lines.filter(line => not is_waiting(line))
    <div class="stack ruling">
      <hgroup>
        <h2>"{ruled.size} of {lines.size.with_noun("word", "words")} ruled on"</h2>
        <p>"Names are hidden while you rule. The scores appear when every word has a ruling."</p>
      </hgroup>
      <progress aria-label="Words ruled on" value="{ruled.size}" max="{lines.size}"></progress>
      <Unruled round={round} sheet={lines}/>
      if not ruled.is_empty() { <Ruled round={round} lines={ruled}/> }
    </div>
  }
}

view Unruled(round: RoundInfo, sheet: List<SheetLine>) {
  var joining: Word? = none  // The word whose main spelling is being asked for.
  live marks = kept_marks(round.id, sheet.filter(is_waiting).map(line => Text(line.word)))
  live lines = lines_to_mark(sheet, @marks.by_word)
  live alike = find_look_alikes(sheet)

  <ul class="sheet">
    for line in @lines {
      <Line
        line={line}
        ending={round.setup.ending}
        alike={@alike.get(line.word) else []}
        chosen={@marks.by_word.get(line.word)}
        on.choose={@marks.set([line.word], value)}
        on.join={@joining = line.word}
      />
    }
  </ul>
  <SaveBar round={round} lines={@lines} alike={@alike} marks={@marks}/>
  if @joining is some(word) {
    <MainPicker
      word={word}
      spellings={possible_mains(@lines, sheet)}
      on.pick={
        @marks.set([word], :same_as(value))
        @joining = none
      }
      on.close={@joining = none}
    />
  }
}

view SaveBar(
  round: RoundInfo,
  lines: List<SheetLine>,
  alike: Map<Word, List<SheetLine>>,
  marks: kept_marks,
) {
  live marked = Batch.of(lines, marks.by_word)
  live is_all_marked = @marked.word_count() == lines.size
  live plain_rhymes = lines.filter(line => {
    not marks.by_word.has(line.word)
      and not alike.has(line.word)
      and rhyme.fit(line.word, round.setup.ending) is :exact
  })

  action save(batch: Batch) {
    skip if running

    if not await confirm(batch, @is_all_marked) { return }
    await Server.rulings.save(round.id, batch.rulings, joins: batch.joins)
    marks.set(batch.words(), none)
  }

  <div class="card row save-bar">
    <div class="row">
      <p role="status">"{@marked.word_count()} of {lines.size} marked"</p>
      <button
        class="ghost end"
        disabled={@is_all_marked}
        on.click={Window.focus_match(".sheet .unmarked .accept", 0)}
      >
        "First unmarked"
      </button>
    </div>
    <button
      class="end"
      disabled={@plain_rhymes.is_empty()}
      on.click={marks.set(@plain_rhymes.map(line => line.word), :verdict(:accepted))}
    >
      "Accept the rest in -{round.setup.ending}"
    </button>
    <button class="primary" disabled={@marked.word_count() == 0} on.click={save(@marked)}>
      "Save rulings"
    </button>
  </div>
}

// Pressing the chosen button again takes the mark off.
view Line(
  line: SheetLine,
  ending: Text,
  alike: List<SheetLine>,
  chosen: Mark?,
  on.choose: Mark?,
  on.join,
) {
  live is_joined = chosen is some(:same_as(_))

  <li class.unmarked={chosen is none}>
    <div>
      <RhymeWord word={line.word} ending={ending}/>
      <FitHint word={line.word} ending={ending}/>
      if not line.is_handed_in { <span class="badge">"Typed by you"</span> }
      if chosen is some(:same_as(main)) { <SameAs main={main}/> }
    </div>
    <div class="segmented" role="group" aria-label="Ruling on {line.word}">
      for verdict in Verdict.all {
        is_chosen = chosen == Mark.verdict(verdict)
        <button
          class.accept={verdict is :accepted}
          aria-label="{line.word}: {verdict.label}"
          aria-pressed={is_chosen}
          on.click={on.choose(if is_chosen { none } else { :verdict(verdict) })}
        >
          {verdict.label}
        </button>
      }
      <button
        class="join"
        aria-label="{line.word}: Same as"
        aria-pressed={@is_joined}
        disabled={not line.is_handed_in}
        on.click={if @is_joined { on.choose(none) } else { on.join() }}
      >
        "Same as"
      </button>
    </div>
    if not alike.is_empty() {
      <LookAlikes word={line.word} alike={alike} chosen={chosen} on.choose={on.choose(value)}/>
    }
  </li>
}

// One student can hand in thirty spellings of a word, and each would name all the others.
const look_alikes_at_first = 6

view LookAlikes(word: Word, alike: List<SheetLine>, chosen: Mark?, on.choose: Mark?) {
  var shows_all = false
  live shown = if @shows_all { alike.size } else { min(alike.size, look_alikes_at_first) }

  <p class="look-alikes">
    <span class="muted">"Looks like"</span>
    for other in alike[..@shown] {
      // One whose join has been saved can never be a main spelling, so it stands for its own.
      mark = Mark.same_as(other.same_as else other.word)
      <button
        lang="eu"
        aria-label="{word}: Same as {other.word}"
        aria-pressed={chosen == mark}
        on.click={on.choose(if chosen == mark { none } else { mark })}
      >
        <Icon name={icons.equal}/>
        {other.word}
      </button>
    }
    if @shown < alike.size {
      <button class="ghost" aria-label="{word}: All look-alikes" on.click={@shows_all = true}>
        "and {alike.size - @shown} more"
      </button>
    }
  </p>
}

view SameAs(main: Word) {
  <span class="badge same-as">"Same as " <span lang="eu">{main}</span></span>
}

view Ruled(round: RoundInfo, lines: List<SheetLine>) {
  <h2>"Already ruled on"</h2>
  <ul class="word-grid ruled">
    for line in lines {
      <li>
        <RhymeWord word={line.word} ending={round.setup.ending}/>
        if line.verdict is some(verdict) { <VerdictBadge verdict={verdict}/> }
        if line.same_as is some(main) { <SameAs main={main}/> }
      </li>
    }
  </ul>
}

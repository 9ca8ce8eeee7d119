// A scored round: how the viewer did, the rare finds, the standings, and every word.
import extra/data_table { DataTable }
import ../../src/found_words { FoundWord }
import ../../src/results { Results }
import ../../src/standings as server_standings { Standing }
import ./standings { Standings }
import ./words { RhymeWord, VerdictBadge }

pub view RoundResults(outcome: Results, ending: Text) {
  if outcome.standings.is_empty() {
    <p class="empty">"Nobody took part in this round."</p>
    return
  }

  if outcome.standings.first_where(it => it.is_me) is some(mine) {
    <OwnScore mine={mine} out_of={outcome.standings.size}/>
    <OwnWords words={outcome.words.filter(it => it.is_mine)} ending={ending}/>
  }
  <RareFinds
    words={outcome.words.filter(it => it.verdict is :accepted and it.finder_count == 1)}
    ending={ending}
  />
  <section>
    <h2>"Standings"</h2>
    <Standings standings={outcome.standings}/>
  </section>
  <EveryWord words={outcome.words} ending={ending}/>
}

view OwnScore(mine: Standing, out_of: Int) {
  <dl class="stats">
    <div><dt>"Your points"</dt><dd>"{mine.points}"</dd></div>
    <div><dt>"Your place"</dt><dd>"{mine.place} of {out_of}"</dd></div>
    <div><dt>"Accepted"</dt><dd>"{mine.accepted_count}"</dd></div>
    <div><dt>"Only you found"</dt><dd>"{mine.unique_count}"</dd></div>
  </dl>
}

view OwnWords(words: List<FoundWord>, ending: Text) {
  <section>
    <h2>"Your words"</h2>
    <ul class="word-grid own-words">
      for found in words {
        <li>
          <div>
            <Spellings found={found} ending={ending}/>
            <small class="muted">{company(found.finder_count - 1)}</small>
          </div>
          if found.verdict is :accepted {
            <strong class="number">"+{found.points}"</strong>
          } else {
            <VerdictBadge verdict={found.verdict}/>
          }
        </li>
      }
    </ul>
  </section>
}

// The main spelling, and beside it any that were joined to it.
view Spellings(found: FoundWord, ending: Text) {
  <span>
    <RhymeWord word={found.word} ending={ending}/>
    if not found.joined.is_empty() {
      " "
      <span class="muted joined">
        "(with " <span lang="eu">{found.joined.join(", ")}</span> ")"
      </span>
    }
  </span>
}

fn company(others: Int) -> Text {
  if others == 0 { "Only you" } else { "You and {others.with_noun("other", "others")}" }
}

view RareFinds(words: List<FoundWord>, ending: Text) {
  <section>
    <h2>"Rhymes nobody else found"</h2>
    if words.is_empty() { <p class="muted">"There were none this time."</p> }
    <ul class="rare-finds">
      for found in words {
        <li class.mine={found.is_mine}>
          <Spellings found={found} ending={ending}/>
          <small class="muted">{found.finders}</small>
        </li>
      }
    </ul>
  </section>
}

view EveryWord(words: List<FoundWord>, ending: Text) {
  live columns = [
    data_table.column("word", "Word", cell_class: "wrap", also_shows: ["joined"]),
    data_table.column("verdict", "Ruling", cell_class: "card-top", searchable: false),
    data_table.column("finders", "Found by", sortable: false, cell_class: "wrap"),
    data_table.column("finder_count", "Finders", cell_class: "wide-only", searchable: false),
    data_table.column("points", "Points each", searchable: false),
  ]
  live table = data_table.table(words, it => it.word, @columns)

  <section class="every-word">
    <h2>"Every word"</h2>
    <DataTable table={@table} label="Every word">
      view cell(found, field) {
        match field {
          "word" => <Spellings found={found} ending={ending}/>
          "verdict" => <VerdictBadge verdict={found.verdict}/>
          else => "{@table.cell_text(found, field)}"
        }
      }
    </DataTable>
  </section>
}

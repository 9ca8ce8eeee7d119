// How a word is shown, wherever it appears.
import ../../share/rhyme
import ../../share/verdicts { Verdict }

// The word, with the part that rhymes in red.
pub view RhymeWord(word: Str, ending: Str) {
  (stem, rest) = rhyme.split(word, ending)

  <span class="word" lang="eu">{stem} <b>{rest}</b></span>
}

// A note for a word that isn't spelled with the ending.
pub view FitHint(word: Str, ending: Str) {
  match rhyme.fit(word, ending) {
    :exact => {}
    :family => <span class="badge">"Same sound family"</span>
    :off => <span class="badge warning">"May not rhyme"</span>
  }
}

pub view VerdictBadge(verdict: Verdict) {
  <span class={if verdict is :accepted { "badge success" } else { "badge danger" }}>
    {verdict.label}
  </span>
}

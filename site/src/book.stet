// The pages of a rhyme book: the words that are leaned on, and then a chapter for each ending.
import icons { Icon }
import text_search
import ../../share/leaning { chances_counted, uses_to_lean }
import ../../src/rhyme_book { Book, BookWord, Chapter, Crutch }
import ./words { RhymeWord }

pub view BookPages(book: Book) {
  if book.round_count == 0 {
    <p class="empty">
      "There's nothing here yet. The first words will come from the first scored round."
    </p>
    return
  }

  <dl class="stats">
    <div><dt>"Rounds"</dt><dd>"{book.round_count}"</dd></div>
    <div><dt>"Accepted words"</dt><dd>"{book.word_count}"</dd></div>
    <div><dt>"Nobody else found"</dt><dd>"{book.unique_count}"</dd></div>
    <div><dt>"Leaned on"</dt><dd>"{book.crutches.size}"</dd></div>
  </dl>
  <section>
    <h2>"Leaned on too often"</h2>
    <p class="muted">
      if book.crutches.is_empty() { "None at the moment. " }
      "A word is listed here if it was used at {uses_to_lean} or more of its last {chances_counted} chances. "
      "A chance is a round where the word fitted or was used anyway."
    </p>
    <div class="tiles">
      for crutch in book.crutches { <CrutchCard crutch={crutch}/> }
    </div>
  </section>
  <Chapters chapters={book.chapters}/>
}

view CrutchCard(crutch: Crutch) {
  live recent_uses = crutch.habit.recent_uses

  <div class="card crutch">
    <div class="row">
      <RhymeWord word={crutch.word} ending={crutch.ending else ""}/>
      <span class="end dots" aria-hidden="true">
        for i, was_used in @recent_uses key i { <span class.used={was_used}></span> }
      </span>
    </div>
    <p>"Used at {crutch.habit.use_count()} of the last {@recent_uses.size} chances."</p>
    if not crutch.alternatives.is_empty() {
      <p class="muted">"Try instead: " <i lang="eu">{crutch.alternatives.join(", ")}</i></p>
    }
  </div>
}

view Chapters(chapters: List<Chapter>) {
  var search = ""
  live shown = chapters
    .map(chapter => matching(chapter, @search.trim()))
    .filter(chapter => not chapter.words.is_empty() or not chapter.to_learn.is_empty())

  <section>
    <header>
      <hgroup>
        <h2>"Rhymes by ending"</h2>
        <p><Icon name={icons.gem} class="gem"/>" marks one that nobody else found."</p>
      </hgroup>
      <input
        class="screen-only"
        type="search"
        aria-label="Find a word"
        placeholder="Find a word"
        value={edit @search}
      />
    </header>
    if @shown.is_empty() { <p class="empty">"There are no words to show."</p> }
    for chapter in @shown { <ChapterPage chapter={chapter}/> }
  </section>
}

fn matching(chapter: Chapter, search: Str) -> Chapter {
  Chapter {
    ending: chapter.ending,
    words: chapter.words.filter(entry => text_search.contains(entry.word, search)),
    to_learn: chapter.to_learn.filter(word => text_search.contains(word, search)),
  }
}

view ChapterPage(chapter: Chapter) {
  <div class="card chapter">
    <h3 class="ending" lang="eu">"-{chapter.ending}"</h3>
    <div class="stack">
      <ul class="entries">
        for entry in chapter.words { <Entry entry={entry} ending={chapter.ending}/> }
      </ul>
      if not chapter.to_learn.is_empty() {
        <div>
          <p class="eyebrow">"To learn from classmates"</p>
          <p class="to-learn" lang="eu">{chapter.to_learn.join(", ")}</p>
        </div>
      }
    </div>
  </div>
}

view Entry(entry: BookWord, ending: Text) {
  <li class.unique={entry.was_unique}>
    <RhymeWord word={entry.word} ending={ending}/>
    if entry.was_unique {
      <span role="img" aria-label="Nobody else found it"><Icon name={icons.gem} class="gem"/></span>
    }
    if entry.use_count > 1 {
      <span class="badge" class.warning={entry.is_leaned_on}>"×{entry.use_count}"</span>
    }
  </li>
}

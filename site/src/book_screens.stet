// A student's rhyme book, and the part of one that their teacher sees.
import icons { Icon }
import ../../share/names
import ../../src/books
import ./book { BookPages }
import ./layout { Shell }

view OwnBook() at "/book" in Shell {
  live book = await Server.books.mine()

  <title>"Your rhyme book"</title>
  <header>
    <hgroup>
      <h1>"Your rhyme book"</h1>
      <p>"It grows with every round that's scored."</p>
    </hgroup>
    if @book.round_count > 0 {
      <button class="ghost screen-only" on.click={Window.print()}>
        <Icon name={icons.printer}/>"Print"
      </button>
    }
  </header>
  <BookPages book={@book}/>
}

view StudentBook(
  class_id: Text,
  student_id: Text,
) at "/classes/{class_id}/books/{student_id}" in Shell {
  live found = await Server.books.of_student(class_id, student_id)

  <title>"{names.shown(@found.student)}'s rhyme book"</title>
  <a class="back" href="/classes/{class_id}?part=students">
    <Icon name={icons.arrow_left}/>
    {names.shown(@found.class_name)}
  </a>
  <hgroup>
    <h1>"{names.shown(@found.student)}'s rhyme book"</h1>
    <p>"From this class's scored rounds."</p>
  </hgroup>
  <BookPages book={@found.book}/>
}

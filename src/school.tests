// The class that most scenes take place in.
import calls { Edit, ExportCall, Seen }
import test_tabs { BrowserTab, css }
import server/scenarios { TestClient }
import ../share/verdicts { Verdict }
import ./account { signed_up }
import ./classes
import ./handover
import ./people { invited }
import ./results { Results }
import ./rounds { RoundForm, Stage }
import ./rulings { Join, Ruling }
import ./students
import ./lists
import ../share/words { Word }

// A scene starts just after this, on 2027-03-01.
pub const nine_o_clock = Moment.epoch() + 1_803_891_600s

pub data School { teacher: TestClient, class_id: Text }

// Maite starts a class.
pub fn new_school() -> School {
  (teacher, _) = invited("Maite", :teacher)
  class_id = teacher.send(Server.classes.create("Tuesday group"))
  School { teacher, class_id }
}

// Xabier starts a class of his own, and one of Maite's students joins that too.
pub fn second_school(student: TestClient) -> School {
  (teacher, _) = invited("Xabier", :teacher)
  school = School { teacher, class_id: teacher.send(Server.classes.create("Summer")) }
  _ = student.send(Server.students.join(school.code()))
  school
}

// The call that hands a class over, as the admin now sees it.
pub fn handing_over(admin: TestClient, class_id: Str, teacher_id: Str) -> ExportCall<()> {
  class = admin.send(Server.handover.list()).first_where(it => it.id == class_id)
    else panic("there's no such class")
  Server.handover.hand_over(Seen.of(class), teacher_id)
}

pub fn School.address(self) -> Text { "/classes/{@class_id}" }

pub fn School.code(self) -> Text {
  @teacher.send(Server.classes.get(@class_id)).code else panic("a teacher sees the code")
}

// Someone makes an account, and joins the class.
pub fn School.student(self, name: Str, shown_as: Text? = none) -> TestClient {
  student = signed_up(name, shown_as: shown_as)
  _ = student.send(Server.students.join(@code()))
  student
}

pub fn School.student_id(self, name: Str) -> Text {
  everyone = @teacher.send(Server.students.list(@class_id))
  everyone.first_where(student => student.name == name)?.id else panic("they haven't joined")
}

pub fn School.remove(self, name: Str) {
  @teacher.send(Server.students.remove(@class_id, @student_id(name)))
}

// Opens a round, and returns its id.
pub fn School.round(
  self,
  ending: Str = "ari",
  theme: Str = "Trades",
  word_limit: Int = 10,
  closes_at: Moment? = none,
) -> Text {
  @teacher.send(Server.rounds.start(@class_id, RoundForm { ending, theme, word_limit, closes_at }))
}

pub fn School.setup_of(self, round_id: Str) -> RoundForm {
  @teacher.send(Server.rounds.get(round_id)).setup
}

// The teacher saves this in place of the round's setup.
pub fn School.change(self, round_id: Str, setup: RoundForm) {
  _ = @teacher.send(Server.rounds.change(round_id, Edit.of(@setup_of(round_id), setup)))
}

pub fn School.close(self, round_id: Str) { @teacher.send(Server.rounds.close(round_id)) }

// Opens a round, has each student write their words, and closes it. Returns its id.
pub fn School.closed_round(
  self,
  written: [(TestClient, Str)],
  ending: Str = "ari",
  theme: Str = "Trades",
  word_limit: Int = 10,
) -> Text {
  id = @round(ending: ending, theme: theme, word_limit: word_limit)
  for (student, words) in written { student.send(Server.lists.add(id, words)) }
  @close(id)
  id
}

pub fn School.stage_of(self, round_id: Str) -> Stage {
  listed = @teacher.send(Server.rounds.in_class(@class_id))
  listed.first_where(round => round.id == round_id)?.stage else panic("there's no such round")
}

pub fn School.results_of(self, round_id: Str) -> Results {
  @teacher.send(Server.results.of_round(round_id)) else panic("it's scored")
}

// A scored round's words, as in "gari accepted 1: Ane, Ben".
pub fn School.words_in(self, round_id: Str) -> List<Text> {
  @results_of(round_id).words.map(it => "{it.word} {it.verdict.name} {it.points}: {it.finders}")
}

// A scored round's standings, as in "1. Ane 4".
pub fn School.places_in(self, round_id: Str) -> List<Text> {
  @results_of(round_id).standings.map(row => "{row.place}. {row.name} {row.points}")
}

// The call that gives the same ruling to each of these words.
pub fn ruling_on(round_id: Str, words: Str, verdict: Verdict) -> ExportCall<()> {
  Server.rulings.save(round_id, words.words().list().map(word => Ruling { word, verdict }))
}

// The call that accepts some words and joins others, which are written as in "biotza=bihotza".
pub fn joining(round_id: Str, joins: Str, accepted: Str = "") -> ExportCall<()> {
  Server.rulings.save(
    round_id,
    accepted.words().list().map(word => Ruling { word, verdict: :accepted }),
    joins: read_joins(joins),
  )
}

fn read_joins(pairs: Str) -> List<Join> {
  pairs.words().list().map(pair => {
    (word, main) = pair.cut('=')
    Join { word, main: main else panic("a join has two words") }
  })
}

// The rows of the table that's inside `selector`, with " | " between the cells.
pub fn rows_of(tab: BrowserTab, selector: Str) -> List<Text> {
  width = tab.count(css("{selector} thead th"))
  tab.texts(css("{selector} tbody tr > *")).chunks(width).map(cells => cells.join(" | "))
}

// Plays a whole round, in which the teacher accepts every word but those in `refused` and `joined`.
pub fn School.play_round(
  self,
  written: [(TestClient, Str)],
  ending: Str = "ari",
  theme: Str = "Trades",
  refused: Str = "",
  refused_as: Verdict = :off_theme,
  joined: Str = "",
) -> Text {
  id = @closed_round(written, ending: ending, theme: theme)
  joins = read_joins(joined)
  words = @teacher.send(Server.rulings.sheet(id)).map(line => copy line.word)
  rulings = (words + joins.map(join => Word(join.main)))
    .filter(word => not joins.any(join => join.word == word))
    .map(word => Ruling {
      word,
      verdict: if refused.words().any(other => other == word) { refused_as } else { :accepted },
    })

  @teacher.send(Server.rulings.save(id, rulings, joins: joins))
  id
}

// No name may reverse or reorder what's beside it.
import calls { Edit }
import test_tabs { BrowserTab, css }
import unicode
import server/scenarios
import ../share/names
import ./account { signed_in }
import ./classes
import ./main { play }
import ./people { account_id }
import ./school { new_school, rows_of }

// These are written by their numbers, so that an editor doesn't reorder the tests.
const maryam = "\u{645}\u{631}\u{64a}\u{645}"

test "Found by has each name in its place, whatever its script" with scenarios, test_tabs {
  play(() => {
    school = new_school()
    _ = school.student("Aitor", shown_as: "Aitor\u{202e}")
    _ = school.student("Inaki", shown_as: "Iñaki O'Neill")
    _ = school.student("Maryam", shown_as: maryam)
    for name in ["Ane", "Ben"] { _ = school.student(name) }
    everyone = ["Maryam", "Ben", "Aitor", "Inaki", "Ane"].map(name => (signed_in(name), "bihotza"))
    id = school.play_round(everyone, ending: "otza")
    expect rows_of(signed_in("Ane").open_tab("/rounds/{id}"), ".every-word")
      == ["bihotza | Accepted | Aitor, Ane, Ben, Iñaki O'Neill, \u{2068}{maryam}\u{2069} | 5 | 0"]
  })
}

// Whether a text leaves the order of what's around it alone, by Unicode's bidirectional algorithm.
// Whatever runs from right to left has to be inside an isolate, and nothing may override a
// direction, leave an isolate open, or end one early.
fn keeps_order(text: Str) -> Bool {
  var depth = 0
  for c in text.chars {
    match c {
      '\u{2068}' => depth += 1
      '\u{2069}' if depth > 0 => depth -= 1
      '\u{202a}'..='\u{202e}' | '\u{2066}'..='\u{2069}' => return false
      '\n' | '\r' | '\u{1c}'..='\u{1e}' | '\u{85}' | '\u{2029}' if depth > 0 => return false
      else => if depth == 0 and runs_leftward(c) { return false }
    }
  }

  depth == 0
}

fn runs_leftward(c: Char) -> Bool {
  c == '\u{200f}' or unicode.script(c) is :arabic | :hebrew | :syriac | :thaana | :nko | :adlam
}

// This leaves out the labels for screen readers, which are spoken and not drawn.
fn check_screen(tab: BrowserTab) {
  drawn = tab.texts(css("body"))[0]
  expect drawn.contains(maryam) and keeps_order(drawn) and keeps_order(tab.title())
}

// Add any new screen that shows a name to this tour.
test "no screen lets the name of a person or a class reorder what's beside it"
    with scenarios, test_tabs {
  set_time_limit(2m)
  odd = each("A{maryam}", "A\u{2069}\u{202e}{maryam}\u{2067}")
  play(() => {
    (school, admin) = (new_school(), signed_in("admin"))
    _ = school.teacher.send(Server.account.rename(Edit.of("Maite", odd)))
    _ = school.teacher.send(Server.classes.rename(school.class_id, Edit.of("Tuesday group", odd)))
    (ane, ben) = (school.student("Ane", shown_as: odd), school.student("Ben", shown_as: odd))
    scored = school.play_round([(copy ane, "gari sari"), (copy ben, "gari")])
    open = school.round()
    class = school.address()
    addresses = [
      "/",
      class,
      "{class}?part=standings",
      "{class}?part=students",
      "/rounds/{scored}",
      "/rounds/{open}",
    ]

    (desk, board) = (ane.open_tab("/"), school.teacher.open_tab("/"))
    for address in addresses {
      for tab in [desk, board] {
        tab.visit(address)
        check_screen(tab)
      }
    }

    board.visit("{class}/books/{school.student_id(odd)}")
    check_screen(board)
    board.visit("{class}?part=students")
    board.click(css(".roster li:first-child button"))
    expect board.has_text(css("dialog"), "from the class?")
    check_screen(board)

    people = admin.open_tab("/people")
    check_screen(people)
    expect people.texts(css(".handovers option")).all(choice => keeps_order(choice))
    people.type(css(".handovers select"), account_id(admin, "admin"))
    people.click(css(".handovers button"))
    expect people.has_text(css("body"), "has been handed over.")
    check_screen(people)
  })
}

table Piece     | text: Str {
  latin         | "Iñaki O’Neill"
  arabic        | "\u{645}\u{631}"
  hebrew        | "\u{5d3}\u{5df}"
  digit         | "2"
  mark          | "\u{200f}"
  embedding     | "\u{202b}"
  override      | "\u{202e}"
  isolate_start | "\u{2067}"
  isolate_end   | "\u{2069}"
  paragraph_end | "\u{2029}"
}

test "any name is shown with all its letters, and keeps the order of what's beside it" (
  pieces: List<Piece>,
  rest: Text,
) {
  name = pieces.map(piece => piece.text).join("") + rest
  expect keeps_order(names.shown(name))
  expect letters_of(names.shown(name)) == letters_of(name)
}

fn letters_of(text: Str) -> Text {
  unicode.split_where(text, c => not unicode.is_letter(c)).join("")
}

test "no character can reorder what's beside a name, alone or before a right-to-left one" {
  for code in 0..0x20000 {
    if code is 0xd800..=0xdfff { continue }
    expect keeps_order(names.shown("{Char(code)}"))
      and keeps_order(names.shown("{Char(code)}{maryam}"))
  }
}

test "a name keeps the invisible characters that its script needs" {
  persian = "\u{639}\u{644}\u{6cc}\u{200c}\u{631}\u{636}\u{627}"
  expect names.shown(persian) == "\u{2068}{persian}\u{2069}"
}

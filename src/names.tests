// No name may reverse or reorder what's beside it.
import test_tabs { css }
import server/scenarios { TestClient }
import ./account { signed_in }
import ./main { play }
import ./school { new_school, rows_of }

// These are written by their numbers, so that an editor doesn't reorder the tests.
const maryam = "\u{645}\u{631}\u{64a}\u{645}"

test "Found by has each name in its place, whatever its script" with scenarios, test_tabs {
  play(() => {
    school = new_school()
    _ = school.student("Aitor", shown_as: "Aitor\u{202e}")
    _ = school.student("Inaki", shown_as: "Iñaki O'Neill")
    _ = school.student("Maryam", shown_as: maryam)
    for name in ["Ane", "Ben"] { _ = school.student(name) }
    everyone = ["Maryam", "Ben", "Aitor", "Inaki", "Ane"].map(name => (signed_in(name), "bihotza"))
    id = school.play_round(everyone, ending: "otza")
    expect rows_of(signed_in("Ane").open_tab("/rounds/{id}"), ".every-word")
      == ["bihotza | Accepted | Aitor, Ane, Ben, Iñaki O'Neill, \u{2068}{maryam}\u{2069} | 5 | 0"]
  })
}

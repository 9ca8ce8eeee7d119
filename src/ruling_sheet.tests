// The page where a teacher marks words and saves the marks as rulings.
import test_tabs { BrowserTab, css }
import server/scenarios { wait }
import ./books
import ./joins { Otza, otza_round, saved, unruled_main }
import ./lists
import ./main { play }
import ./school { School, joining, new_school, rows_of }

// The teacher's page, for a closed round in which Ane has written these words.
fn sheet_of(words: Str, ending: Str) -> (School, Text, BrowserTab) {
  school = new_school()
  id = school.closed_round([(school.student("Ane"), words)], ending: ending, word_limit: 30)
  (school, id, school.teacher.open_tab("/rounds/{id}"))
}

test "the teacher marks each distinct word, corrects a slip, and saves" with scenarios, test_tabs {
  play(() => {
    school = new_school()
    (ane, jon, id) = (school.student("Ane"), school.student("Jon"), school.round())
    ane.send(Server.lists.add(id, "sari Kantari mendi"))
    jon.send(Server.lists.add(id, "KANTARI nagi gari"))
    tab = school.teacher.open_tab("/rounds/{id}")
    tab.click("Close the round")
    tab.click("Close it")
    expect tab.texts(css(".sheet .word")) == ["gari", "kantari", "mendi", "nagi", "sari"]
    expect tab.is_disabled("Save rulings")

    for button in [
      "mendi: Accepted",
      "mendi: Doesn't rhyme",
      "nagi: Off theme",
      "nagi: Off theme",
      "gari: Off theme",
    ] {
      tab.click(button)
    }

    tab.click("Accept the rest in -ari")
    tab.reload()
    expect tab.is_visible("4 of 5 marked")
    tab.click("Save rulings")
    expect tab.is_visible("Accept 2 and refuse 2?")
    tab.click("Make it final")
    expect tab.is_visible("4 of 5 words ruled on") and tab.texts(css(".sheet .word")) == ["nagi"]
    expect tab.texts(css(".ruled .badge")) == ["Off theme", "Accepted", "Doesn't rhyme", "Accepted"]
    expect school.stage_of(id) is :closed

    wait(1s)
    tab.click("nagi: Accepted")
    tab.click("Save rulings")
    tab.click("Make it final")
    expect school.stage_of(id) is :scored
  })
}

test "the question speaks of scores only for the last words, and a cancel saves nothing"
    with scenarios, test_tabs {
  play(() => {
    (_, _, tab) = sheet_of("gari sari", "ari")
    tab.click("gari: Accepted")
    tab.click("Save rulings")
    expect tab.is_visible("Accept 1 and refuse 0?") and not tab.has_text(css("dialog"), "scores")
    tab.click("Cancel")

    tab.click("sari: Not a word")
    tab.click("Save rulings")
    expect tab.is_visible("Accept 1 and refuse 1?")
    expect tab.has_text(css("dialog"), "The class will then see the scores.")
    tab.click("Cancel")
    expect tab.is_visible("2 of 2 marked") and tab.is_visible("0 of 2 words ruled on")
  })
}

// ## Joins

fn pick_main(tab: BrowserTab, word: Str, main: Str) {
  tab.click("{word}: Same as")
  tab.click(css("[role=option] .word", text: main))
}

fn type_main(tab: BrowserTab, word: Str, typed: Str) {
  tab.click("{word}: Same as")
  tab.type("Main spelling", typed)
  tab.press("enter")
}

fn waiting(tab: BrowserTab) -> List<Text> { tab.texts(css(".sheet .word")) }

test "the teacher marks joins, reloads and saves, and each word then has one row"
    with scenarios, test_tabs {
  play(() => {
    Otza { school, id, unai, .. } = otza_round()
    tab = school.teacher.open_tab("/rounds/{id}")
    tab.click("biotza: Accepted")
    pick_main(tab, "biotza", "bihotza")
    pick_main(tab, "otza", "hotza")
    pick_main(tab, "izotza", "hotza")
    for word in ["arrotza", "bihotza", "hotza", "izotza"] { tab.click("{word}: Accepted") }
    tab.reload()
    expect tab.is_visible("6 of 6 marked")
    expect tab.texts(css(".sheet .same-as")) == ["Same as bihotza", "Same as hotza"]

    tab.click("Save rulings")
    expect tab.is_visible("Accept 4, refuse 0 and join 2?")
    tab.click("Make it final")
    expect rows_of(tab, ".every-word") == [
      "arrotza | Accepted | Leire | 1 | 3",
      "izotza | Accepted | Ane | 1 | 3",
      "hotza (with otza) | Accepted | Ben, Unai | 2 | 2",
      "bihotza (with biotza) | Accepted | Ane, Ben, Unai | 3 | 1",
    ]
    expect rows_of(tab, ".standings")
      == ["1. Ane | 2 | 1 | 4", "2. Ben | 2 | 0 | 3", "2. Leire | 1 | 1 | 3", "2. Unai | 2 | 0 | 3"]
    expect not (tab.stored(:unsent, "marks") else "").contains("otza")
    expect unai.send(Server.lists.mine(id)).map(own => own.word) == ["bihotza", "biotza", "otza"]
  })
}

test "a typed main spelling is on the sheet for as long as a word is joined to it"
    with scenarios, test_tabs {
  play(() => {
    school = new_school()
    (ane, leire) = (school.student("Ane"), school.student("Leire"))
    id = school.closed_round(
      [(copy ane, "biotza"), (school.student("Ben"), "bi-hotza"), (copy leire, "izotza")],
      ending: "otza",
    )

    tab = school.teacher.open_tab("/rounds/{id}")
    type_main(tab, "biotza", "Bihotza")
    expect waiting(tab) == ["bi-hotza", "biotza", "bihotza", "izotza"]
    expect tab.is_disabled("bihotza: Same as")
    tab.click("bihotza: Off theme")
    tab.click("biotza: Same as")
    expect waiting(tab) == ["bi-hotza", "biotza", "izotza"] and tab.is_visible("0 of 3 marked")

    type_main(tab, "biotza", "Bihotza")
    expect tab.is_visible("1 of 4 marked")
    pick_main(tab, "bi-hotza", "bihotza")
    for word in ["bihotza", "izotza"] { tab.click("{word}: Accepted") }
    tab.click("Save rulings")
    expect tab.is_visible("Accept 2, refuse 0 and join 2?")
    tab.click("Make it final")

    expect school.places_in(id) == ["1. Leire 2", "2. Ane 1", "2. Ben 1"]
    expect ane.send(Server.books.mine()).chapters[0].words.map(it => it.word) == ["bihotza"]
    expect leire.send(Server.books.mine()).chapters[0].to_learn == ["bihotza"]
  })
}

test "the teacher is told why a main spelling won't do, and keeps their marks"
    with scenarios, test_tabs {
  play(() => {
    Otza { school, id, .. } = otza_round()
    school.teacher.send(joining(id, "biotza=bihotza", accepted: "bihotza"))
    tab = school.teacher.open_tab("/rounds/{id}")
    expect tab.is_visible("2 of 6 words ruled on")
    expect tab.texts(css(".ruled .badge")) == ["Accepted", "Same as bihotza"]

    tab.click("otza: Same as")
    expect tab.texts(css("[role=option]")) == ["arrotza", "bihotza", "hotza", "izotza"]
    tab.type("Main spelling", "HOTZA")
    expect tab.texts(css("[role=option]")) == ["hotza", "bihotza"]
    tab.type("Main spelling", "ihzotza")
    expect tab.texts(css("[role=option]")) == ["ihzotza As typed", "izotza"]
    tab.type("Main spelling", "ho tza")
    tab.press("enter")
    expect tab.has_text(css("dialog"), "A main spelling has to be a single word.")
    tab.click("Cancel")
    expect tab.is_visible("0 of 4 marked")

    pick_main(tab, "otza", "hotza")
    tab.click("arrotza: Accepted")
    tab.click("Save rulings")
    tab.click("Make it final")
    expect tab.screen().contains(unruled_main("hotza")) and tab.is_visible("2 of 4 marked")
    expect saved(school, id) == ["bihotza accepted", "biotza=bihotza"]
  })
}

// ## Look-alikes

// Each look-alike that's named, as in "ari: hari".
fn look_alikes(tab: BrowserTab) -> List<Text> {
  var named = List<Text>()
  for row, word in waiting(tab) {
    for other in tab.texts(css(".sheet li:nth-child({row + 1}) .look-alikes button")) {
      named.push("{word}: {other}")
    }
  }

  named
}

test "look-alikes name each other, are left for the teacher, and are joined with one press"
    with scenarios, test_tabs {
  play(() => {
    (school, id, tab) = sheet_of("ari gari hari kantari kan-tari kántari nabari ñabari", "ari")
    expect look_alikes(tab) == [
      "ari: hari",
      "hari: ari",
      "kan-tari: kantari",
      "kan-tari: kántari",
      "kantari: kan-tari",
      "kantari: kántari",
      "kántari: kan-tari",
      "kántari: kantari",
    ]

    tab.click("Accept the rest in -ari")
    expect tab.texts(css(".sheet li:has([aria-pressed=true]) .word"))
      == ["gari", "nabari", "ñabari"]
    for word in ["ari", "hari", "kantari"] { tab.click("{word}: Accepted") }
    for word in ["kan-tari", "kántari"] { tab.click("{word}: Same as kantari") }
    tab.click("Save rulings")
    expect tab.is_visible("Accept 6, refuse 0 and join 2?")
    tab.click("Make it final")
    expect tab.texts(css(".every-word .word"))
      == ["ari", "gari", "hari", "kantari", "nabari", "ñabari"]
    expect school.results_of(id).words[3].joined == ["kan-tari", "kántari"]
  })
}

test "a look-alike that's already joined leads to its main spelling" with scenarios, test_tabs {
  play(() => {
    (school, id, tab) = sheet_of("biotza bi-hotza", "otza")
    school.teacher.send(joining(id, "biotza=bihotza", accepted: "bihotza"))
    tab.reload()
    expect look_alikes(tab) == ["bi-hotza: biotza"] and tab.is_disabled("Accept the rest in -otza")
    tab.click("bi-hotza: Same as biotza")
    expect tab.texts(css(".sheet .same-as")) == ["Same as bihotza"]
    tab.click("Save rulings")
    tab.click("Make it final")
    expect school.results_of(id).words.map(line => line.joined.join(" ")) == ["bi-hotza biotza"]
  })
}

test "a word with many look-alikes names a few, and the rest when asked" with scenarios, test_tabs {
  play(() => {
    (_, _, tab) = sheet_of("ari hari ahri arhi arih a-ri ar-i ári arí", "ari")
    expect look_alikes(tab).filter(named => named.starts_with("ari: ")).last() == "ari: and 2 more"
    tab.click("ari: All look-alikes")
    expect look_alikes(tab).count(named => named.starts_with("ari: ")) == 8
    tab.click("ari: Same as hari")
    expect tab.is_visible("1 of 9 marked")
  })
}

// ## A long sheet

test "a sheet of 200 words can be ruled on with a phone" with scenarios, test_tabs {
  set_time_limit(2m)
  play(() => {
    school = new_school()
    id = school.round(ending: "otza", word_limit: 30)
    stems = "b d g k l m n p r s".words()
      .list()
      .flat_map(first => ["a", "e", "i", "o"].flat_map(vowel => {
        ["l", "n", "r", "s", "z"].map(last => "{first}{vowel}{last}otza")
      }))

    long = "{"txalaparta".repeat(3)}tarrotza"
    words = stems[..196] + ["otza", "hotza", copy long, "h{long}"]
    for i, list in words.chunks(30) {
      school.student("Student{i}").send(Server.lists.add(id, list.join(" ")))
    }

    school.close(id)
    tab = school.teacher.open_tab("/rounds/{id}")
    tab.resize(360, 740)
    tab.click("Accept the rest in -otza")
    expect tab.is_visible("196 of 200 marked")

    // Each word that's left is brought to where the teacher can see it, clear of the bar.
    for (word, choice) in [
      ("hotza", "Accepted"),
      ("h{long}", "Same as {long}"),
      ("otza", "Same as hotza"),
      (copy long, "Accepted"),
    ] {
      tab.click("First unmarked")
      row = tab.bounding_boxes(css(".sheet .unmarked"))[0]
      expect tab.is_focused("{word}: Accepted")
      expect row.y >= 0 and row.y + row.height <= tab.bounding_box(css(".save-bar")).y
      tab.click("{word}: {choice}")
    }

    expect tab.is_disabled("First unmarked") and not tab.overflows_horizontally(css("html"))
    tab.click("balotza: Same as")
    expect not tab.overflows_horizontally(css("[role=listbox]"))
    tab.type("Main spelling", "Balhotza")
    tab.press("enter")
    tab.click("balhotza: Accepted")
    tab.click("Save rulings")
    expect tab.is_visible("Accept 198, refuse 0 and join 3?")
    tab.click("Make it final")
    expect school.results_of(id).words.size == 198
  })
}

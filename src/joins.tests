// The fifth ruling, "Same as", from the call that saves it to the scores.
import tasks
import test_tabs { BrowserTab, css }
import server/scenarios { TestClient }
import ./books
import ./lists
import ./main { play }
import ./people { invited }
import ./results { Results }
import ./rulings { Join, Ruling }
import ./school { School, joining, new_school, rows_of, ruling_on }

data Otza { school: School, id: Text, ane: TestClient, unai: TestClient }

// A closed round with six spellings and no rulings.
fn otza_round() -> Otza {
  school = new_school()
  (ane, unai) = (school.student("Ane"), school.student("Unai"))
  id = school.closed_round(
    [
      (copy ane, "bihotza izotza"),
      (school.student("Ben"), "biotza hotza"),
      (copy unai, "bihotza biotza otza"),
      (school.student("Leire"), "arrotza"),
    ],
    ending: "otza",
  )

  Otza { school, id, ane, unai }
}

// Each saved ruling, as in "biotza=bihotza" or "hotza accepted".
fn saved(school: School, id: Str) -> List<Text> {
  school.teacher.send(Server.rulings.sheet(id)).filter_map(line => {
    if line.same_as is some(main) { return "{line.word}={main}" }
    "{line.word} {(try line.verdict).name}"
  })
}

fn outcome(school: School, id: Str) -> Results {
  school.teacher.send(Server.results.of_round(id)) else panic("it's scored")
}

fn Results.rows(self) -> List<Text> {
  @words.map(line => "{line.word} {line.verdict.name} {line.points}: {line.finders}")
}

fn Results.places(self) -> List<Text> {
  @standings.map(row => "{row.place}. {row.name} {row.points}")
}

fn unruled_main(word: Str) -> Text {
  "A main spelling has to be accepted or refused itself, and “{word}” isn't. Nothing was saved."
}

fn already_final(word: Str) -> Text {
  "“{word}” already has a ruling, which is final. Nothing was saved."
}

test "a join takes its main spelling's ruling, and the scores wait for the last one"
    with scenarios {
  play(() => {
    Otza { school, id, ane, unai } = otza_round()
    accepted = ["arrotza", "bihotza", "izotza"].map(word => Ruling { word, verdict: :accepted })
    school.teacher.send(
      Server.rulings.save(id, accepted + [Ruling { word: "hotza", verdict: :off_theme }], joins: [
        Join { word: "biotza", main: "bihotza" },
      ])
    )

    expect school.stage_of(id) is :closed and ane.send(Server.results.of_round(id)) is none

    school.teacher.send(joining(id, "otza=hotza"))
    expect outcome(school, id).rows() == [
      "arrotza accepted 3: Leire",
      "izotza accepted 3: Ane",
      "bihotza accepted 1: Ane, Ben, Unai",
      "hotza off_theme 0: Ben, Unai",
    ]
    expect outcome(school, id).words.map(line => line.finder_count) == [1, 1, 3, 2]
    expect outcome(school, id).places() == ["1. Ane 4", "2. Leire 3", "3. Ben 1", "3. Unai 1"]
    expect unai.send(Server.lists.mine(id)).map(own => own.word) == ["bihotza", "biotza", "otza"]
  })
}

test "a save is refused whole if a join leads nowhere, or a word isn't on the sheet"
    with scenarios {
  play(() => {
    Otza { school, id, .. } = otza_round()
    for (joins, accepted, why) in [
      ("otza=otza", "", unruled_main("otza")),
      ("otza=otza", "otza", already_final("otza")),
      ("otza=hotza", "", unruled_main("hotza")),
      ("otza=zorrotza", "", unruled_main("zorrotza")),
      ("otza=hotza hotza=otza", "", unruled_main("hotza")),
      ("otza=biotza biotza=bihotza", "bihotza", unruled_main("biotza")),
      ("otza=hotza otza=izotza", "hotza izotza", already_final("otza")),
      ("", "zorrotza", "Nobody handed in “zorrotza”."),
      ("zorrotza=arrotza", "", "Nobody handed in “zorrotza”."),
      ("otza=zorrotza zorrotza=arrotza", "", "Nobody handed in “zorrotza”."),
    ] {
      expect school.teacher.send(joining(id, joins, accepted: "arrotza {accepted}")) fails e
        and e.message == why
    }

    two_words = Server.rulings.save(id, [Ruling { word: "arrotza", verdict: :accepted }], joins: [
      Join { word: "otza", main: "ho tza" },
    ])
    expect school.teacher.send(two_words) fails e
      and e.message == "A main spelling has to be a single word."
    expect saved(school, id).is_empty()
  })
}

test "a join is final, and so is its main spelling's ruling" with scenarios {
  play(() => {
    Otza { school, id, .. } = otza_round()
    for _ in 0..2 {
      school.teacher.send(joining(id, "biotza=bihotza", accepted: "bihotza izotza"))
    }

    for (joins, accepted, why) in [
      ("", "biotza", already_final("biotza")),
      ("biotza=izotza", "", already_final("biotza")),
      ("bihotza=izotza", "", already_final("bihotza")),
      ("otza=biotza", "", unruled_main("biotza")),
    ] {
      expect school.teacher.send(joining(id, joins, accepted: accepted)) fails e
        and e.message == why
    }

    expect saved(school, id) == ["bihotza accepted", "biotza=bihotza", "izotza accepted"]
  })
}

test "of two opposite joins that are sent at once, just one is saved, whole" with scenarios {
  play(() => {
    Otza { school, id, .. } = otza_round()
    saves = [
      joining(id, "otza=hotza", accepted: "hotza"),
      joining(id, "hotza=otza", accepted: "otza"),
    ]
    replies = tasks.map_index(2, i => school.teacher.post_call(saves[i]))
    expect replies.count(reply => reply.status() == 200) == 1
    expect saved(school, id)
      == if replies[0].status() == 200 {
        ["hotza accepted", "otza=hotza"]
      } else {
        ["hotza=otza", "otza accepted"]
      }
  })
}

test "only the class's teacher joins words" with scenarios {
  play(() => {
    Otza { school, id, ane, .. } = otza_round()
    school.teacher.send(ruling_on(id, "hotza", :accepted))
    expect ane.send(joining(id, "otza=hotza")) fails e and e.kind is :forbidden
    expect invited("Xabier", :teacher).0.send(joining(id, "otza=hotza")) fails e
      and e.kind is :not_found
    expect saved(school, id) == ["hotza accepted"]
  })
}

test "a typed main spelling stays on its own round's sheet, where more can be joined to it"
    with scenarios {
  play(() => {
    Otza { school, id, ane, .. } = otza_round()
    for _ in 0..2 {
      school.teacher.send(joining(id, "otza=Zorrotza", accepted: "zorrotza"))
    }

    school.teacher.send(joining(id, "hotza=zorrotza"))
    expect saved(school, id) == ["hotza=zorrotza", "otza=zorrotza", "zorrotza accepted"]
    typed = school.teacher.send(Server.rulings.sheet(id)).filter(line => not line.is_handed_in)
    expect typed.map(line => line.word) == ["zorrotza"]

    other = school.closed_round([(copy ane, "otza")], ending: "otza")
    expect school.teacher.send(joining(other, "otza=zorrotza")) fails e
      and e.message == unruled_main("zorrotza")
    expect school.teacher.send(ruling_on(other, "zorrotza", :accepted)) fails e
      and e.message == "Nobody handed in “zorrotza”."
    expect saved(school, other).is_empty()
  })
}

test "a half-ruled round can be finished with a join, and a scored one keeps its results"
    with scenarios {
  play(() => {
    school = new_school()
    (ane, ben) = (school.student("Ane"), school.student("Ben"))
    scored = school.play_round([(copy ane, "bihotza"), (copy ben, "biotza")], ending: "otza")
    id = school.closed_round([(copy ane, "bihotza"), (copy ben, "biotza")], ending: "otza")
    school.teacher.send(ruling_on(id, "bihotza", :accepted))

    school.teacher.send(joining(id, "biotza=bihotza"))
    expect outcome(school, id).places() == ["1. Ane 0", "1. Ben 0"]
    expect school.teacher.send(joining(scored, "biotza=bihotza")) fails e
      and e.message == already_final("biotza")
    expect outcome(school, scored).rows() == ["bihotza accepted 1: Ane", "biotza accepted 1: Ben"]
  })
}

test "the results show joined spellings beside their main one, and a search finds them"
    with scenarios, test_tabs {
  play(() => {
    school = new_school()
    (ane, ben) = (school.student("Ane"), school.student("Ben"))
    id = school.closed_round([(copy ane, "kantxari kántari cantari gari"), (ben, "gari")])
    school.teacher.send(
      joining(id, "kantxari=kantari cantari=kantari kántari=kantari", accepted: "kantari gari")
    )

    tab = ane.open_tab("/rounds/{id}")
    shown = "kantari (with cantari, kántari, kantxari)"
    expect tab.texts(css(".stats dd")) == ["1", "1 of 2", "2", "1"]
    expect tab.texts(css(".own-words div > span")) == [shown, "gari"]
    expect tab.texts(css(".rare-finds li > *")) == [shown, "Ane"]
    expect rows_of(tab, ".every-word")
      == ["{shown} | Accepted | Ane | 1 | 1", "gari | Accepted | Ane, Ben | 2 | 0"]
    tab.type(css(".every-word input[type=search]"), "kantx")
    expect tab.texts(css(".every-word .word")) == ["kantari"]
  })
}

// ## On the page

fn pick_main(tab: BrowserTab, word: Str, main: Str) {
  tab.click("{word}: Same as")
  tab.click(css("[role=option] .word", text: main))
}

fn type_main(tab: BrowserTab, word: Str, typed: Str) {
  tab.click("{word}: Same as")
  tab.type("Main spelling", typed)
  tab.press("enter")
}

fn waiting(tab: BrowserTab) -> List<Text> { tab.texts(css(".sheet .word")) }

test "the teacher marks joins, reloads and saves, and each word then has one row"
    with scenarios, test_tabs {
  play(() => {
    Otza { school, id, unai, .. } = otza_round()
    tab = school.teacher.open_tab("/rounds/{id}")
    tab.click("biotza: Accepted")
    pick_main(tab, "biotza", "bihotza")
    pick_main(tab, "otza", "hotza")
    pick_main(tab, "izotza", "hotza")
    for word in ["arrotza", "bihotza", "hotza", "izotza"] { tab.click("{word}: Accepted") }
    tab.reload()
    expect tab.is_visible("6 of 6 marked")
    expect tab.texts(css(".sheet .same-as")) == ["Same as bihotza", "Same as hotza"]

    tab.click("Save rulings")
    expect tab.is_visible("Accept 4, refuse 0 and join 2?")
    tab.click("Make it final")
    expect rows_of(tab, ".every-word") == [
      "arrotza | Accepted | Leire | 1 | 3",
      "izotza | Accepted | Ane | 1 | 3",
      "hotza (with otza) | Accepted | Ben, Unai | 2 | 2",
      "bihotza (with biotza) | Accepted | Ane, Ben, Unai | 3 | 1",
    ]
    expect rows_of(tab, ".standings")
      == ["1. Ane | 2 | 1 | 4", "2. Ben | 2 | 0 | 3", "2. Leire | 1 | 1 | 3", "2. Unai | 2 | 0 | 3"]
    expect not (tab.stored(:unsent, "marks") else "").contains("otza")
    expect unai.send(Server.lists.mine(id)).map(own => own.word) == ["bihotza", "biotza", "otza"]
  })
}

test "a typed main spelling is on the sheet for as long as a word is joined to it"
    with scenarios, test_tabs {
  play(() => {
    school = new_school()
    (ane, leire) = (school.student("Ane"), school.student("Leire"))
    id = school.closed_round(
      [(copy ane, "biotza"), (school.student("Ben"), "bi-hotza"), (copy leire, "izotza")],
      ending: "otza",
    )

    tab = school.teacher.open_tab("/rounds/{id}")
    type_main(tab, "biotza", "Bihotza")
    expect waiting(tab) == ["bi-hotza", "biotza", "bihotza", "izotza"]
    expect tab.is_disabled("bihotza: Same as")
    tab.click("bihotza: Off theme")
    tab.click("biotza: Same as")
    expect waiting(tab) == ["bi-hotza", "biotza", "izotza"] and tab.is_visible("0 of 3 marked")

    type_main(tab, "biotza", "Bihotza")
    expect tab.is_visible("1 of 4 marked")
    pick_main(tab, "bi-hotza", "bihotza")
    for word in ["bihotza", "izotza"] { tab.click("{word}: Accepted") }
    tab.click("Save rulings")
    expect tab.is_visible("Accept 2, refuse 0 and join 2?")
    tab.click("Make it final")

    expect outcome(school, id).places() == ["1. Leire 2", "2. Ane 1", "2. Ben 1"]
    expect ane.send(Server.books.mine()).chapters[0].words.map(it => it.word) == ["bihotza"]
    expect leire.send(Server.books.mine()).chapters[0].to_learn == ["bihotza"]
  })
}

test "the teacher is told why a main spelling won't do, and keeps their marks"
    with scenarios, test_tabs {
  play(() => {
    Otza { school, id, .. } = otza_round()
    school.teacher.send(joining(id, "biotza=bihotza", accepted: "bihotza"))
    tab = school.teacher.open_tab("/rounds/{id}")
    expect tab.is_visible("2 of 6 words ruled on")
    expect tab.texts(css(".ruled .badge")) == ["Accepted", "Same as bihotza"]

    tab.click("otza: Same as")
    expect tab.texts(css("[role=option]")) == ["arrotza", "bihotza", "hotza", "izotza"]
    tab.type("Main spelling", "HOTZA")
    expect tab.texts(css("[role=option]")) == ["hotza", "bihotza"]
    tab.type("Main spelling", "ihzotza")
    expect tab.texts(css("[role=option]")) == ["ihzotza As typed", "izotza"]
    tab.type("Main spelling", "ho tza")
    tab.press("enter")
    expect tab.has_text(css("dialog"), "A main spelling has to be a single word.")
    tab.click("Cancel")
    expect tab.is_visible("0 of 4 marked")

    pick_main(tab, "otza", "hotza")
    tab.click("arrotza: Accepted")
    tab.click("Save rulings")
    tab.click("Make it final")
    expect tab.screen().contains(unruled_main("hotza")) and tab.is_visible("2 of 4 marked")
    expect saved(school, id) == ["bihotza accepted", "biotza=bihotza"]
  })
}

test "marks that were made before there were joins are still there" with scenarios, test_tabs {
  play(() => {
    Otza { school, id, .. } = otza_round()
    tab = school.teacher.open_tab("/rounds/{id}")
    tab.store(:unsent, "marks", `{"by_round":{"` + id + `":{"otza":"off_theme"}}}`)
    tab.reload()
    expect tab.attribute("otza: Off theme", "aria-pressed") == "true"
  })
}

// The teacher's page, for a closed round in which Ane has written these words.
fn sheet_of(words: Str, ending: Str) -> (School, Text, BrowserTab) {
  school = new_school()
  id = school.closed_round([(school.student("Ane"), words)], ending: ending, word_limit: 30)
  (school, id, school.teacher.open_tab("/rounds/{id}"))
}

// Each look-alike that's named, as in "ari: hari".
fn look_alikes(tab: BrowserTab) -> List<Text> {
  var named = List<Text>()
  for row, word in waiting(tab) {
    for other in tab.texts(css(".sheet li:nth-child({row + 1}) .look-alikes button")) {
      named.push("{word}: {other}")
    }
  }

  named
}

test "look-alikes name each other, are left for the teacher, and are joined with one press"
    with scenarios, test_tabs {
  play(() => {
    (school, id, tab) = sheet_of("ari gari hari kantari kan-tari kántari nabari ñabari", "ari")
    expect look_alikes(tab) == [
      "ari: hari",
      "hari: ari",
      "kan-tari: kantari",
      "kan-tari: kántari",
      "kantari: kan-tari",
      "kantari: kántari",
      "kántari: kan-tari",
      "kántari: kantari",
    ]

    tab.click("Accept the rest in -ari")
    expect tab.texts(css(".sheet li:has([aria-pressed=true]) .word"))
      == ["gari", "nabari", "ñabari"]
    for word in ["ari", "hari", "kantari"] { tab.click("{word}: Accepted") }
    for word in ["kan-tari", "kántari"] { tab.click("{word}: Same as kantari") }
    tab.click("Save rulings")
    expect tab.is_visible("Accept 6, refuse 0 and join 2?")
    tab.click("Make it final")
    expect tab.texts(css(".every-word .word"))
      == ["ari", "gari", "hari", "kantari", "nabari", "ñabari"]
    expect outcome(school, id).words[3].joined == ["kan-tari", "kántari"]
  })
}

test "a look-alike that's already joined leads to its main spelling" with scenarios, test_tabs {
  play(() => {
    (school, id, tab) = sheet_of("biotza bi-hotza", "otza")
    school.teacher.send(joining(id, "biotza=bihotza", accepted: "bihotza"))
    tab.reload()
    expect look_alikes(tab) == ["bi-hotza: biotza"] and tab.is_disabled("Accept the rest in -otza")
    tab.click("bi-hotza: Same as biotza")
    expect tab.texts(css(".sheet .same-as")) == ["Same as bihotza"]
    tab.click("Save rulings")
    tab.click("Make it final")
    expect outcome(school, id).words.map(line => line.joined.join(" ")) == ["bi-hotza biotza"]
  })
}

test "a word with many look-alikes names a few, and the rest when asked" with scenarios, test_tabs {
  play(() => {
    (_, _, tab) = sheet_of("ari hari ahri arhi arih a-ri ar-i ári arí", "ari")
    expect look_alikes(tab).filter(named => named.starts_with("ari: ")).last() == "ari: and 2 more"
    tab.click("ari: All look-alikes")
    expect look_alikes(tab).count(named => named.starts_with("ari: ")) == 8
    tab.click("ari: Same as hari")
    expect tab.is_visible("1 of 9 marked")
  })
}

test "a sheet of 200 words can be ruled on with a phone" with scenarios, test_tabs {
  set_time_limit(2m)
  play(() => {
    school = new_school()
    id = school.round(ending: "otza", word_limit: 30)
    stems = "b d g k l m n p r s".words()
      .list()
      .flat_map(first => ["a", "e", "i", "o"].flat_map(vowel => {
        ["l", "n", "r", "s", "z"].map(last => "{first}{vowel}{last}otza")
      }))

    long = "{"txalaparta".repeat(3)}tarrotza"
    words = stems[..196] + ["otza", "hotza", copy long, "h{long}"]
    for i, list in words.chunks(30) {
      school.student("Student{i}").send(Server.lists.add(id, list.join(" ")))
    }

    school.close(id)
    tab = school.teacher.open_tab("/rounds/{id}")
    tab.resize(360, 740)
    tab.click("Accept the rest in -otza")
    expect tab.is_visible("196 of 200 marked")

    // Each word that's left is brought to where the teacher can see it, clear of the bar.
    for (word, choice) in [
      ("hotza", "Accepted"),
      ("h{long}", "Same as {long}"),
      ("otza", "Same as hotza"),
      (copy long, "Accepted"),
    ] {
      tab.click("First unmarked")
      row = tab.bounding_boxes(css(".sheet .unmarked"))[0]
      expect tab.is_focused("{word}: Accepted")
      expect row.y >= 0 and row.y + row.height <= tab.bounding_box(css(".save-bar")).y
      tab.click("{word}: {choice}")
    }

    expect tab.is_disabled("First unmarked") and not tab.overflows_horizontally(css("html"))
    tab.click("balotza: Same as")
    expect not tab.overflows_horizontally(css("[role=listbox]"))
    tab.type("Main spelling", "Balhotza")
    tab.press("enter")
    tab.click("balhotza: Accepted")
    tab.click("Save rulings")
    expect tab.is_visible("Accept 198, refuse 0 and join 3?")
    tab.click("Make it final")
    expect outcome(school, id).words.size == 198
  })
}

import calls { Edit }
import test_tabs { css }
import server/scenarios { TestClient, becomes_true, kill, start }
import ./account { signed_up }
import ./joins { Otza, otza_round }
import ./lists
import ./main { play }
import ./rulings { Join, Ruling }
import ./school { School, joining, new_school, ruling_on, rows_of }

// Four students take part, and Iker doesn't. Only "mendi" is left to rule on. Returns the round's
// id, and Ane.
fn nearly_ruled(school: School) -> (Text, TestClient) {
  (ane, _) = (school.student("Ane"), school.student("Iker"))
  id = school.closed_round([
    (copy ane, "Kantari dantzari mendi txalapartari"),
    (school.student("Unai"), "KANTARI dantzari"),
    (school.student("Jon"), "kantari dantzari ehiztari edari"),
    (school.student("Leire"), "mendi kantari"),
  ])

  school.teacher.send(ruling_on(id, "kantari dantzari txalapartari ehiztari", :accepted))
  school.teacher.send(ruling_on(id, "edari", :off_theme))
  (id, ane)
}

test "a student's screen shows every score, but only after the last ruling"
    with scenarios, test_tabs {
  play(() => {
    school = new_school()
    (id, ane) = nearly_ruled(school)
    tab = ane.open_tab("/rounds/{id}")
    expect tab.is_visible("Your teacher is ruling") and not tab.received_text().contains("ehiztari")
    for member in [copy ane, copy school.teacher] {
      expect member.send(Server.results.of_round(id)) is none
    }

    school.teacher.send(ruling_on(id, "mendi", :no_rhyme))
    expect becomes_true(2s, () => tab.texts(css(".stats dd")) == ["4", "1 of 4", "3", "1"])
    expect tab.texts(css(".own-words .word")) == ["txalapartari", "dantzari", "kantari", "mendi"]
    expect tab.texts(css(".own-words small"))
      == ["Only you", "You and 2 others", "You and 3 others", "You and 1 other"]
    expect tab.texts(css(".own-words strong, .own-words .badge"))
      == ["+3", "+1", "+0", "Doesn't rhyme"]
    expect tab.texts(css(".rare-finds span.word, .rare-finds small"))
      == ["ehiztari", "Jon", "txalapartari", "Ane"]
    expect rows_of(tab, ".standings") == [
      "1. Ane You | 3 | 1 | 4",
      "1. Jon | 3 | 1 | 4",
      "3. Unai | 2 | 0 | 1",
      "4. Leire | 1 | 0 | 0",
    ]
    expect tab.count(css(`.bar[style*="100%"]`)) == 2 and tab.count(css(`.bar[style*="25%"]`)) == 1
    expect rows_of(tab, ".every-word") == [
      "ehiztari | Accepted | Jon | 1 | 3",
      "txalapartari | Accepted | Ane | 1 | 3",
      "dantzari | Accepted | Ane, Jon, Unai | 3 | 1",
      "kantari | Accepted | Ane, Jon, Leire, Unai | 4 | 0",
      "edari | Off theme | Jon | 1 | 0",
      "mendi | Doesn't rhyme | Ane, Leire | 2 | 0",
    ]
  })
}

test "scores stay the same when students come and go, and after a restart" with scenarios {
  play(() => {
    school = new_school()
    (id, ane) = nearly_ruled(school)
    school.teacher.send(ruling_on(id, "mendi", :no_rhyme))
    before = ane.send(Server.results.of_round(id))
    school.remove("Leire")
    _ = school.student("Miren")
    kill()
    start([])
    expect before is not none and ane.send(Server.results.of_round(id)) == before
    expect signed_up("Mal").send(Server.results.of_round(id)) fails e and e.kind is :not_found
  })
}

test "results have people's present names, and only a round's keep a removed student"
    with scenarios {
  play(() => {
    school = new_school()
    (ane, ben, unai) = (school.student("Ane"), school.student("Ben"), school.student("Unai"))
    id = school.play_round([(ane, "gari"), (ben, "gari sari opari"), (copy unai, "gari edari")])
    school.remove("Ben")
    _ = unai.send(Server.account.rename(Edit.of("Unai", "Aitor")))

    expect school.places_in(id) == ["1. Ben 4", "2. Aitor 2", "3. Ane 0"]
    expect school.words_in(id).last() == "gari accepted 0: Aitor, Ane, Ben"
    overall = school.teacher.send(Server.results.of_class(school.class_id))
    expect overall.map(row => "{row.place}. {row.name} {row.points}") == ["1. Aitor 2", "2. Ane 0"]
  })
}

test "a round that nobody took part in says so" with scenarios, test_tabs {
  play(() => {
    school = new_school()
    id = school.closed_round([])
    expect school.teacher.open_tab("/rounds/{id}").is_visible("Nobody took part in this round.")
  })
}

test "a class's standings add up its scored rounds, and no others" with scenarios, test_tabs {
  play(() => {
    school = new_school()
    (ane, jon, unai) = (school.student("Ane"), school.student("Jon"), school.student("Unai"))
    _ = school.student("Iker")
    tab = jon.open_tab("{school.address()}?part=standings")
    expect tab.is_visible("The standings begin when the first round is scored.")

    _ = school.play_round([(copy ane, "gari sari"), (copy jon, "gari"), (unai, "hari")])
    _ = school.play_round(
      [(copy ane, "mendi"), (copy jon, "opari edari afari")],
      theme: "Food",
      refused: "mendi",
    )
    unfinished =
      school.closed_round([(copy ane, "ugari nabari"), (copy jon, "gari")], theme: "Love")
    school.teacher.send(ruling_on(unfinished, "ugari nabari", :accepted))
    school.remove("Unai")

    tab.reload()
    expect rows_of(tab, ".standings")
      == ["1. Jon You | 2 | 4 | 3 | 4", "2. Ane | 2 | 2 | 1 | 3", "3. Iker | 0 | 0 | 0 | 0"]
    (whole, number) =
      (tab.bounding_box(css(".standings")), tab.bounding_boxes(css(".points strong"))[0])
    expect number.x + number.width <= whole.x + whole.width

    tab.visit("/")
    expect tab.texts(css(".round-card h3")) == ["Love", "Food"]
  })
}

test "someone whose only word is refused still takes part" with scenarios {
  play(() => {
    school = new_school()
    written: [(TestClient, Str)] = [
      (school.student("Ane"), "gari sari"),
      (school.student("Ben"), "gari"),
      (school.student("Mal"), "xxx"),
    ]

    id = school.play_round(written, refused: "xxx")
    outcome = school.results_of(id)
    expect outcome.words.map(line => "{line.word} {line.points}") == ["sari 2", "gari 1", "xxx 0"]
    expect outcome.standings.map(row => "{row.name} {row.points}") == ["Ane 3", "Ben 1", "Mal 0"]
  })
}

// ## Joined spellings

test "a join takes its main spelling's ruling, and the scores wait for the last one"
    with scenarios {
  play(() => {
    Otza { school, id, ane, unai } = otza_round()
    accepted = ["arrotza", "bihotza", "izotza"].map(word => Ruling { word, verdict: :accepted })
    school.teacher.send(
      Server.rulings.save(id, accepted + [Ruling { word: "hotza", verdict: :off_theme }], joins: [
        Join { word: "biotza", main: "bihotza" },
      ])
    )

    expect school.stage_of(id) is :closed and ane.send(Server.results.of_round(id)) is none

    school.teacher.send(joining(id, "otza=hotza"))
    expect school.words_in(id) == [
      "arrotza accepted 3: Leire",
      "izotza accepted 3: Ane",
      "bihotza accepted 1: Ane, Ben, Unai",
      "hotza off_theme 0: Ben, Unai",
    ]
    expect school.results_of(id).words.map(line => line.finder_count) == [1, 1, 3, 2]
    expect school.places_in(id) == ["1. Ane 4", "2. Leire 3", "3. Ben 1", "3. Unai 1"]
    expect unai.send(Server.lists.mine(id)).map(own => own.word) == ["bihotza", "biotza", "otza"]
  })
}

test "the results show joined spellings beside their main one, and a search finds them"
    with scenarios, test_tabs {
  play(() => {
    school = new_school()
    (ane, ben) = (school.student("Ane"), school.student("Ben"))
    id = school.closed_round([(copy ane, "kantxari kántari cantari gari"), (ben, "gari")])
    school.teacher.send(
      joining(id, "kantxari=kantari cantari=kantari kántari=kantari", accepted: "kantari gari")
    )

    tab = ane.open_tab("/rounds/{id}")
    shown = "kantari (with cantari, kántari, kantxari)"
    expect tab.texts(css(".stats dd")) == ["1", "1 of 2", "2", "1"]
    expect tab.texts(css(".own-words div > span")) == [shown, "gari"]
    expect tab.texts(css(".rare-finds li > *")) == [shown, "Ane"]
    expect rows_of(tab, ".every-word")
      == ["{shown} | Accepted | Ane | 1 | 1", "gari | Accepted | Ane, Ben | 2 | 0"]
    tab.type(css(".every-word input[type=search]"), "kantx")
    expect tab.texts(css(".every-word .word")) == ["kantari"]
  })
}

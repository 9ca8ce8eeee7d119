import tasks
import test_tabs { BrowserTab, css }
import server/scenarios { TestClient, becomes_true, wait }
import ./lists
import ./main { play }
import ./results
import ./school { School, joining, new_school, nine_o_clock, ruling_on, second_school }
import ./students

data Group { school: School, ane: TestClient, ben: TestClient, unai: TestClient, leire: TestClient }

// Maite's class, with two finished rounds in -otza.
fn after_two_rounds() -> Group {
  school = new_school()
  (ane, ben) = (school.student("Ane"), school.student("Ben"))
  (unai, leire) = (school.student("Unai"), school.student("Leire"))
  first = school.closed_round(
    [
      (copy ane, "bihotza izotza"),
      (copy ben, "bihotza hotza"),
      (copy unai, "biotza"),
      (copy leire, "arrotza poza"),
    ],
    ending: "otza",
  )

  school.teacher.send(ruling_on(first, "poza", :no_rhyme))
  school.teacher.send(joining(first, "biotza=bihotza", accepted: "bihotza izotza hotza arrotza"))
  _ = school.play_round(
    [(copy ben, "bihotza izotza"), (copy leire, "bihotza otza")],
    ending: "otza",
  )
  Group { school, ane, ben, unai, leire }
}

// The count beside each word on a student's list.
fn counts(student: TestClient, round_id: Str) -> List<Int> {
  student.send(Server.lists.mine(round_id)).map(own => own.classmate_count)
}

fn counts_after_adding(student: TestClient, round_id: Str, words: Str) -> List<Int> {
  student.send(Server.lists.add(round_id, words))
  counts(student, round_id)
}

test "joined spellings are one word for their round alone, and look-alikes aren't" with scenarios {
  play(() => {
    Group { school, ane, .. } = after_two_rounds()
    third = school.round(ending: "otza")
    expect counts_after_adding(ane, third, "biotza bi-hotza") == [2, 0]
    expect counts_after_adding(ane, third, "bihotza") == [2, 0, 3]
  })
}

test "a join reaches a typed main spelling and those beside it, but not through another round"
    with scenarios {
  play(() => {
    school = new_school()
    (ane, ben, unai) = (school.student("Ane"), school.student("Ben"), school.student("Unai"))
    _ = school.play_round(
      [(copy ane, "bi-hotza"), (copy ben, "biotza bíhotza")],
      joined: "bi-hotza=bihotza biotza=bihotza bíhotza=bihotza",
    )
    _ = school.play_round([(copy unai, "bihotza")], joined: "bihotza=bihotsa")
    expect counts_after_adding(ane, school.round(), "bihotza bi-hotza bihotsa") == [2, 1, 1]
  })
}

test "a removed classmate still counts, and a newcomer counts everyone" with scenarios {
  play(() => {
    Group { school, ane, .. } = after_two_rounds()
    third = school.round(ending: "otza")
    school.remove("Ben")
    expect counts_after_adding(ane, third, "bihotza") == [3]
    expect counts_after_adding(school.student("Iker"), third, "bihotza") == [4]
  })
}

test "a student's other classes don't count" with scenarios {
  play(() => {
    Group { school, ane, ben, .. } = after_two_rounds()
    other = second_school(ane)
    third = school.round(ending: "otza")
    jon = other.student("Jon")
    _ = other.play_round([(copy jon, "zorrotza")], ending: "otza")
    expect counts_after_adding(ane, third, "zorrotza") == [0]

    new_round = other.round(ending: "tza")
    expect counts_after_adding(ane, new_round, "bihotza zorrotza") == [0, 1]

    // Nor do they once a classmate is in both, whichever round was set first.
    _ = ben.send(Server.students.join(other.code()))
    _ = jon.send(Server.students.join(school.code()))
    expect counts(ane, new_round) == [0, 1]
    expect counts_after_adding(ane, school.round(ending: "otza"), "zorrotza") == [0]
  })
}

test "a round that was set later doesn't count, even if it finished first" with scenarios {
  play(() => {
    Group { school, ane, ben, .. } = after_two_rounds()
    third = school.round(ending: "otza")
    _ = school.play_round([(copy ben, "zorrotza")], ending: "otza")
    expect counts_after_adding(ane, third, "zorrotza") == [0]
  })
}

test "an earlier round counts once it closes, and its joins once it's scored" with scenarios {
  play(() => {
    school = new_school()
    (ane, ben, unai) = (school.student("Ane"), school.student("Ben"), school.student("Unai"))
    (earlier, later) = (school.round(closes_at: nine_o_clock + 1h), school.round())
    ben.send(Server.lists.add(earlier, "kantari gari"))
    unai.send(Server.lists.add(earlier, "kan-tari"))
    expect counts_after_adding(ane, later, "kantari kan-tari gari") == [0, 0, 0]
    wait(1h)
    expect counts(ane, later) == [1, 1, 1]
    school.teacher.send(joining(earlier, "kan-tari=kantari", accepted: "kantari"))
    expect counts(ane, later) == [1, 1, 1]
    school.teacher.send(ruling_on(earlier, "gari", :off_theme))
    expect counts(ane, later) == [2, 2, 1]
  })
}

test "classmates who write at the same time don't count each other's new words" with scenarios {
  play(() => {
    Group { school, ane, ben, unai, leire } = after_two_rounds()
    (third, everyone) = (school.round(ending: "otza"), [ane, ben, unai, leire])
    seen = tasks.map_index(4, i => counts_after_adding(everyone[i], third, "izotza zorrotza"))
    expect seen == [[1, 0], [1, 0], [2, 0], [2, 0]]
  })
}

// ## On the page

fn add(tab: BrowserTab, words: Str) {
  tab.type("New word", words)
  tab.click("Add")
}

// Each word on the list, followed by its warnings and its note.
fn lines_of(tab: BrowserTab) -> List<Text> {
  List.filled_by(tab.count(css(".lines li")), i => {
    tab.texts(css(".lines li:nth-child({i + 1}) > div > *")).join(" | ")
  })
}

test "a note appears as soon as its word is added" with scenarios, test_tabs {
  play(() => {
    Group { school, ane, .. } = after_two_rounds()
    tab = ane.open_tab("/rounds/{school.round(ending: "otza")}")
    for word in ["bihotza", "izotza", "hotza", "zorrotza"] { add(tab, word) }
    expect lines_of(tab) == [
      "bihotza | 3 classmates have used this",
      "izotza | 1 classmate has used this",
      "hotza | 1 classmate has used this",
      "zorrotza",
    ]
    for name in ["Ben", "Unai", "Leire"] { expect not tab.received_text().contains(name) }
  })
}

test "my own use gives no note, and a classmate's refused word does" with scenarios, test_tabs {
  play(() => {
    Group { school, unai, leire, .. } = after_two_rounds()
    third = "/rounds/{school.round(ending: "otza")}"
    (leires, unais) = (leire.open_tab(third), unai.open_tab(third))
    add(leires, "arrotza")
    add(unais, "POZA")
    expect lines_of(leires) == ["arrotza"]
    expect lines_of(unais) == ["poza | May not rhyme | 1 classmate has used this"]
  })
}

test "notes stay until the last ruling, change no score, and fit on a phone beside a warning"
    with scenarios, test_tabs {
  set_time_limit(2m)
  play(() => {
    Group { school, ane, ben, .. } = after_two_rounds()
    third = school.round(ending: "otza")
    tab = ane.open_tab("/rounds/{third}")
    add(tab, "bihotza izotza")
    ben.send(Server.lists.add(third, "bihotza"))
    school.close(third)
    expect becomes_true(2s, () => tab.is_visible("Your teacher is ruling"))
    expect lines_of(tab)
      == ["bihotza | 3 classmates have used this", "izotza | 1 classmate has used this"]
    expect not school.teacher.open_tab("/rounds/{third}").has_text(css("body"), "used this")

    school.teacher.send(ruling_on(third, "bihotza izotza", :accepted))
    outcome = ane.send(Server.results.of_round(third)) else panic("it's scored")
    expect outcome.standings.map(row => "{row.name} {row.points}") == ["Ane 1", "Ben 0"]
    expect becomes_true(2s, () => not tab.has_text(css("body"), "used this"))

    phone = ben.open_tab("/rounds/{school.round(ending: "otza")}")
    phone.resize(360, 740)
    add(phone, "bihotza")
    expect lines_of(phone) == ["bihotza | You lean on this | 3 classmates have used this"]
    boxes = phone.bounding_boxes(css(".lines li > div > *, .lines button"))
    expect boxes.size == 4 and not phone.overflows_horizontally(css("html"))
    for i, box in boxes {
      expect box.x >= 0 and box.x + box.width <= 360
      expect not boxes[..i].any(other => other.overlaps(box))
    }

    phone.click("Remove bihotza")
    expect lines_of(phone).is_empty()
  })
}

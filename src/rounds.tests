import test_tabs { BrowserTab, css }
import server/scenarios { becomes_true, kill, wait }
import ./account { signed_up }
import ./main { play }
import ./roles { Role }
import ./state { Class }
import ./school { new_school, nine_o_clock, ruling_on }
import ./lists

test "a teacher sets a round, changes it and closes it" with scenarios, test_tabs {
  play(() => {
    school = new_school()
    desk = school.student("Ane").open_tab(school.address())
    expect desk.is_visible("Your teacher hasn't set a round yet.")
      and not desk.is_visible("New round")

    tab = school.teacher.open_tab(school.address())
    tab.click("New round")
    tab.type("Ending", "-ARI")
    tab.type("Theme", "Trades")
    tab.click("Open the round")
    expect tab.texts(css(".round-heading p"))
      == ["-ari", "Open Up to 10 words each · set on Mar 1, 2027"]

    tab.click("Change")
    tab.type("Words per student", "5")
    tab.click("In a day")
    tab.click("Save")
    expect tab.has_text(css(".round-heading"), "Up to 5 words each · closes in 1 day")

    desk.click("Trades")
    desk.type("New word", "kantari")
    desk.click("Add")
    desk.visit("/")
    expect desk.is_visible("You have 1 of 5 words")

    tab.click("Close the round")
    tab.click("Close it")
    expect becomes_true(2s, () => desk.texts(css(".round-card .badge")) == ["Awaiting rulings"])
  })
}

test "each mistake in a new round is explained" with scenarios, test_tabs {
  play(() => {
    school = new_school()
    tab = school.teacher.open_tab(school.address())
    tab.click("New round")
    tab.type("Ending", "ari, eri")
    tab.type("Theme", "Trades")
    tab.type("Words per student", "31")
    tab.type("Closing time (optional)", "2027-02-27T10:00")
    tab.click("Open the round")
    expect tab.is_visible("Choose a number from 1 to 30.")
    tab.type("Words per student", "30")
    tab.click("Open the round")
    expect tab.is_visible("Enter one ending, in letters, such as ari.")
    tab.type("Ending", "ari")
    tab.click("Open the round")
    expect tab.is_visible("That time has already passed.")
  })
}

const closing_field = "Closing time (optional)"

// Only a real browser's field can be partly filled in, and measuring it moves the test to Chromium.
fn press_in_closing_field(tab: BrowserTab, keys: Str) {
  _ = tab.bounding_box(closing_field)
  tab.focus(closing_field)
  for key in keys.words() { tab.press(key) }
}

test "None empties a closing date that has no time, and no other field" with scenarios, test_tabs {
  set_time_limit(2m)
  play(() => {
    school = new_school()
    tab = school.teacher.open_tab(school.address())
    tab.click("New round")
    tab.type("Ending", "otza")
    tab.type("Theme", "Winter")
    press_in_closing_field(tab, "0 3 0 5 2 0 2 7")
    tab.click("Open the round")
    expect tab.count(css(".field-error")) == 1 and tab.address() == school.address()

    tab.click("None")
    expect tab.count(css("input:invalid, .field-error")) == 0
    expect ["Ending", "Words per student", "Theme"].map(field => tab.value(field))
      == ["otza", "10", "Winter"]
    tab.click("Open the round")
    expect school.teacher.send(Server.rounds.in_class(school.class_id)).map(round => round.setup)
      == [RoundForm { ending: "otza", theme: "Winter", closes_at: none }]
  })
}

test "None removes a round's closing time after its minutes were erased" with scenarios, test_tabs {
  set_time_limit(2m)
  play(() => {
    school = new_school()
    id = school.round(closes_at: nine_o_clock + 24h)
    tab = school.teacher.open_tab("/rounds/{id}")
    tab.click("Change")
    press_in_closing_field(tab, "tab tab tab tab backspace")
    expect tab.count(css("input:invalid")) == 1

    tab.click("None")
    tab.click("Save")
    expect school.setup_of(id).closes_at is none
  })
}

table Shortcut | label: Str  | length: Duration? {
  soon         | "In 10 min" | 10m
  day          | "In a day"  | 24h
  week         | "In a week" | 168h
  no_time      | "None"      | none
}

// These leave the field empty, partly filled in, or with some other time.
const fumbles: [Str] = [
  "",
  "1",
  "backspace",
  "0 3 0 5 2 0 2 8",
  "tab tab tab tab backspace",
  "0 2 3 1",
]

test "a shortcut decides the closing time, whatever was in its field" with scenarios, test_tabs {
  set_time_limit(5m)
  (shortcut, is_new) = (each(Shortcut.all), each(true, false))
  play(() => {
    school = new_school()
    address = if is_new {
      school.address()
    } else {
      "/rounds/{school.round(closes_at: nine_o_clock + 1h)}"
    }

    tab = school.teacher.open_tab(address)
    tab.click(if is_new { "New round" } else { "Change" })
    tab.type("Ending", "otza")
    tab.type("Theme", "Winter")
    tab.type(closing_field, "2027-04-02T10:00")
    for keys in fumbles {
      press_in_closing_field(tab, keys)
      tab.click(shortcut.label)
      expect tab.count(css("input:invalid")) == 0
      expect tab.value(closing_field).is_empty() == (shortcut.length is none)
    }

    tab.click(if is_new { "Open the round" } else { "Save" })

    // A shortcut rounds up to a whole minute.
    closes_at = shortcut.length.map(length => nine_o_clock + 1m + length)
    expect school.teacher.send(Server.rounds.in_class(school.class_id)).map(round => round.setup)
      == [RoundForm { ending: "otza", theme: "Winter", closes_at }]
    expect not tab.has_text(css("body"), "may not have been saved")
  })
}

test "a round that was set by mistake can be deleted" with scenarios, test_tabs {
  play(() => {
    school = new_school()
    tab = school.teacher.open_tab("/rounds/{school.round()}")
    tab.click("Delete")
    tab.click("Delete it")
    expect tab.address() == school.address() and tab.count(css(".round-card")) == 0
  })
}

test "a round closes at its time, even if the server was down then" with scenarios {
  play(() => {
    school = new_school()
    id = school.round(closes_at: nine_o_clock + 1h)
    wait(58m)
    expect school.stage_of(id) is :open
    is_down = each(false, true)
    if is_down { kill() }
    wait(3m)
    if is_down { scenarios.start([]) }
    expect becomes_true(2s, () => school.stage_of(id) is not :open)
  })
}

// A scene can't hold the job back, so this calls the mutations directly.
test "a round can't be changed or deleted once its time has passed, even if the job is late" {
  var db = State {}
  db.classes.insert("c", Class { name: "Tuesdays", teacher_id: "maite", code: "CODE" })
  setup = Setup { ending: "ari", theme: "Trades", word_limit: 10, closes_at: nine_o_clock }
  db.rounds.insert("r", Round { class_id: "c", setup, opened_at: nine_o_clock - 1h })
  var tx = saved_state.fake_tx("maite", nine_o_clock, Role.teacher.rank())

  no_deadline = Edit.of(form_of(setup), RoundForm { ..form_of(setup), closes_at: none })
  expect change(edit db, edit tx, "r", no_deadline) fails e and "{e}".contains("has closed")
  expect delete(edit db, edit tx, "r") fails e and "{e}".contains("has closed")
}

test "only the teacher runs a round, and only while it's open" with scenarios {
  play(() => {
    school = new_school()
    (ane, outsider, id) = (school.student("Ane"), signed_up("Mal"), school.round())
    form = RoundForm { ending: "ari", theme: "Trades" }
    change = Server.rounds.change(id, Edit.of(form, RoundForm { ..form, theme: "Love" }))
    expect ane.send(Server.rounds.start(school.class_id, form)) fails e and e.kind is :forbidden
    expect ane.send(change) fails e and e.kind is :forbidden
    expect ane.send(Server.rounds.close(id)) fails e and e.kind is :forbidden
    expect ane.send(Server.rounds.delete(id)) fails e and e.kind is :forbidden
    expect outsider.send(Server.rounds.get(id)) fails e and e.kind is :not_found

    for _ in 0..2 { school.close(id) }
    expect school.teacher.send(change) fails e and e.message.contains("has closed")
    expect school.teacher.send(Server.rounds.delete(id)) fails e
      and e.message.contains("has closed")
  })
}

test "each person's first screen says how far a round has got" with scenarios, test_tabs {
  play(() => {
    school = new_school()
    (ane, id) = (school.student("Ane"), school.round())
    ane.send(Server.lists.add(id, "gari sari opari"))
    school.student("Jon").send(Server.lists.add(id, "gari"))
    (board, desk) = (school.teacher.open_tab("/"), ane.open_tab("/"))
    expect board.is_visible("2 lists started") and desk.is_visible("You have 3 of 10 words")
    desk.click("Trades")
    expect desk.is_visible("2 taking part so far")

    school.close(id)
    expect becomes_true(2s, () => board.is_visible("2 lists to rule on"))
  })
}

test "the latest results are of the round that was scored last, though it was set first"
    with scenarios, test_tabs {
  play(() => {
    school = new_school()
    (ane, homework) = (school.student("Ane"), school.round(theme: "Homework"))
    ane.send(Server.lists.add(homework, "gari"))
    _ = school.play_round([(copy ane, "sari")], theme: "Warm-up")
    wait(72h)
    school.close(homework)
    school.teacher.send(ruling_on(homework, "gari", :accepted))
    expect ane.open_tab("/").texts(css(".round-card h3")) == ["Homework"]
  })
}

test "a scored round with no recorded time counts as earlier than any that has one" {
  var db = State {}
  db.classes.insert("c", Class { name: "Tuesdays", teacher_id: "maite", code: "CODE" })
  setup = Setup { ending: "ari", theme: "Trades", word_limit: 10, closes_at: none }
  undated = Round { class_id: "c", setup, opened_at: nine_o_clock - 1h, stage: :scored }
  for id in ["2", "3"] { db.rounds.insert(id, undated) }
  maite = access.writer(saved_state.fake_tx("maite", nine_o_clock, Role.teacher.rank()))
  expect current_ids(db, maite) == ["3"]

  db.rounds.insert("1", Round { ..undated, scored_at: nine_o_clock })
  expect current_ids(db, maite) == ["1"]
}

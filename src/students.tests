import calls { Edit }
import test_tabs { css }
import server/scenarios { becomes_true }
import ./account { email_of, signed_up }
import ./main { play }
import ./school { new_school }
import ./classes
import ./rounds

test "a student joins by a code, and appears on the teacher's screen" with scenarios, test_tabs {
  play(() => {
    school = new_school()
    _ = school.student("Unai")
    (board, tab) = (school.teacher.open_tab(school.address()), signed_up("Ane").open_tab("/"))
    tab.type("Class code", "AAAA-AAAA")
    tab.click("Join the class")
    expect tab.is_visible("No class has that code. Check it with your teacher.")

    tab.type("Class code", board.texts(css(".join-code code"))[0].lower_ascii())
    tab.click("Join the class")
    expect tab.address() == school.address() and tab.is_visible("Taught by Maite · 2 students")
    expect not tab.received_text().contains(school.code())
    board.click("Students")
    expect becomes_true(2s, () => board.texts(css(".roster .name")) == ["Ane", "Unai"])
  })
}

test "a removed student stays out until the teacher lets them back in" with scenarios, test_tabs {
  play(() => {
    school = new_school()
    (ane, jon) = (school.student("Ane"), school.student("Jon"))
    (round_id, board) = (school.round(), school.teacher.open_tab(school.address()))
    board.click("Students")
    board.click("Remove Ane")
    board.click(css("dialog button", text: "Remove"))
    expect board.is_visible("Taught by Maite · 1 student")
    expect jon.send(Server.students.list(school.class_id)).map(it => it.name) == ["Jon"]
    expect ane.send(Server.classes.mine()).is_empty()
    expect ane.send(Server.classes.get(school.class_id)) fails e and e.kind is :not_found
    expect ane.send(Server.students.list(school.class_id)) fails e and e.kind is :not_found
    expect ane.send(Server.rounds.in_class(school.class_id)) fails e and e.kind is :not_found
    expect ane.send(Server.rounds.get(round_id)) fails e and e.kind is :not_found
    expect ane.send(Server.students.join(school.code())) fails e
      and e.message.starts_with("You were removed")

    board.click("Let Ane back in")
    expect ane.send(Server.classes.mine()).size == 1
  })
}

// Two students take the same name, and the teacher removes the first or the last on the roster.
fn remove_a_namesake(name: account.UserName, is_first: Bool) {
  play(() => {
    school = new_school()
    accounts = ["Ane", "Mal"]
    pupils = accounts.map(first_name => school.student(first_name))
    for i, pupil in pupils {
      _ = pupil.send(Server.account.rename(Edit.of(accounts[i], name)))
    }

    board = school.teacher.open_tab("{school.address()}?part=students")
    questions = [1, 2].map(row => {
      board.click(css(".roster li:nth-child({row}) button"))
      question = board.texts(css("dialog"))
      board.click("Cancel")
      question
    })

    expect questions[0] != questions[1]

    board.click(css(".roster li:{if is_first { "first" } else { "last" }}-child button"))
    is_named = accounts.map(first_name => board.has_text(css("dialog p"), email_of(first_name)))
    board.click(css("dialog button", text: "Remove"))
    expect is_named.count(it => it) == 1
    expect pupils.map(pupil => pupil.send(Server.classes.mine()).is_empty()) == is_named

    // The screen may be on show for its code.
    for email in accounts.map(first_name => email_of(first_name)) {
      expect board.screen().contains(email) == name.contains(email)
    }
  })
}

test "the question gives the address of the student who is then removed, whatever their name" (
  name: account.UserName,
  is_first: Bool,
) with scenarios, test_tabs {
  set_time_limit(2m)
  remove_a_namesake(name, is_first)
}

test "a name can't pass for a classmate's, or for the address in that question"
    with scenarios, test_tabs {
  remove_a_namesake(each("Ane", "@example.com", "ane@example.com"), each(true, false))
}

test "joining twice is harmless, and a teacher can't join their own class" with scenarios {
  play(() => {
    school = new_school()
    ane = school.student("Ane")
    expect ane.send(Server.students.join(school.code())) == school.class_id
    expect ane.send(Server.classes.mine()).map(it => it.student_count) == [1]
    expect school.teacher.send(Server.students.join(school.code())) fails e and e.kind is :forbidden
  })
}

test "a code can be pasted with plenty of space around it, but not a whole book" with scenarios {
  play(() => {
    (school, ane) = (new_school(), signed_up("Ane"))
    expect ane.send(Server.students.join(school.code().pad_end(201))) fails e
      and e.message == "That's too long to be a code."
    expect ane.send(Server.students.join(school.code().pad_end(200))) == school.class_id
  })
}

test "only the teacher removes a student or lets one back in" with scenarios {
  play(() => {
    school = new_school()
    ane = school.student("Ane")
    (class_id, ane_id) = (school.class_id, school.student_id("Ane"))
    call =
      each(Server.students.remove(class_id, ane_id), Server.students.let_back_in(class_id, ane_id))
    expect ane.send(call) fails e and e.kind is :forbidden
    expect signed_up("Mal").send(call) fails e and e.kind is :not_found
    expect school.teacher.send(Server.students.let_back_in(class_id, "nobody")) fails e
      and e.kind is :not_found
  })
}

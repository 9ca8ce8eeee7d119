import tasks
import test_tabs { css }
import server/scenarios { TestClient, becomes_true, checkpoint, kill, start, wait }
import ./account { signed_up }
import ./main { play }
import ./school { new_school, nine_o_clock }
import ./students
import ./rulings

fn words_of(student: TestClient, round_id: Str) -> List<Text> {
  student.send(Server.lists.mine(round_id)).map(own => own.word)
}

test "a student writes a list, and is told of each mistake" with scenarios, test_tabs {
  play(() => {
    school = new_school()
    tab = school.student("Ane").open_tab("/rounds/{school.round(word_limit: 4)}")
    expect tab.is_visible("Add a word to take part.")
    for (typed, answer) in [
      ("Kantari", "1 of 4"),
      ("KANTARI", "“kantari” is already on your list. A word counts once, whatever its capitals."),
      (",", "Type a word first."),
      ("nagi, mendi, kantari", "3 of 4"),
      ("gari sari", "That's 2 new words, and your list has room for 1."),
      ("gari", "4 of 4"),
      ("sari", "Your list is full. Remove a word to make room."),
    ] {
      tab.type("New word", typed)
      tab.click("Add")
      expect tab.is_visible(answer)
    }

    expect tab.texts(css(".lines .word b")) == ["ari", "agi", "", "ari"]
    expect tab.texts(css(".lines .badge")) == ["Same sound family", "May not rhyme"]
    tab.click("Remove mendi")
    tab.click("Add")
    expect tab.texts(css(".lines .word")) == ["kantari", "nagi", "gari", "sari"]
  })
}

test "the teacher sees who has started, and none of their words" with scenarios, test_tabs {
  play(() => {
    school = new_school()
    (jon, ane, id) = (school.student("Jon"), school.student("Ane"), school.round())
    board = school.teacher.open_tab("/rounds/{id}")
    ane.send(Server.lists.add(id, "kantari"))
    jon.send(Server.lists.add(id, "dantzari"))
    expect becomes_true(2s, () => board.is_visible("2 of 2 have started"))

    jon.send(Server.lists.remove(id, "dantzari"))
    expect becomes_true(2s, () => board.is_visible("1 of 2 has started"))
    expect board.texts(css(".turnout strong")) == ["Ane", "Jon"]
    expect board.texts(css(".turnout .status")) == ["Has started", "Not yet"]
    expect not board.received_text().contains("kantari")
    expect jon.send(Server.lists.turnout(id)) fails e and e.kind is :forbidden
  })
}

// Whoever runs the server is often the teacher.
test "no word reaches the log, whether it's taken or refused" with scenarios {
  play(() => {
    school = new_school()
    (ane, id, since) = (school.student("Ane"), school.round(word_limit: 1), checkpoint())
    typed = ["kantari", "kantari", "kantari4", "kantari-ari"]
    expect typed.map(words => ane.post_call(Server.lists.add(id, words)).status())
      == [200, 400, 400, 400]
    ane.send(Server.lists.remove(id, "kantari"))
    wait(1m)
    expect since.was_logged("/_calls/lists/add") and since.places_reached("kantari").is_empty()
  })
}

test "a word is added once, whatever the network does" with scenarios, test_tabs {
  play(() => {
    school = new_school()
    tab = school.student("Ane").open_tab("/rounds/{school.round()}")
    tab.type("New word", "kantari")
    tab.set_network(each(:lost_request(1), :lost_reply(1), :repeat(5s)))
    tab.click("Add")
    wait(45s)
    expect tab.texts(css(".lines .word")) == ["kantari"] and tab.value("New word") == ""
    expect not tab.has_text(css("body"), "already on your list")
  })
}

test "the next word can be typed while a slow one is being saved" with scenarios, test_tabs {
  play(() => {
    school = new_school()
    tab = school.student("Ane").open_tab("/rounds/{school.round()}")
    tab.set_network(:late_request(2s))
    tab.type("New word", "kantari")
    tab.click("Add")
    tab.type("New word", "dantz")
    wait(10s)
    expect tab.texts(css(".lines .word")) == ["kantari"] and tab.value("New word") == "dantz"
  })
}

test "a word that arrives after closing is refused, with the reason" with scenarios, test_tabs {
  play(() => {
    school = new_school()
    (ane, id) = (school.student("Ane"), school.round())
    ane.send(Server.lists.add(id, "kantari"))
    tab = ane.open_tab("/rounds/{id}")
    tab.type("New word", "dantzari")
    tab.set_network(:late_request(2s))
    tab.click("Add")
    school.close(id)
    wait(10s)
    expect tab.has_text(css("body"), "This round has closed, so your list can't be changed.")
    expect tab.texts(css(".lines .word")) == ["kantari"] and not tab.is_visible("Remove kantari")
    expect ane.send(Server.lists.remove(id, "kantari")) fails e and e.message.contains("has closed")
  })
}

test "only a student of the class writes a list, and only in time" with scenarios {
  play(() => {
    school = new_school()
    (ane, id) = (school.student("Ane"), school.round(closes_at: nine_o_clock + 1h))
    expect school.teacher.send(Server.lists.add(id, "gari")) fails e and e.kind is :forbidden
    expect signed_up("Mal").send(Server.lists.add(id, "gari")) fails e and e.kind is :not_found
    wait(1h)
    expect ane.send(Server.lists.add(id, "gari")) fails e and e.message.contains("has closed")
  })
}

test "words that are sent at once can't overfill a list" with scenarios {
  play(() => {
    school = new_school()
    (ane, id) = (school.student("Ane"), school.round(word_limit: 3))
    sent = ["gari", "GARI", "sari", "lari", "hari", "kantari"]
    replies = tasks.map_index(sent.size, i => ane.post_call(Server.lists.add(id, sent[i])))
    expect replies.count(reply => reply.status() == 200) == 3
    expect Set.of(words_of(ane, id)).size == 3
  })
}

test "when words race with closing, just those that were taken count" with scenarios {
  close_at = each(0..4)
  play(() => {
    school = new_school()
    (ane, id) = (school.student("Ane"), school.round())
    words = ["gari", "hari", "lari", "sari"]
    replies = tasks.map_index(words.size, i => {
      if i == close_at { school.close(id) }
      ane.post_call(Server.lists.add(id, words[i]))
    })

    var taken = List<Text>()
    for i, reply in replies {
      if reply.status() == 200 { taken.push(words[i]) } else { expect reply.contains("has closed") }
    }

    expect not taken.has(words[close_at])
    expect school.teacher.send(Server.rulings.sheet(id)).map(line => Text(line.word)) == taken
  })
}

test "a word is saved once, even if the server crashes or its disk fails" with scenarios {
  play(() => {
    school = new_school()
    (ane, id) = (school.student("Ane"), school.round())
    same_call = ane.with_header("idempotency-key", "first-word")
    _ = simulate(() => same_call.post_call(Server.lists.add(id, "gari")))
    same_call.send(Server.lists.add(id, "gari"))
    kill()
    start([])
    expect words_of(ane, id) == ["gari"]
  })
}

test "removing a student discards their open lists, and keeps their closed ones" with scenarios {
  play(() => {
    school = new_school()
    (ane, earlier, current) = (school.student("Ane"), school.round(), school.round())
    for id in [copy earlier, copy current] { ane.send(Server.lists.add(id, "gari")) }
    school.close(earlier)
    school.remove("Ane")
    expect ane.send(Server.lists.add(current, "sari")) fails e and e.kind is :not_found
    school.teacher.send(Server.students.let_back_in(school.class_id, school.student_id("Ane")))
    expect words_of(ane, earlier) == ["gari"] and words_of(ane, current).is_empty()
  })
}

test "a student is warned of a word that they lean on, as they write it" with scenarios, test_tabs {
  play(() => {
    school = new_school()
    (ane, jon) = (school.student("Ane"), school.student("Jon"))
    for words in ["kantari gari", "Kantari gari", "KANTARI sari"] {
      _ = school.play_round([(copy ane, words), (copy jon, "gari sari")])
    }

    tab = ane.open_tab("/rounds/{school.round()}")
    tab.type("New word", "gari sari kantari")
    tab.click("Add")
    expect tab.texts(css(".lines li:has(.badge) .word")) == ["kantari"]
    expect tab.is_visible("You lean on this")
  })
}

test "signing out of a shared computer hides a list in every tab" with scenarios, test_tabs {
  play(() => {
    school = new_school()
    (ane, id) = (school.student("Ane"), school.round())
    ane.send(Server.lists.add(id, "kantari"))
    tab = ane.open_tab("/rounds/{id}")
    expect tab.has_text(css("body"), "kantari")
    ane.open_tab("/").click("Sign out")
    expect tab.is_visible("Sign in") and tab.count(css(".lines")) == 0
  })
}

test "words of one sound family get the same rhyme warning" with scenarios, test_tabs {
  play(() => {
    school = new_school()
    tab = school.student("Ane").open_tab("/rounds/{school.round(ending: "za")}")
    tab.type("New word", "hotza poza hotsa hotzá motxa bota")
    tab.click("Add")
    expect tab.texts(css(".lines .word, .lines .badge")) == [
      "hotza",
      "poza",
      "hotsa", "Same sound family",
      "hotzá", "Same sound family",
      "motxa", "Same sound family",
      "bota", "May not rhyme",
    ]
  })
}

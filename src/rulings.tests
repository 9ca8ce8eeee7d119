import tasks
import test_tabs { TabStorageArea, css, open_tab }
import server/scenarios { wait }
import server/two_worlds
import ./account { sign_in_by_form }
import ./lists
import ./main { play }
import ./people
import ./school { new_school, ruling_on }

test "the teacher marks each distinct word, corrects a slip, and saves" with scenarios, test_tabs {
  play(() => {
    school = new_school()
    (ane, jon, id) = (school.student("Ane"), school.student("Jon"), school.round())
    ane.send(Server.lists.add(id, "sari Kantari mendi"))
    jon.send(Server.lists.add(id, "KANTARI nagi gari"))
    tab = school.teacher.open_tab("/rounds/{id}")
    tab.click("Close the round")
    tab.click("Close it")
    expect tab.texts(css(".sheet .word")) == ["gari", "kantari", "mendi", "nagi", "sari"]
    expect tab.is_disabled("Save rulings")

    for button in [
      "mendi: Accepted",
      "mendi: Doesn't rhyme",
      "nagi: Off theme",
      "nagi: Off theme",
      "gari: Off theme",
    ] {
      tab.click(button)
    }

    tab.click("Accept the rest in -ari")
    tab.reload()
    expect tab.is_visible("4 of 5 marked")
    tab.click("Save rulings")
    expect tab.is_visible("Accept 2 and refuse 2?")
    tab.click("Make it final")
    expect tab.is_visible("4 of 5 words ruled on") and tab.texts(css(".sheet .word")) == ["nagi"]
    expect tab.texts(css(".ruled .badge")) == ["Off theme", "Accepted", "Doesn't rhyme", "Accepted"]
    expect school.stage_of(id) is :closed

    wait(1s)
    tab.click("nagi: Accepted")
    tab.click("Save rulings")
    tab.click("Make it final")
    expect school.stage_of(id) is :scored
  })
}

test "the teacher signs out halfway through marking, and carries on later"
    with scenarios, test_tabs {
  play(() => {
    school = new_school()
    id = school.closed_round([(school.student("Ane"), "gari sari")])
    tab = school.teacher.open_tab("/rounds/{id}")
    tab.click("gari: Off theme")
    tab.click("Sign out")
    sign_in_by_form(tab, "Maite", "a-password")
    tab.visit("/rounds/{id}")
    expect tab.is_visible("1 of 2 marked")
  })
}

type Interruption = reload | closed_tab | sign_out | lent_computer | expired_session

test "marks stay on the device through any interruption, until they're saved"
    with scenarios, test_tabs {
  set_time_limit(2m)
  interruption = each(Interruption.all)
  play(() => {
    school = new_school()
    id = school.closed_round([(school.student("Ane"), "gari sari")])
    var tab = open_tab("/rounds/{id}")
    sign_in_by_form(tab, "Maite", "a-password")
    tab.click("gari: Off theme")

    match interruption {
      :reload => tab.reload()
      :closed_tab => tab.close()
      :sign_out | :lent_computer => tab.click("Sign out")
      :expired_session => {
        tab.close()
        wait(31 * 24h)
      }
    }

    tab = open_tab("/rounds/{id}")
    if interruption is :lent_computer | :expired_session {
      sign_in_by_form(tab, "Ane", "a-password")
      expect tab.is_visible("Your teacher is ruling") and tab.stored(:unsent, "marks") is none
      tab.click("Sign out")
      tab.visit("/rounds/{id}")
    }

    if tab.is_visible("Sign in") { sign_in_by_form(tab, "Maite", "a-password") }
    expect tab.count(css(".sheet [aria-pressed=true]")) == 1
      and tab.attribute("gari: Off theme", "aria-pressed") == "true"

    tab.click("sari: Accepted")
    tab.click("Save rulings")
    tab.click("Make it final")
    expect tab.is_visible("Every word")
    for area in TabStorageArea.all {
      expect not (tab.stored(area, "marks") else "").contains("ari")
    }
  })
}

test "a ruling is final, and a batch that contradicts one saves nothing" with scenarios {
  play(() => {
    school = new_school()
    id = school.closed_round([(school.student("Ane"), "gari sari")])
    for _ in 0..2 { school.teacher.send(ruling_on(id, "gari", :accepted)) }
    expect school.teacher.send(ruling_on(id, "sari gari", :off_theme)) fails e
      and e.message == "“gari” already has a ruling, which is final. Nothing was saved."
    expect school.teacher.send(ruling_on(id, "sari hari", :accepted)) fails e
      and e.message == "Nobody handed in “hari”."
    expect school.teacher.send(Server.rulings.sheet(id)).map(line => line.verdict)
      == [some(:accepted), none]
  })
}

test "of several rulings that are sent at once, just one stands" with scenarios {
  play(() => {
    school = new_school()
    id = school.closed_round([(school.student("Ane"), "gari")])
    replies = tasks.map_index(
      Verdict.all.size,
      i => school.teacher.post_call(ruling_on(id, "gari", Verdict.all[i])),
    )
    expect replies.count(reply => reply.status() == 200) == 1
    winner = replies.find_where(reply => reply.status() == 200) else never
    expect school.teacher.send(Server.rulings.sheet(id))[0].verdict == Verdict.all[winner]
  })
}

test "only the teacher rules, and only after closing" with scenarios {
  play(() => {
    school = new_school()
    (ane, id) = (school.student("Ane"), school.round())
    ane.send(Server.lists.add(id, "gari"))

    // The answer is the same for a word that's on a list and one that isn't.
    too_early = "The lists are secret until the round closes."
    expect school.teacher.send(Server.rulings.sheet(id)) fails e and e.message == too_early
    for word in ["gari", "sari"] {
      expect school.teacher.send(ruling_on(id, word, :accepted)) fails e and e.message == too_early
    }

    school.close(id)
    expect ane.send(Server.rulings.sheet(id)) fails e and e.kind is :forbidden
    expect ane.send(ruling_on(id, "gari", :accepted)) fails e and e.kind is :forbidden
  })
}

test "a round that nobody took part in needs no rulings" with scenarios {
  play(() => {
    school = new_school()
    id = school.closed_round([])
    expect school.stage_of(id) is :scored
  })
}

// Both worlds have the same words. Two differ only in an accent, which once let their order tell.
test "the teacher can't tell who wrote a word, in what order, or how many did" with scenarios {
  set_time_limit(5m)
  (anes_words, jons_words) = each(
    ("gari sari", "sari andereño andereno"),
    ("andereno andereño sari", "gari sari"),
    ("andereño andereno sari gari", "gari andereño andereno"),
  )

  two_worlds.run(play, worlds => {
    school = new_school()
    (ane, jon, id) = (school.student("Ane"), school.student("Jon"), school.round())
    _ = worlds.secretly_either(
      owner: ane,
      outsiders: [copy school.teacher],
      () => {
        jon.send(Server.lists.add(id, "gari sari"))
        ane.post_call(Server.lists.add(id, "andereño andereno sari"))
      },
      () => {
        jon.send(Server.lists.add(id, jons_words))
        ane.post_call(Server.lists.add(id, anes_words))
      },
    )

    school.close(id)
    school.teacher.send(ruling_on(id, "sari", :accepted))
    _ = school.teacher.post_call(ruling_on(id, "gari hari", :accepted))
    _ = school.teacher.post_call(Server.people.withdraw(school.student_id("Ane")))
  })
}

// Saving rulings, and who may see the sheet. ruling_sheet.tests has its page.
import tasks
import server/scenarios
import server/two_worlds
import ./lists
import ./main { play }
import ./people
import ./school { new_school, ruling_on }

test "a ruling is final, and a batch that contradicts one saves nothing" with scenarios {
  play(() => {
    school = new_school()
    id = school.closed_round([(school.student("Ane"), "gari sari")])
    for _ in 0..2 { school.teacher.send(ruling_on(id, "gari", :accepted)) }
    expect school.teacher.send(ruling_on(id, "sari gari", :off_theme)) fails e
      and e.message == "“gari” already has a ruling, which is final. Nothing was saved."
    expect school.teacher.send(ruling_on(id, "sari hari", :accepted)) fails e
      and e.message == "Nobody handed in “hari”."
    expect school.teacher.send(Server.rulings.sheet(id)).map(line => line.verdict)
      == [some(:accepted), none]
  })
}

test "of several rulings that are sent at once, just one stands" with scenarios {
  play(() => {
    school = new_school()
    id = school.closed_round([(school.student("Ane"), "gari")])
    replies = tasks.map_index(
      Verdict.all.size,
      i => school.teacher.post_call(ruling_on(id, "gari", Verdict.all[i])),
    )
    expect replies.count(reply => reply.status() == 200) == 1
    winner = replies.find_where(reply => reply.status() == 200) else never
    expect school.teacher.send(Server.rulings.sheet(id))[0].verdict == Verdict.all[winner]
  })
}

test "only the teacher rules, and only after closing" with scenarios {
  play(() => {
    school = new_school()
    (ane, id) = (school.student("Ane"), school.round())
    ane.send(Server.lists.add(id, "gari"))

    // The answer is the same for a word that's on a list and one that isn't.
    too_early = "The lists are secret until the round closes."
    expect school.teacher.send(Server.rulings.sheet(id)) fails e and e.message == too_early
    for word in ["gari", "sari"] {
      expect school.teacher.send(ruling_on(id, word, :accepted)) fails e and e.message == too_early
    }

    school.close(id)
    expect ane.send(Server.rulings.sheet(id)) fails e and e.kind is :forbidden
    expect ane.send(ruling_on(id, "gari", :accepted)) fails e and e.kind is :forbidden
  })
}

test "a round that nobody took part in needs no rulings" with scenarios {
  play(() => {
    school = new_school()
    id = school.closed_round([])
    expect school.stage_of(id) is :scored
  })
}

// Both worlds have the same words. Two differ only in an accent, which once let their order tell.
test "the teacher can't tell who wrote a word, in what order, or how many did" with scenarios {
  set_time_limit(5m)
  (anes_words, jons_words) = each(
    ("gari sari", "sari andereño andereno"),
    ("andereno andereño sari", "gari sari"),
    ("andereño andereno sari gari", "gari andereño andereno"),
  )

  two_worlds.run(play, worlds => {
    school = new_school()
    (ane, jon, id) = (school.student("Ane"), school.student("Jon"), school.round())
    _ = worlds.secretly_either(
      owner: ane,
      outsiders: [copy school.teacher],
      () => {
        jon.send(Server.lists.add(id, "gari sari"))
        ane.post_call(Server.lists.add(id, "andereño andereno sari"))
      },
      () => {
        jon.send(Server.lists.add(id, jons_words))
        ane.post_call(Server.lists.add(id, anes_words))
      },
    )

    school.close(id)
    school.teacher.send(ruling_on(id, "sari", :accepted))
    _ = school.teacher.post_call(ruling_on(id, "gari hari", :accepted))
    _ = school.teacher.post_call(Server.people.withdraw(school.student_id("Ane")))
  })
}

// A round's terms are its ending, its theme and its limit. Words are judged by the terms that they
// were written for.
import calls { Edit }
import tasks
import test_tabs { css }
import server/scenarios { wait }
import ./lists
import ./main { play }
import ./rounds { RoundForm }
import ./school { new_school, nine_o_clock }

const are_fixed =
  "Someone has started a list, so the ending, the theme and the number of words are fixed."

const have_changed =
  "The ending, the theme or the number of words has just changed. Check them, and try again."

test "the theme is fixed while anyone has a word, and the closing time isn't" with scenarios {
  play(() => {
    school = new_school()
    (ane, ben, id) = (school.student("Ane"), school.student("Ben"), school.round(theme: "The farm"))
    farm = school.setup_of(id)
    ane.send(Server.lists.add(id, "gari"))
    tomorrow = RoundForm { ..farm, closes_at: nine_o_clock + 24h }
    sea = RoundForm { ..tomorrow, theme: "The sea" }
    expect school.change(id, sea) fails e and e.message == are_fixed
    expect school.setup_of(id) == farm and farm.closes_at is none
    school.change(id, tomorrow)
    expect school.setup_of(id) == tomorrow

    ane.send(Server.lists.remove(id, "gari"))
    school.change(id, sea)
    ben.send(Server.lists.add(id, "arrantzari"))
    expect school.change(id, RoundForm { ..sea, theme: "The Sea" }) fails e
      and e.message == are_fixed
    expect school.setup_of(id) == sea
  })
}

test "once a list is started, the ending and the limit are fixed, and the round stays"
    with scenarios {
  play(() => {
    school = new_school()
    id = school.round()
    school.student("Ane").send(Server.lists.add(id, "gari"))
    form = RoundForm { ending: "ari", theme: "Trades" }
    for unfair in [RoundForm { ..form, ending: "ena" }, RoundForm { ..form, word_limit: 9 }] {
      expect school.teacher.send(Server.rounds.change(id, Edit.of(form, unfair))) fails e
        and e.message == are_fixed
    }

    expect school.teacher.send(Server.rounds.delete(id)) fails e
      and e.message.starts_with("Someone has started")
  })
}

test "a new theme is refused if a list was started while it was being typed"
    with scenarios, test_tabs {
  play(() => {
    school = new_school()
    (ane, id) = (school.student("Ane"), school.round(theme: "The farm"))
    tab = school.teacher.open_tab("/rounds/{id}")
    tab.click("Change")
    tab.type("Theme", "The sea")
    ane.send(Server.lists.add(id, "gari"))
    tab.click("Save")
    expect tab.is_visible(are_fixed)
    expect tab.texts(css("h1")) == ["The farm"] and school.setup_of(id).theme == "The farm"
    expect ane.send(Server.lists.mine(id)).map(own => own.word) == ["gari"]
  })
}

test "a first word isn't saved under a theme that was changed while it was on its way"
    with scenarios, test_tabs {
  play(() => {
    school = new_school()
    id = school.round(theme: "The farm")
    tab = school.student("Ane").open_tab("/rounds/{id}")
    tab.type("New word", "gari")
    tab.set_network(:late_request(2s))
    tab.click("Add")
    school.change(id, RoundForm { ..school.setup_of(id), theme: "The sea" })
    wait(10s)
    expect tab.texts(css("h1")) == ["The sea"] and tab.count(css(".lines .word")) == 0
    expect tab.is_visible(have_changed) and tab.value("New word") == "gari"
  })
}

test "a delayed word is saved only if the terms are still the ones that were shown"
    with scenarios, test_tabs {
  shown = RoundForm { ending: "ari", theme: "Trades", word_limit: 10 }
  (changed, has_same_terms) = each(
    (RoundForm { ..shown, ending: "ena" }, false),
    (RoundForm { ..shown, theme: "trades" }, false),
    (RoundForm { ..shown, word_limit: 11 }, false),
    (RoundForm { ..shown, closes_at: nine_o_clock + 24h }, true),
  )

  play(() => {
    school = new_school()
    id = school.teacher.send(Server.rounds.start(school.class_id, shown))
    tab = school.student("Ane").open_tab("/rounds/{id}")
    tab.type("New word", "gari")
    tab.set_network(each(:late_request(2s), :offline))
    tab.click("Add")
    school.change(id, changed)
    tab.set_network(:ok)
    wait(20s)
    expect tab.is_visible("Remove gari") == has_same_terms
    expect tab.is_visible(have_changed) == not has_same_terms

    // She has now been shown the new terms.
    tab.type("New word", "pena")
    tab.click("Add")
    expect tab.is_visible("Remove pena")
  })
}

test "when first words race with a new theme, either they or the theme are saved" with scenarios {
  change_at = each(0..3)
  play(() => {
    school = new_school()
    (students, id) = (["Ane", "Ben"].map(name => school.student(name)), school.round())
    shown = school.setup_of(id)
    change = Server.rounds.change(id, Edit.of(shown, RoundForm { ..shown, theme: "The sea" }))
    replies = tasks.map_index(3, i => {
      if i == change_at { return school.teacher.post_call(change) }
      students[if i < change_at { i } else { i - 1 }].post_call(
        Server.lists.add(id, "gari", shown: shown)
      )
    })

    round = school.teacher.send(Server.rounds.get(id))
    is_changed = replies[change_at].status() == 200
    expect (round.setup.theme == "The sea") == is_changed
    expect round.list_count == (if is_changed { 0 } else { 2 })
    expect replies.count(reply => reply.status() == 400) == (if is_changed { 2 } else { 1 })
  })
}

// The marks that a teacher hasn't saved yet, which are kept on their device.
import test_tabs { TabStorageArea, css, open_tab }
import server/scenarios { wait }
import ./account { sign_in_by_form }
import ./joins { Otza, otza_round }
import ./main { play }
import ./school { new_school }

type Interruption =
  | reload
  | closed_tab
  | sign_out
  | sign_out_and_in
  | lent_computer
  | expired_session

test "marks stay on the device through any interruption, until they're saved"
    with scenarios, test_tabs {
  set_time_limit(2m)
  interruption = each(Interruption.all)
  play(() => {
    school = new_school()
    id = school.closed_round([(school.student("Ane"), "gari sari")])
    var tab = open_tab("/rounds/{id}")
    sign_in_by_form(tab, "Maite", "a-password")
    tab.click("gari: Off theme")

    match interruption {
      :reload => tab.reload()
      :closed_tab => tab.close()
      :sign_out | :lent_computer => tab.click("Sign out")
      :sign_out_and_in => {
        tab.click("Sign out")
        sign_in_by_form(tab, "Maite", "a-password")
        tab.visit("/rounds/{id}")
      }
      :expired_session => {
        tab.close()
        wait(31 * 24h)
      }
    }

    if interruption is not :sign_out_and_in { tab = open_tab("/rounds/{id}") }
    if interruption is :lent_computer | :expired_session {
      sign_in_by_form(tab, "Ane", "a-password")
      expect tab.is_visible("Your teacher is ruling") and tab.stored(:unsent, "marks") is none
      tab.click("Sign out")
      tab.visit("/rounds/{id}")
    }

    if tab.is_visible("Sign in") { sign_in_by_form(tab, "Maite", "a-password") }
    expect tab.is_visible("1 of 2 marked")
    expect tab.count(css(".sheet [aria-pressed=true]")) == 1
      and tab.attribute("gari: Off theme", "aria-pressed") == "true"

    tab.click("sari: Accepted")
    tab.click("Save rulings")
    tab.click("Make it final")
    expect tab.is_visible("Every word")
    for area in TabStorageArea.all {
      expect not (tab.stored(area, "marks") else "").contains("ari")
    }
  })
}

test "saving one round's marks leaves another's" with scenarios, test_tabs {
  play(() => {
    school = new_school()
    ane = school.student("Ane")
    first = school.closed_round([(copy ane, "gari sari")])
    second = school.closed_round([(copy ane, "gari hari ari")])
    tab = school.teacher.open_tab("/rounds/{second}")
    tab.click("gari: Off theme")
    tab.click("ari: Same as hari")

    tab.visit("/rounds/{first}")
    expect tab.is_visible("0 of 2 marked")
    for button in ["gari: Accepted", "sari: Accepted", "Save rulings", "Make it final"] {
      tab.click(button)
    }

    expect school.stage_of(first) is :scored

    tab.visit("/rounds/{second}")
    expect tab.is_visible("2 of 3 marked")
    for button in ["gari: Off theme", "ari: Same as hari"] {
      expect tab.attribute(button, "aria-pressed") == "true"
    }
  })
}

test "verdicts and joins that an earlier release stored are still there" with scenarios, test_tabs {
  play(() => {
    Otza { school, id, .. } = otza_round()
    tab = school.teacher.open_tab("/rounds/{id}")
    verdicts = `"by_round":{"` + id + `":{"zorrotza":"off_theme"}}`
    joins = `"joins_by_round":{"` + id + `":{"otza":"zorrotza"}}`
    tab.store(:unsent, "marks", "\{{verdicts},{joins}}")
    tab.reload()
    expect tab.is_visible("2 of 7 marked")
    expect tab.texts(css(".sheet .same-as")) == ["Same as zorrotza"]
    expect tab.attribute("zorrotza: Off theme", "aria-pressed") == "true"
  })
}

test "marks that were made before there were joins are still there" with scenarios, test_tabs {
  play(() => {
    Otza { school, id, .. } = otza_round()
    tab = school.teacher.open_tab("/rounds/{id}")
    tab.store(:unsent, "marks", `{"by_round":{"` + id + `":{"otza":"off_theme"}}}`)
    tab.reload()
    expect tab.attribute("otza: Off theme", "aria-pressed") == "true"
  })
}

test "the last marks leave the device, though the scores appear before the save's reply"
    with scenarios, test_tabs {
  play(() => {
    school = new_school()
    id = school.closed_round([(school.student("Ane"), "gari")])
    tab = school.teacher.open_tab("/rounds/{id}")
    tab.click("gari: Accepted")
    tab.click("Save rulings")
    tab.set_network(:lost_reply(1))
    tab.click("Make it final")
    wait(45s)
    expect tab.is_visible("Every word")
      and not (tab.stored(:unsent, "marks") else "").contains("gari")
  })
}

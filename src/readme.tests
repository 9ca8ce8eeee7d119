// The example in README.md, press by press. Change the two together.
import test_tabs { css, open_tab }
import server/scenarios
import ./account { sign_in_by_form, sign_up_by_form }
import ./main { play }
import ./school { rows_of }

test "the README's first round can be played in one browser" with scenarios, test_tabs {
  set_time_limit(2m)
  play(() => {
    tab = open_tab("/")
    sign_in_by_form(tab, "admin", "a-password")
    tab.click("Start a class")
    tab.type("Class name", "Tuesday group")
    tab.click("Start")
    code = tab.texts(css(".join-code code"))[0]
    tab.click("New round")
    tab.type("Ending", "ari")
    tab.type("Theme", "The farm")
    tab.click("Open the round")

    for (name, words) in [("Ane", "gari, sari, opari"), ("Ben", "Gari, edari, mendi")] {
      tab.click("Sign out")
      sign_up_by_form(tab, name)
      tab.type("Class code", code)
      tab.click("Join the class")
      tab.click("The farm")
      tab.type("New word", words)
      tab.click("Add")
    }

    tab.click("Sign out")
    sign_in_by_form(tab, "admin", "a-password")
    for button in [
      "The farm",
      "Close the round",
      "Close it",
      "mendi: Doesn't rhyme",
      "Accept the rest in -ari",
      "Save rulings",
      "Make it final",
    ] {
      tab.click(button)
    }

    expect rows_of(tab, ".standings") == ["1. Ane | 3 | 2 | 2", "2. Ben | 2 | 1 | 1"]
  })
}

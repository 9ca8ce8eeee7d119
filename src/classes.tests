import test_tabs { css, open_tab }
import server/scenarios { anonymous }
import ./account { join_by_form, joined }
import ./main { play }
import ./people { invited }

test "a teacher starts a class, which is listed only for them" with scenarios, test_tabs {
  play(() => {
    tab = invited("Maite", :teacher).0.open_tab("/")
    tab.click("Start a class")
    tab.type("Class name", " ")
    tab.click("Start")
    expect tab.is_visible("Enter a name of up to 60 characters.")
    tab.type("Class name", "Tuesday group")
    tab.click("Start")
    tab.visit("/")
    expect tab.texts(css(".class-card h3")) == ["Tuesday group"]
    expect invited("Xabier", :teacher).0.send(Server.classes.mine()).is_empty()
  })
}

test "neither a student nor a visitor can start a class" with scenarios, test_tabs {
  play(() => {
    tab = open_tab("/")
    join_by_form(tab, "Ane")
    expect tab.is_visible("Your classes") and not tab.is_visible("Start a class")
    expect joined("Jon").send(Server.classes.create("Mine")) fails e and e.kind is :forbidden
    expect anonymous().send(Server.classes.create("Mine")) fails e and e.kind is :signed_out
  })
}

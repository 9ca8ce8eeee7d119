import test_tabs { css, open_tab }
import server/scenarios { anonymous }
import ./account { sign_up_by_form, signed_in, signed_up }
import ./main { play }
import ./people { invited }
import ./school { new_school }
import ./students

test "a teacher starts a class, which is listed only for them" with scenarios, test_tabs {
  play(() => {
    tab = invited("Maite", :teacher).0.open_tab("/")
    tab.click("Start a class")
    tab.type("Class name", " ")
    tab.click("Start")
    expect tab.is_visible("Enter a name of up to 60 characters.")
    tab.type("Class name", "Tuesday group")
    tab.click("Start")
    tab.visit("/")
    expect tab.texts(css(".class-card h3")) == ["Tuesday group"]
    expect invited("Xabier", :teacher).0.send(Server.classes.mine()).is_empty()
  })
}

test "neither a student nor a visitor can start a class" with scenarios, test_tabs {
  play(() => {
    tab = open_tab("/")
    sign_up_by_form(tab, "Ane")
    expect tab.is_visible("Your classes") and not tab.is_visible("Start a class")
    expect signed_up("Jon").send(Server.classes.create("Mine")) fails e and e.kind is :forbidden
    expect anonymous().send(Server.classes.create("Mine")) fails e and e.kind is :signed_out
  })
}

test "a teacher renames a class and replaces its code" with scenarios, test_tabs {
  play(() => {
    school = new_school()
    (ane, old_code) = (school.student("Ane"), school.code())
    tab = school.teacher.open_tab(school.address())
    tab.click("Rename")
    tab.type("Class name", "Friday group")
    tab.click("Save")
    tab.click("New code")
    tab.click("Replace")
    expect ane.send(Server.classes.mine()).map(it => it.name) == ["Friday group"]
    expect signed_up("Jon").send(Server.students.join(old_code)) fails e and e.kind is :invalid
    _ = school.student("Unai")
  })
}

test "only its teacher changes a class, and an admin can't even open it" with scenarios {
  play(() => {
    school = new_school()
    (ane, admin, id) = (school.student("Ane"), signed_in("admin"), school.class_id)
    expect ane.send(Server.classes.rename(id, Edit.of("Tuesday group", "Ours"))) fails e
      and e.message == "Only the class's teacher can do that."
    expect ane.send(Server.classes.replace_code(id)) fails e and e.kind is :forbidden
    expect admin.send(Server.classes.replace_code(id)) fails e and e.kind is :not_found
    expect admin.send(Server.classes.get(id)) fails e and e.kind is :not_found
  })
}

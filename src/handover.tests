import test_tabs { css }
import server/scenarios { anonymous, becomes_true, checkpoint }
import ./account { email_of, mailed_code, signed_in }
import ./classes
import ./main { play }
import ./people { account_id, invited }
import ./reset
import ./roles { Role }
import ./school { handing_over, new_school, ruling_on }
import ./students

const not_accepted = "They haven't accepted their invitation yet."

test "an admin hands a class to a new teacher, who finishes its round" with scenarios, test_tabs {
  play(() => {
    school = new_school()
    (xabier, xabier_id) = invited("Xabier", :teacher)
    id = school.closed_round([(school.student("Ane"), "gari")])

    tab = signed_in("admin").open_tab("/people")
    tab.type("New teacher of Tuesday group", xabier_id)
    tab.click("Hand over Tuesday group")
    expect tab.texts(css(".handovers small")) == ["Taught by Xabier"]
    expect school.teacher.send(ruling_on(id, "gari", :accepted)) fails e and e.kind is :not_found
    xabier.send(ruling_on(id, "gari", :accepted))
  })
}

test "each choice of teacher gives that account's address, which tells namesakes apart"
    with scenarios, test_tabs {
  (name, mailbox) = each(("Xabier", "xabier"), ("Maite", "other"))
  play(() => {
    (_, admin, since) = (new_school(), signed_in("admin"), checkpoint())
    admin.send(Server.people.invite(name, email_of(mailbox), :teacher))
    anonymous().send(Server.reset.set_password(mailed_code(mailbox, since), "a-password"))
    tab = admin.open_tab("/people")
    choices = tab.texts(css(".handovers option"))
    expect choices.size == 4 and Set.of(choices).size == 4
    for person in admin.send(Server.people.list()) {
      expect tab.texts(css(".handovers option[value='{person.id}']"))[0].contains(person.email)
    }
  })
}

test "only an admin hands a class over, and only to a teacher from outside it" with scenarios {
  play(() => {
    (school, admin) = (new_school(), signed_in("admin"))
    ((xabier, xabier_id), (_, student_id)) = (invited("Xabier", :teacher), invited("Ane"))
    to_xabier = handing_over(admin, school.class_id, xabier_id)
    expect xabier.send(Server.handover.list()) fails e and e.kind is :forbidden
    expect xabier.send(to_xabier) fails e and e.kind is :forbidden
    expect admin.send(handing_over(admin, school.class_id, student_id)) fails e
      and e.message == "Choose someone who is a teacher."

    _ = xabier.send(Server.students.join(school.code()))
    expect admin.send(to_xabier) fails e and e.message.contains("their own words")
  })
}

test "a teacher who is made a student loses their class, which can still be handed over"
    with scenarios {
  play(() => {
    (maite, maite_id) = invited("Maite", :teacher)
    id = maite.send(Server.classes.create("Tuesday group"))
    signed_in("admin").send(Server.people.set_role(maite_id, :student))
    expect maite.send(Server.classes.mine()).is_empty()
    expect maite.send(Server.classes.replace_code(id)) fails e and e.kind is :not_found

    admin = signed_in("admin")
    admin.send(handing_over(admin, id, account_id(admin, "admin")))
    expect admin.send(Server.classes.get(id)).is_taught_by_me
  })
}

test "a teacher who is made one again gets back the classes that weren't handed over"
    with scenarios {
  play(() => {
    ((maite, maite_id), admin) = (invited("Maite", :teacher), signed_in("admin"))
    _ = maite.send(Server.classes.create("Tuesday group"))
    summer = maite.send(Server.classes.create("Summer"))
    admin.send(Server.people.set_role(maite_id, :student))
    admin.send(handing_over(admin, summer, account_id(admin, "admin")))

    admin.send(Server.people.set_role(maite_id, :teacher))
    expect maite.send(Server.classes.mine()).map(it => (Text(it.name), it.is_taught_by_me))
      == [("Tuesday group", true)]
  })
}

test "an invited teacher is handed a class only once they've accepted" with scenarios, test_tabs {
  play(() => {
    (school, admin, since) = (new_school(), signed_in("admin"), checkpoint())
    admin.send(Server.people.invite("Nerea", email_of("Nerea"), :teacher))
    (nerea_id, code, tab) = (account_id(admin, "Nerea"), school.code(), admin.open_tab("/people"))
    expect admin.send(handing_over(admin, school.class_id, nerea_id)) fails e
      and e.message == not_accepted
    expect school.teacher.send(Server.classes.get(school.class_id)).is_taught_by_me
    choice = css(".handovers option[value='{nerea_id}']")
    expect tab.texts(css(".handovers small")) == ["Taught by Maite"] and tab.count(choice) == 0

    anonymous().send(Server.reset.set_password(mailed_code("Nerea", since), "a-password"))
    expect becomes_true(2s, () => tab.count(choice) == 1)
    tab.type("New teacher of Tuesday group", nerea_id)
    tab.click("Hand over Tuesday group")
    expect tab.texts(css(".handovers small")) == ["Taught by Nerea"]
    expect signed_in("Nerea").send(Server.classes.get(school.class_id)).code == code
  })
}

test "just those who can sign in and teach are offered a class, or can be handed it"
    with scenarios, test_tabs {
  (role, has_accepted, is_disabled) = (each(Role.all), each(false, true), each(false, true))
  play(() => {
    (school, admin) = (new_school(), signed_in("admin"))
    if has_accepted {
      _ = invited("Nerea", role)
    } else {
      admin.send(Server.people.invite("Nerea", email_of("Nerea"), role))
    }

    id = account_id(admin, "Nerea")
    if is_disabled { admin.send(Server.people.set_disabled(id, true)) }
    can_teach = role is not :student and has_accepted and not is_disabled
    expect admin.open_tab("/people").count(css("option[value='{id}']"))
      == (if can_teach { 1 } else { 0 })

    to_nerea = handing_over(admin, school.class_id, id)
    if can_teach {
      admin.send(to_nerea)
    } else {
      expect admin.send(to_nerea) fails e
        and e.message
          == (if has_accepted { "Choose someone who is a teacher." } else { not_accepted })
    }

    teacher = if can_teach { signed_in("Nerea") } else { copy school.teacher }
    expect teacher.send(Server.classes.get(school.class_id)).is_taught_by_me
  })
}

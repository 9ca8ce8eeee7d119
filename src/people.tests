import test_tabs { css, open_tab }
import server/scenarios { TestClient, anonymous, checkpoint }
import ./account { email_of, mailed_code, signed_in }
import ./lists
import ./main { play }
import ./people
import ./reset
import ./roles { Role }
import ./school { new_school }

// Returns someone whom the admin has invited, and their account's id.
pub fn invited(name: Str, role: Role = :student) -> (TestClient, Text) {
  (admin, since) = (signed_in("admin"), checkpoint())
  admin.send(Server.people.invite(name, email_of(name), role))
  anonymous().send(Server.reset.set_password(mailed_code(name, since), "a-password"))
  (signed_in(name), account_id(admin, name))
}

pub fn account_id(staff: TestClient, name: Str) -> Text {
  everyone = staff.send(Server.people.list())
  copy (everyone.first_where(it => it.email == email_of(name)) else panic("not listed")).id
}

test "an admin invites someone as a teacher, demotes them, and disables them"
    with scenarios, test_tabs {
  play(() => {
    (office, since) = (signed_in("admin").open_tab("/"), checkpoint())
    office.click("People")
    office.type("Their name", "ann")
    office.type("Their email", "ann@example.com")
    office.type("Their role", "teacher")
    office.click("Invite")
    anonymous().send(Server.reset.set_password(mailed_code("ann", since), "a-password"))

    ann = signed_in("ann")
    expect ann.send(Server.people.list()).size == 2
    office.click("Manage ann@example.com")
    office.click("Make student")
    expect ann.send(Server.people.list()) fails e and e.kind is :forbidden
    office.click("Manage ann@example.com")
    office.click("Disable")
    expect ann.send(Server.people.list()) fails e and e.kind is :signed_out
  })
}

test "a teacher can't give a role, or change their equals or an admin" with scenarios {
  play(() => {
    ((ann, _), _) = (invited("ann", :teacher), invited("bo", :teacher))
    inviting = Server.people.invite("cy", "cy@example.com", :teacher)
    expect ann.send(inviting) fails e and e.kind is :forbidden
    for person in ann.send(Server.people.list()) {
      expect ann.send(Server.people.set_disabled(person.id, true)) fails e and e.kind is :forbidden
    }
  })
}

test "an admin can disable another, even the first, but not themselves" with scenarios {
  play(() => {
    ((ann, ann_id), first) = (invited("ann", :admin), signed_in("admin"))
    ann.send(Server.people.set_disabled(account_id(ann, "admin"), true))
    expect first.send(Server.people.list()) fails e and e.kind is :signed_out
    expect ann.send(Server.people.set_disabled(ann_id, true)) fails e and e.kind is :forbidden
  })
}

test "only an admin disables or enables a student, whoever teaches them" with scenarios {
  play(() => {
    (school, admin) = (new_school(), signed_in("admin"))
    (ben, id) = (school.student("Ben"), school.round())
    teachers = [invited("Jon", :teacher).0, copy school.teacher]
    disabling = Server.people.set_disabled(school.student_id("Ben"), true)
    for teacher in teachers {
      expect teacher.send(disabling) fails e and e.kind is :forbidden
    }

    ben.send(Server.lists.add(id, "gari"))

    admin.send(disabling)
    expect ben.send(Server.lists.mine(id)) fails e and e.kind is :signed_out
    enabling = Server.people.set_disabled(school.student_id("Ben"), false)
    for teacher in teachers {
      expect teacher.send(enabling) fails e and e.kind is :forbidden
    }

    expect anonymous().send(Server.account.sign_in(email_of("Ben"), "a-password")) fails _

    admin.send(enabling)
    expect signed_in("Ben").send(Server.lists.mine(id)).map(own => own.word) == ["gari"]
  })
}

test "a teacher's People screen offers only to withdraw an invitation" with scenarios, test_tabs {
  play(() => {
    school = new_school()
    _ = school.student("Ben")
    school.teacher.send(Server.people.invite("Unai", email_of("Unai"), :student))
    tab = school.teacher.open_tab("/people")
    expect tab.is_visible("ben@example.com") and tab.count(css("[aria-label^='Manage ']")) == 1
    tab.click("Manage unai@example.com")
    expect tab.texts(css("[role=menuitem]")) == ["Withdraw the invitation"]
    tab.click("Withdraw the invitation")
    expect not tab.is_visible("unai@example.com")

    office = signed_in("admin").open_tab("/people")
    office.click("Manage ben@example.com")
    expect office.texts(css("[role=menuitem]")) == ["Make teacher", "Make admin", "Disable"]
  })
}

test "a teacher can't let a disabled invitee back in by inviting them afresh"
    with scenarios, test_tabs {
  play(() => {
    ((jon, _), admin) = (invited("Jon", :teacher), signed_in("admin"))
    inviting = Server.people.invite("Unai", email_of("Unai"), :student)
    jon.send(inviting)
    id = account_id(admin, "Unai")
    admin.send(Server.people.set_disabled(id, true))
    expect jon.send(Server.people.withdraw(id)) fails e and e.kind is :forbidden
    expect jon.send(inviting) fails e and e.code == "taken"
    tab = jon.open_tab("/people")
    expect tab.is_visible("Disabled") and not tab.is_visible("Manage unai@example.com")

    admin.send(Server.people.withdraw(id))
    jon.send(inviting)
  })
}

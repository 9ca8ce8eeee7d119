import calls { Edit }
import server/access_test { Customer }
import server/request_search
import server/scenarios { anonymous }
import server/two_worlds
import ../share/verdicts { Verdict }
import ./account { signed_in, signed_up }
import ./main { play }
import ./people { account_id, invited }
import ./school { School, handing_over, joining, new_school, ruling_on }
import ./classes
import ./lists
import ./rounds { RoundForm }
import ./books
import ./rulings
import ./students

// This fails if anyone can see or change what's another class's, or use what's only for teachers.
// It finds each export by itself.
test "each route keeps classes apart" with scenarios {
  set_time_limit(5m)
  access_test.run(play, set_up_class, [
    :shared("/_calls/account/join"),
    :shared("/_calls/reset/*"),
    :shared("/_calls/people/*"),                     // Every teacher sees the site's accounts.
    :shared_input("/_calls/students/join", "code"),  // A code works for whoever has it.
  ])
}

// The test above lets a `:shared` route send anything. This one plays a scene twice, changing only
// a secret, and fails if any route then sends an outsider something different.
test "only staff can tell what a member's email address is" with scenarios {
  set_time_limit(5m)
  two_worlds.run(play, worlds => {
    (admin, (bo, _)) = (signed_in("admin"), invited("bo"))
    _ = worlds.secretly_either(
      owner: admin,
      outsiders: [bo, anonymous()],
      () => admin.post_call(Server.people.invite("Ann", "ann@example.com", :student)),
      () => admin.post_call(Server.people.invite("Ann", "amy@example.com", :student)),
    )

    // two_worlds can't make up these calls, since each has to quote an earlier reply.
    school = new_school()
    _ = bo.send(Server.students.join(school.code()))
    form = RoundForm { ending: "ari", theme: "Trades" }
    change =
      Server.rounds.change(school.round(), Edit.of(form, RoundForm { ..form, theme: "Food" }))
    for outsider in [copy bo, anonymous()] {
      _ = outsider.post_call(change)
      _ = outsider.post_call(
        Server.classes.rename(school.class_id, Edit.of("Tuesday group", "Ours"))
      )
      for person in admin.send(Server.people.list()) {
        _ = outsider.post_call(handing_over(admin, school.class_id, person.id))
      }
    }
  })
}

test "nobody else can tell which words are on an open list, or how many" with scenarios {
  set_time_limit(5m)
  two_worlds.run(play, worlds => {
    school = new_school()
    (ane, jon, id) = (school.student("Ane"), school.student("Jon"), school.round())
    admin = signed_in("admin")
    _ = worlds.secretly_either(
      owner: ane,
      outsiders: [copy jon, copy school.teacher, copy admin, anonymous()],
      () => ane.post_call(Server.lists.add(id, "kantari")),
      () => ane.post_call(Server.lists.add(id, "dantzari, gari")),
    )

    // Writing the same word as Ane mustn't tell Jon that she has it.
    jon.send(Server.lists.add(id, "kantari"))

    // Nor may its note in a round that was set later.
    later = school.round()
    jon.send(Server.lists.add(later, "kantari"))
    _ = jon.send(Server.lists.mine(later))

    form = RoundForm { ending: "ari", theme: "Trades" }
    _ = school.teacher.post_call(Server.rounds.change(id, Edit.of(form, RoundForm {
      ..form,
      word_limit: 1,
    })))

    // Nor does it help an admin to take the class over.
    admin.send(handing_over(admin, school.class_id, account_id(admin, "admin")))
  })
}

test "no student can tell how a word was ruled on while another is waiting" with scenarios {
  set_time_limit(5m)
  two_worlds.run(play, worlds => {
    school = new_school()
    (ane, jon) = (school.student("Ane"), school.student("Jon"))
    id = school.closed_round([(copy ane, "kantari"), (copy jon, "dantzari")])
    _ = worlds.secretly(
      owner: school.teacher,
      outsiders: [ane, jon],
      () => school.teacher.post_call(ruling_on(id, "kantari", :accepted)),
    )
  })
}

test "no student can tell that a word was joined while another is waiting" with scenarios {
  set_time_limit(5m)
  two_worlds.run(play, worlds => {
    school = new_school()
    (ane, jon) = (school.student("Ane"), school.student("Jon"))

    // She leans on "kantari", so a join that counted early would put a warning on her list.
    for _ in 0..3 { _ = school.play_round([(copy ane, "kantari")]) }
    id = school.closed_round([(copy ane, "kan-tari"), (copy jon, "dantzari")])
    _ = worlds.secretly(
      owner: school.teacher,
      outsiders: [ane, jon],
      () => school.teacher.post_call(joining(id, "kan-tari=kantari", accepted: "kantari")),
    )
  })
}

test "no request breaks a rule or gets a 500" (seed: request_search.Seed) with scenarios {
  set_time_limit(5m)
  request_search.run(play, seed, set_up_class)
}

// List what a lower role may use after `except`, so that a route that's added later is refused too.
const only_for_admins = """
  /_calls/handover/* /_calls/people/*
  except /_calls/people/list /_calls/people/invite /_calls/people/withdraw
  """

const only_for_teachers = """
  /_calls/* except /_calls/account/* /_calls/reset/* /_calls/session /_calls/sign_out
  /_calls/classes/mine /_calls/classes/get /_calls/students/join /_calls/students/list
  /_calls/rounds/get /_calls/rounds/in_class /_calls/rounds/current
  /_calls/lists/mine /_calls/lists/add /_calls/lists/remove /_calls/results/*
  /_calls/books/mine
  """

// This is called for each of two classes, on one server. If the test can't make an export work, it
// prints a line to add here, and a release waits for that.
fn set_up_class(name: Str) -> Customer {
  (admin, signed_out) = (signed_in("admin"), signed_up("old-{name}"))
  expect signed_out.post("/_calls/sign_out", "").status() == 204

  for invitee in ["new-{name}", "gone-{name}"] {
    admin.send(Server.people.invite(invitee, "{invitee}@example.com", :student))
  }

  admin.send(Server.people.withdraw(account_id(admin, "gone-{name}")))

  // The admin starts the class, and hands it over.
  (teacher, teacher_id) = invited("teacher-{name}", :teacher)
  class_id = admin.send(Server.classes.create("Class of {name}"))
  admin.send(handing_over(admin, class_id, teacher_id))

  school = School { teacher, class_id }
  (student, leaver) = (school.student(name), school.student("left-{name}"))
  empty = school.round()
  school.change(empty, RoundForm { ..school.setup_of(empty), theme: "Empty round of {name}" })
  open = school.round(theme: "Open round of {name}")
  student.send(Server.lists.add(open, "{name}ari {name}dari", shown: school.setup_of(open)))
  student.send(Server.lists.remove(open, "{name}dari"))

  words = "{name}lari {name}kari {name}gari {name}sari {name}hari {name}tari"
  closed = school.closed_round([(copy student, words)], theme: "Closed round of {name}")
  for (word, verdict) in [
    ("{name}lari", Verdict.accepted),
    ("{name}kari", :no_rhyme),
    ("{name}gari", :off_theme),
    ("{name}sari", :not_a_word),
  ] {
    teacher.send(ruling_on(closed, word, verdict))
  }

  teacher.send(joining(closed, "{name}hari={name}lari"))
  _ = teacher.send(Server.rulings.sheet(closed))
  _ = school.play_round([(copy student, "{name}zari")], theme: "Scored round of {name}")

  _ = student.send(Server.books.mine())

  // The test has the leaver join every class that this teacher starts, so they leave the whole
  // site. students.tests has someone who is removed from one class.
  removal = Server.people.set_disabled(school.student_id("left-{name}"), true)
  Customer {
    people: [copy teacher, copy student],
    staff: [copy admin],
    staff_only: ["/_calls/handover/*"],
    refused: [
      (signed_out, "/_calls/account/me"),
      (student, only_for_teachers),
      (copy teacher, only_for_admins),
    ],
    leavers: [(leaver, admin.new_call(removal))],
  }
}

import test_tabs { css }
import server/scenarios { TestClient }
import server/two_worlds
import ../share/verdicts { Verdict }
import ./classes
import ./lists
import ./main { play }
import ./people
import ./results
import ./school { School, new_school, ruling_on, second_school }

// Ane writes "kantari" in three of the four rounds in -ari, and is refused it once. Returns Ane.
fn play_a_term(school: School) -> TestClient {
  (ane, jon) = (school.student("Ane"), school.student("Jon"))
  _ = school.play_round(
    [(copy ane, "Kantari gari mendi"), (copy jon, "kantari opari")],
    refused: "mendi",
  )
  _ = school.play_round([(copy ane, "pena"), (copy jon, "pena ordena")], ending: "ena")
  _ = school.play_round([(copy ane, "sari gari"), (copy jon, "sari edari argi")], refused: "argi")
  _ = school.play_round([(copy ane, "kantari"), (copy jon, "gari")], refused: "kantari")
  _ = school.play_round([(copy ane, "KANTARI"), (copy jon, "kantari afari")])

  // Neither a round that she missed nor one that isn't scored yet is in her book.
  _ = school.play_round([(copy jon, "nabari")])
  unfinished = school.closed_round([(copy ane, "gari ugari")])
  school.teacher.send(ruling_on(unfinished, "gari", :accepted))
  ane
}

test "a student's book has their words, their crutches and what they missed"
    with scenarios, test_tabs {
  play(() => {
    tab = play_a_term(new_school()).open_tab("/")
    tab.click("Rhyme book")
    expect tab.texts(css(".stats dd")) == ["5", "4", "1", "1"]
    expect tab.texts(css(".crutch .word")) == ["kantari"]
    expect tab.texts(css(".crutch p"))
      == ["Used at 3 of the last 4 chances.", "Try instead: afari, edari, opari"]
    expect tab.count(css(".dots span")) == 4 and tab.count(css(".dots .used")) == 3
    expect tab.count(css(".dots .used:nth-child(2)")) == 0

    expect tab.texts(css(".chapter h3")) == ["-ari", "-ena"]
    expect tab.texts(css(".entries .word, .entries .badge"))
      == ["gari", "×2", "kantari", "×3", "sari", "pena"]
    expect tab.texts(css(".entries .unique .word")) == ["gari"]
    expect tab.texts(css(".entries .warning")) == ["×3"]
    expect tab.texts(css(".to-learn")) == ["afari, edari, opari", "ordena"]

    tab.type("Find a word", "ORD")
    expect tab.texts(css(".chapter h3, .entries .word, .to-learn")) == ["-ena", "ordena"]
  })
}

test "a search narrows the chapters, and leaves the cards and the counts"
    with scenarios, test_tabs {
  play(() => {
    school = new_school()
    (ane, ben) = (school.student("Ane"), school.student("Ben"))
    for _ in 0..3 {
      _ = school.play_round([(copy ane, "kántari gari"), (copy ben, "kantxari sari")])
    }

    tab = ane.open_tab("/book")
    tab.type("Find a word", "KANT")
    expect tab.texts(css(".entries .word")) == ["kántari"]
    expect tab.texts(css(".to-learn")) == ["kantxari"]
    tab.type("Find a word", "KANTZ")
    expect tab.is_visible("There are no words to show.")
    expect tab.texts(css(".crutch .word")) == ["gari", "kántari"]
    expect tab.texts(css(".stats dd")) == ["3", "2", "2", "2"]
  })
}

test "a book starts empty, and its owner keeps it when they leave a class"
    with scenarios, test_tabs {
  play(() => {
    school = new_school()
    ane = school.student("Ane")
    expect ane.open_tab("/book").has_text(css("main"), "There's nothing here yet.")
    _ = school.play_round([(copy ane, "gari")])
    school.remove("Ane")
    expect ane.send(Server.books.mine()).word_count == 1
  })
}

test "a card keeps its ending when its word is refused for one that it doesn't fit"
    with scenarios, test_tabs {
  verdict = each(Verdict.no_rhyme, Verdict.off_theme)
  play(() => {
    school = new_school()
    (ane, ben) = (school.student("Ane"), school.student("Ben"))
    for _ in 0..3 {
      _ = school.play_round(
        [(copy ane, "bihotza"), (copy ben, "izotza hotza arrotza")],
        ending: "otza",
      )
    }

    tab = ane.open_tab("/book")
    expect tab.is_visible("Try instead: izotza, hotza, arrotza")
    _ = school.play_round(
      [(copy ane, "bihotza gari"), (copy ben, "kantari dantzari")],
      refused: "bihotza",
      refused_as: verdict,
    )

    tab.reload()
    expect tab.texts(css(".crutch .word b")) == ["otza"]
    expect tab.texts(css(".crutch p"))
      == ["Used at 4 of the last 4 chances.", "Try instead: izotza, hotza, arrotza"]
    expect tab.texts(css(".chapter h3, .to-learn"))
      == ["-ari", "dantzari, kantari", "-otza", "arrotza, hotza, izotza"]
    expect tab.has_text(
      css("main"),
      "A chance is a round where the word fitted or was used anyway.",
    )
  })
}

test "a card offers words only if its own has rhymed" with scenarios, test_tabs {
  (word, ending, verdict, red, offer) = each(
    ("bihotza", "ari", Verdict.no_rhyme, "", ""),
    ("bihotza", "otza", Verdict.no_rhyme, "", ""),
    ("bihotza", "otza", Verdict.off_theme, "otza", "Try instead: izotza"),
    ("poza", "otza", Verdict.accepted, "", "Try instead: izotza"),
  )

  play(() => {
    school = new_school()
    (ane, ben) = (school.student("Ane"), school.student("Ben"))
    for _ in 0..3 {
      _ = school.play_round(
        [(copy ane, word), (copy ben, if ending == "ari" { "kantari" } else { "izotza" })],
        ending: ending,
        refused: word,
        refused_as: verdict,
      )
    }

    tab = ane.open_tab("/book")
    expect tab.texts(css(".crutch .word")) == [word]
    expect tab.texts(css(".crutch .word b")).join("") == red
    expect tab.texts(css(".crutch .muted")).join("") == offer
    expect tab.is_visible("Used at 3 of the last 3 chances.")
  })
}

test "a card for joined words goes by their main spelling" with scenarios, test_tabs {
  (written, main, red, offer) =
    each(("poza", "hotza", "otza", "Try instead: izotza"), ("hotza", "poza", "", ""))

  play(() => {
    school = new_school()
    (ane, ben) = (school.student("Ane"), school.student("Ben"))
    for _ in 0..3 {
      _ = school.play_round(
        [(copy ane, written), (copy ben, "izotza")],
        ending: "otza",
        refused: main,
        joined: "{written}={main}",
      )
    }

    tab = ane.open_tab("/book")
    expect tab.texts(css(".stats dd")) == ["3", "0", "0", "1"]
    expect tab.texts(css(".crutch .word")) == [main]
    expect tab.is_visible("Used at 3 of the last 3 chances.")
    expect tab.texts(css(".crutch .word b")).join("") == red
    expect tab.texts(css(".crutch .muted")).join("") == offer
  })
}

// Each word in a student's book, its uses, and a "!" if they lean on it.
fn entries(student: TestClient) -> List<Text> {
  student.send(Server.books.mine()).chapters.flat_map(chapter => chapter.words.map(entry => {
    "{entry.word} {entry.use_count}{if entry.is_leaned_on { "!" } else { "" }}"
  }))
}

fn warned_of(student: TestClient, round_id: Str) -> List<Text> {
  student.send(Server.lists.mine(round_id))
    .filter(own => own.is_leaned_on)
    .map(own => copy own.word)
}

test "changing spellings doesn't hide a habit, and a join holds for its round alone"
    with scenarios, test_tabs {
  play(() => {
    school = new_school()
    (ane, ben) = (school.student("Ane"), school.student("Ben"))
    var ids = List<Text>()
    for (words, joined, book) in [
      ("bihotza", "", "bihotza 1"),
      ("bihotza biotza", "biotza=bihotza", "bihotza 2"),
      ("biotza", "biotza=bihotza", "bihotza 3!"),
    ] {
      ids.push(
        school.play_round([(copy ane, words), (copy ben, "izotza")], ending: "otza", joined: joined)
      )
      expect entries(ane) == [book]
    }

    expect ben.send(Server.books.mine()).chapters[0].to_learn == ["bihotza"]
    expect ben.send(Server.books.mine()).crutches[0].alternatives == ["bihotza"]
    earlier = ids.map(id => ane.send(Server.results.of_round(id)))

    fourth = school.round(ending: "otza")
    for student in [copy ane, copy ben] { student.send(Server.lists.add(fourth, "biotza")) }
    expect ane.open_tab("/rounds/{fourth}").is_visible("You lean on this")
    expect warned_of(ben, fourth).is_empty()

    school.close(fourth)
    school.teacher.send(ruling_on(fourth, "biotza", :accepted))
    expect entries(ane) == ["bihotza 3!", "biotza 1"]
    expect ids.map(id => ane.send(Server.results.of_round(id))) == earlier
  })
}

test "a round is a chance for any word that it wouldn't warn of" with scenarios, test_tabs {
  play(() => {
    school = new_school()
    ane = school.student("Ane")
    for _ in 0..3 { _ = school.play_round([(copy ane, "hotsa")], ending: "otza") }
    for _ in 0..2 { _ = school.play_round([(copy ane, "poza")], ending: "za") }
    tab = ane.open_tab("/book")
    expect tab.texts(css(".crutch .word, .crutch p"))
      == ["hotsa", "Used at 3 of the last 5 chances."]

    _ = school.play_round([(copy ane, "poza")], ending: "za")
    tab.reload()
    expect tab.texts(css(".crutch .word")) == ["poza"]
  })
}

test "a student is warned only of spellings that they wrote, while the habit lasts" with scenarios {
  play(() => {
    school = new_school()
    (ane, ben) = (school.student("Ane"), school.student("Ben"))
    for _ in 0..3 {
      _ = school.play_round(
        [(copy ane, "biotza"), (copy ben, "bi-hotza")],
        ending: "otza",
        joined: "biotza=bihotza bi-hotza=bihotza",
      )
    }

    open = school.round(ending: "otza")
    ane.send(Server.lists.add(open, "bi-hotza bihotza biotza izotza"))
    expect warned_of(ane, open) == ["bihotza", "biotza"]
    for _ in 0..3 { _ = school.play_round([(copy ane, "hotza")], ending: "otza") }
    expect warned_of(ane, open).is_empty()
  })
}

test "a book doesn't recommend a spelling that its owner wrote, though it was joined to another"
    with scenarios, test_tabs {
  play(() => {
    school = new_school()
    (ane, ben) = (school.student("Ane"), school.student("Ben"))
    for _ in 0..3 {
      _ = school.play_round(
        [(copy ane, "biotza"), (copy ben, "bihotza")],
        ending: "otza",
        joined: "biotza=bihotza",
      )
    }

    _ = school.play_round([(copy ane, "izotza"), (copy ben, "biotza hotza")], ending: "otza")
    tab = ane.open_tab("/book")
    expect tab.texts(css(".crutch .word")) == ["bihotza"]
    expect tab.texts(css(".crutch p")) == ["Used at 3 of the last 4 chances.", "Try instead: hotza"]
    expect tab.texts(css(".to-learn")) == ["hotza"]

    fifth = school.round(ending: "otza")
    ane.send(Server.lists.add(fifth, "biotza hotza"))
    expect warned_of(ane, fifth) == ["biotza"]
  })
}

test "a spelling from another class is left out of a student's book, but not of their teacher's view"
    with scenarios {
  play(() => {
    school = new_school()
    (ane, ben) = (school.student("Ane"), school.student("Ben"))
    other = second_school(ane)
    _ = other.play_round([(copy ane, "arotza")], ending: "otza", joined: "arotza=arrotza")
    _ = school.play_round([(copy ane, "izotza"), (copy ben, "arotza")], ending: "otza")

    expect ane.send(Server.books.mine()).chapters[0].to_learn.is_empty()
    seen = school.teacher.send(Server.books.of_student(school.class_id, school.student_id("Ane")))
    expect seen.book.chapters[0].to_learn == ["arotza"]
  })
}

test "a use in another class counts in a student's book and on their list, but not for their teacher"
    with scenarios, test_tabs {
  play(() => {
    school = new_school()
    (ane, ben) = (school.student("Ane"), school.student("Ben"))
    for _ in 0..2 {
      _ = school.play_round([(copy ane, "bihotza"), (copy ben, "izotza")], ending: "otza")
    }

    _ = second_school(ane)
      .play_round([(copy ane, "biotza")], ending: "otza", joined: "biotza=bihotza")
    tab = ane.open_tab("/book")
    expect tab.texts(css(".crutch .word, .crutch p"))
      == ["bihotza", "Used at 3 of the last 3 chances.", "Try instead: izotza"]

    tab.visit("/rounds/{school.round(ending: "otza")}")
    tab.type("New word", "bihotza biotza izotza")
    tab.click("Add")
    expect tab.texts(css(".lines .word, .lines .badge"))
      == ["bihotza", "You lean on this", "biotza", "You lean on this", "izotza"]

    board = school.teacher.open_tab("{school.address()}/books/{school.student_id("Ane")}")
    expect board.count(css(".crutch")) == 0
    expect board.texts(css(".entries .word, .entries .badge")) == ["bihotza", "×2"]
  })
}

test "a teacher sees the part of a book that's from their class, and a classmate sees none"
    with scenarios, test_tabs {
  play(() => {
    school = new_school()
    (ane, jon) = (school.student("Ane"), school.student("Jon"))
    _ = school.play_round([(copy ane, "gari")])

    other = second_school(ane)
    _ = other.play_round([(copy ane, "sari")])
    expect ane.send(Server.books.mine()).word_count == 2

    tab = school.teacher.open_tab("{school.address()}?part=students")
    tab.click("Ane's rhyme book")
    expect tab.texts(css(".entries .word")) == ["gari"]

    anes_book = Server.books.of_student(school.class_id, school.student_id("Ane"))
    expect jon.send(anes_book) fails e and e.kind is :forbidden
    expect other.teacher.send(anes_book) fails e and e.kind is :not_found
    expect other.teacher.send(
      Server.books.of_student(other.class_id, school.student_id("Jon"))
    ) fails e and e.kind is :not_found
  })
}

// Her round in the other class would make "gari" a word that she leans on, and take "sari" off her
// words to learn.
test "a teacher and a classmate can't tell what a student does in another class" with scenarios {
  set_time_limit(5m)
  two_worlds.run(play, worlds => {
    school = new_school()
    (ane, jon) = (school.student("Ane"), school.student("Jon"))
    for _ in 0..2 {
      _ = school.play_round([(copy ane, "gari"), (copy jon, "gari sari")])
    }

    ane.send(Server.lists.add(school.round(), "gari"))

    other = second_school(ane)

    // Otherwise the outsiders would join by the code.
    other.teacher.send(Server.classes.replace_code(other.class_id))
    (scored, open) = (other.round(), other.round())
    _ = worlds.secretly(owner: ane, outsiders: [copy school.teacher, copy jon], () => {
      ane.send(Server.lists.add(open, "opari"))
      ane.send(Server.lists.add(scored, "gari sari"))
      other.close(scored)
      other.teacher.post_call(ruling_on(scored, "gari sari", :accepted))
    })

    _ = school.teacher.send(Server.books.of_student(school.class_id, school.student_id("Ane")))
    withdrawal = Server.people.withdraw(school.student_id("Ane"))
    for outsider in [copy school.teacher, copy jon] { _ = outsider.post_call(withdrawal) }
  })
}

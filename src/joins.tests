// Saving the fifth ruling, "Same as". Its page and its scores are tested with the other rulings'.
import tasks
import server/scenarios { TestClient }
import ./main { play }
import ./people { invited }
import ./rulings { Join, Ruling }
import ./school { School, joining, new_school, ruling_on }

pub data Otza { school: School, id: Text, ane: TestClient, unai: TestClient }

// A closed round with six spellings and no rulings.
pub fn otza_round() -> Otza {
  school = new_school()
  (ane, unai) = (school.student("Ane"), school.student("Unai"))
  id = school.closed_round(
    [
      (copy ane, "bihotza izotza"),
      (school.student("Ben"), "biotza hotza"),
      (copy unai, "bihotza biotza otza"),
      (school.student("Leire"), "arrotza"),
    ],
    ending: "otza",
  )

  Otza { school, id, ane, unai }
}

// Each saved ruling, as in "biotza=bihotza" or "hotza accepted".
pub fn saved(school: School, id: Str) -> List<Text> {
  school.teacher.send(Server.rulings.sheet(id)).filter_map(line => {
    if line.same_as is some(main) { return "{line.word}={main}" }
    "{line.word} {(try line.verdict).name}"
  })
}

pub fn unruled_main(word: Str) -> Text {
  "A main spelling has to be accepted or refused itself, and “{word}” isn't. Nothing was saved."
}

fn already_final(word: Str) -> Text {
  "“{word}” already has a ruling, which is final. Nothing was saved."
}

test "a save is refused whole if a join leads nowhere, or a word isn't on the sheet"
    with scenarios {
  play(() => {
    Otza { school, id, .. } = otza_round()
    for (joins, accepted, why) in [
      ("otza=otza", "", unruled_main("otza")),
      ("otza=otza", "otza", already_final("otza")),
      ("otza=hotza", "", unruled_main("hotza")),
      ("otza=zorrotza", "", unruled_main("zorrotza")),
      ("otza=hotza hotza=otza", "", unruled_main("hotza")),
      ("otza=biotza biotza=bihotza", "bihotza", unruled_main("biotza")),
      ("otza=hotza otza=izotza", "hotza izotza", already_final("otza")),
      ("", "zorrotza", "Nobody handed in “zorrotza”."),
      ("zorrotza=arrotza", "", "Nobody handed in “zorrotza”."),
      ("otza=zorrotza zorrotza=arrotza", "", "Nobody handed in “zorrotza”."),
    ] {
      expect school.teacher.send(joining(id, joins, accepted: "arrotza {accepted}")) fails e
        and e.message == why
    }

    two_words = Server.rulings.save(id, [Ruling { word: "arrotza", verdict: :accepted }], joins: [
      Join { word: "otza", main: "ho tza" },
    ])
    expect school.teacher.send(two_words) fails e
      and e.message == "A main spelling has to be a single word."
    expect saved(school, id).is_empty()
  })
}

test "a join is final, and so is its main spelling's ruling" with scenarios {
  play(() => {
    Otza { school, id, .. } = otza_round()
    for _ in 0..2 {
      school.teacher.send(joining(id, "biotza=bihotza", accepted: "bihotza izotza"))
    }

    for (joins, accepted, why) in [
      ("", "biotza", already_final("biotza")),
      ("biotza=izotza", "", already_final("biotza")),
      ("bihotza=izotza", "", already_final("bihotza")),
      ("otza=biotza", "", unruled_main("biotza")),
    ] {
      expect school.teacher.send(joining(id, joins, accepted: accepted)) fails e
        and e.message == why
    }

    expect saved(school, id) == ["bihotza accepted", "biotza=bihotza", "izotza accepted"]
  })
}

test "of two opposite joins that are sent at once, just one is saved, whole" with scenarios {
  play(() => {
    Otza { school, id, .. } = otza_round()
    saves = [
      joining(id, "otza=hotza", accepted: "hotza"),
      joining(id, "hotza=otza", accepted: "otza"),
    ]
    replies = tasks.map_index(2, i => school.teacher.post_call(saves[i]))
    expect replies.count(reply => reply.status() == 200) == 1
    expect saved(school, id)
      == if replies[0].status() == 200 {
        ["hotza accepted", "otza=hotza"]
      } else {
        ["hotza=otza", "otza accepted"]
      }
  })
}

test "only the class's teacher joins words" with scenarios {
  play(() => {
    Otza { school, id, ane, .. } = otza_round()
    school.teacher.send(ruling_on(id, "hotza", :accepted))
    expect ane.send(joining(id, "otza=hotza")) fails e and e.kind is :forbidden
    expect invited("Xabier", :teacher).0.send(joining(id, "otza=hotza")) fails e
      and e.kind is :not_found
    expect saved(school, id) == ["hotza accepted"]
  })
}

test "a typed main spelling stays on its own round's sheet, where more can be joined to it"
    with scenarios {
  play(() => {
    Otza { school, id, ane, .. } = otza_round()
    for _ in 0..2 {
      school.teacher.send(joining(id, "otza=Zorrotza", accepted: "zorrotza"))
    }

    school.teacher.send(joining(id, "hotza=zorrotza"))
    expect saved(school, id) == ["hotza=zorrotza", "otza=zorrotza", "zorrotza accepted"]
    typed = school.teacher.send(Server.rulings.sheet(id)).filter(line => not line.is_handed_in)
    expect typed.map(line => line.word) == ["zorrotza"]

    other = school.closed_round([(copy ane, "otza")], ending: "otza")
    expect school.teacher.send(joining(other, "otza=zorrotza")) fails e
      and e.message == unruled_main("zorrotza")
    expect school.teacher.send(ruling_on(other, "zorrotza", :accepted)) fails e
      and e.message == "Nobody handed in “zorrotza”."
    expect saved(school, other).is_empty()
  })
}

test "a half-ruled round can be finished with a join, and a scored one keeps its results"
    with scenarios {
  play(() => {
    school = new_school()
    (ane, ben) = (school.student("Ane"), school.student("Ben"))
    scored = school.play_round([(copy ane, "bihotza"), (copy ben, "biotza")], ending: "otza")
    id = school.closed_round([(copy ane, "bihotza"), (copy ben, "biotza")], ending: "otza")
    school.teacher.send(ruling_on(id, "bihotza", :accepted))

    school.teacher.send(joining(id, "biotza=bihotza"))
    expect school.places_in(id) == ["1. Ane 0", "1. Ben 0"]
    expect school.teacher.send(joining(scored, "biotza=bihotza")) fails e
      and e.message == already_final("biotza")
    expect school.words_in(scored) == ["bihotza accepted 1: Ane", "biotza accepted 1: Ben"]
  })
}

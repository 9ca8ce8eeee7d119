// Finishes overlapping rounds in generated orders, and checks which are on the first screen.
import server/scenarios { wait }
import ./classes
import ./lists
import ./main { play }
import ./rounds
import ./school { School, new_school, ruling_on }
import ./students

// The rounds are set in this order.
table Exercise | is_on_friday: Bool | has_list: Bool {
  homework     | false              | true
  skipped      | false              | false
  friday       | true               | true
  quiz         | false              | true
}

// A step closes its round, or else rules on its word, even if that has been done already.
type Steps = List<Exercise> where it.size <= 10

// Newest first, those that are under way, and of each class the one that was scored last.
fn expected_themes(scored_in_order: [Exercise]) -> List<Text> {
  shown = Exercise.all.filter(exercise => {
    not scored_in_order.has(exercise)
      or scored_in_order.last_where(it => it.is_on_friday == exercise.is_on_friday) == exercise
  })

  shown.reversed().map(exercise => Text(exercise.name))
}

fn finish_rounds(steps: [Exercise]) {
  play(() => {
    tuesday = new_school()
    friday = School { ..tuesday, class_id: tuesday.teacher.send(Server.classes.create("Friday")) }
    (teacher, ane) = (tuesday.teacher, tuesday.student("Ane"))
    _ = ane.send(Server.students.join(friday.code()))
    ids = Exercise.all.map(exercise => {
      school = if exercise.is_on_friday { friday } else { tuesday }
      id = school.round(theme: exercise.name)
      if exercise.has_list { ane.send(Server.lists.add(id, "gari")) }
      id
    })

    var closed = Set<Exercise>(), scored_in_order = List<Exercise>()
    for exercise in steps {
      wait(1m)
      id = ids[Int(exercise)]
      is_ruling = not closed.add(exercise) and exercise.has_list
      if is_ruling {
        teacher.send(ruling_on(id, "gari", :accepted))
      } else {
        teacher.send(Server.rounds.close(id))
      }

      if (is_ruling or not exercise.has_list) and not scored_in_order.has(exercise) {
        scored_in_order.push(exercise)
      }

      for member in [copy ane, copy teacher] {
        expect member.send(Server.rounds.current()).map(round => Text(round.setup.theme))
          == expected_themes(scored_in_order)
      }
    }
  })
}

test "the first screen has what's under way, and each class's latest results" (steps: Steps)
    with scenarios {
  set_time_limit(5m)
  finish_rounds(steps)
}

test "an old ruling that's sent again doesn't bring its round back" with scenarios {
  finish_rounds([:homework, :homework, :quiz, :quiz, :homework])
}

// An admin's list of all the classes, each of which they can hand to another teacher.
import calls
import widgets/toasts
import ../../share/names
import ../../src/handover { TaughtClass }
import ../../src/people { Person }

pub view Handovers(everyone: List<Person>) {
  live taught = Server.handover.list()
  live teachers = everyone.filter(person => {
    person.role is not :student and not person.is_invited and not person.is_disabled
  })

  if @taught is some(taught) and not taught.is_empty() {
    <section>
      <h2>"Who teaches each class"</h2>
      <ul class="list handovers">
        for group in taught { <HandoverRow group={group} teachers={@teachers}/> }
      </ul>
    </section>
  }
}

view HandoverRow(group: TaughtClass, teachers: List<Person>) {
  live decision = calls.deciding_on(group)

  <li>
    <div>{names.shown(group.name)} <small>"Taught by {names.shown(group.teacher)}"</small></div>
    <form
      class="row"
      on.submit={
        await Server.handover.hand_over(@decision.seen, form)
        form.reset()
        toasts.show("{names.shown(group.name)} has been handed over.", kind: :success)
      }
    >
      <select name="teacher_id" aria-label="New teacher of {group.name}" required>
        <option value="">"Choose a teacher"</option>
        for teacher in teachers {
          <option value={teacher.id}>"{names.shown(teacher.name)} ({teacher.email})"</option>
        }
      </select>
      <button aria-label="Hand over {group.name}">"Hand over"</button>
    </form>
  </li>
}

// What the instructor can look at.
import ./protocol { Query }
import ./reply { Reply }
import ./state { State }

pub fn run(state: State, query: Query) -> Reply {
  match query {
    :roster => list_students(state)
  }
}

fn list_students(state: State) -> Reply {
  lines = state.roster.students().map(student => {
    laptop = if student.brings_laptop { "brings a laptop" } else { "no laptop" }
    "{student.name}: skill {student.skill}, {laptop}"
  })

  Reply { lines, summary: lines.size.with_noun("student", "students") }
}

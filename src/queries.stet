// What the instructor can look at.
import ./names { Name }
import ./protocol { Query }
import ./reply { Reply }
import ./state { State }

pub fn run(state: State, query: Query) -> Reply {
  match query {
    :roster => list_students(state)
    :requests => list_requests(state)
    :plan => plan(state)
  }
}

fn list_students(state: State) -> Reply {
  lines = state.roster.students().map(student => {
    laptop = if student.brings_laptop { "brings a laptop" } else { "no laptop" }
    "{student.name}: skill {student.skill}, {laptop}"
  })

  Reply { lines, summary: lines.size.with_noun("student", "students") }
}

fn list_requests(state: State) -> Reply {
  lines = state.room.requests.map(((a, b)) => "{a} and {b}")
  Reply { lines, summary: lines.size.with_noun("request", "requests") }
}

pub fn plan(state: State) -> Reply {
  today = state.current_day()
  room = state.room
  everyone = state.roster.students().map(student => student.name)
  lines = labeled("here", room.unseated())
    + labeled("no laptop", everyone.filter(name => room.present.get(name) == false))
    + labeled("absent", everyone.filter(name => not room.present.has(name)))
  spares = "{room.free_spares()} of {room.spares} spares free"
  Reply { lines, summary: "roll call for {today.date}: {room.present.size} here, {spares}" }
}

// Returns one line, or none if there's nobody to list.
fn labeled(label: Str, students: [Name]) -> List<Text> {
  if students.is_empty() { [] } else { ["{label}: {names.join(students)}"] }
}

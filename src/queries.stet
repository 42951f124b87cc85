// What the instructor can look at.
import ./day { Timing }
import ./names { Name }
import ./protocol { Query }
import ./register
import ./reply { Reply }
import ./room { Group, Room }
import ./state { State }
import ./timesheet { Partnership }

pub fn run(state: State, query: Query, now: Moment, timing: Timing) -> Reply {
  match query {
    :roster => list_students(state)
    :requests => list_requests(state)
    :plan => plan(state)
    :review => list_partnerships("closing now would record", state.partnerships(now, timing))
    :history(typed) => register.show_history(state.history, state.roster.name(typed))
    :days => register.list_days(state.history)
    :register => register.list_attendance(state.history, state.roster)
    :day(number) => register.show_day(state.history, number)
  }
}

fn list_students(state: State) -> Reply {
  lines = state.roster.students().map(student => {
    laptop = if student.brings_laptop { "brings a laptop" } else { "no laptop" }
    "{student.name}: skill {student.skill}, {laptop}"
  })

  Reply { lines, summary: lines.size.with_noun("student", "students") }
}

fn list_requests(state: State) -> Reply {
  lines = state.room.requests.map(((a, b)) => "{a} and {b}")
  Reply { lines, summary: lines.size.with_noun("request", "requests") }
}

pub fn list_partnerships(title: Str, partnerships: [Partnership]) -> Reply {
  count = partnerships.count(each => each.outcome.took_place)
  Reply {
    lines: partnerships.map(each => each.line()),
    summary: "{title} {count.with_noun("partnership", "partnerships")}",
  }
}

pub fn plan(state: State) -> Reply {
  today = state.current_day()
  room = state.room
  everyone = state.roster.students().map(student => student.name)
  (title, unseated_label) = match today.phase {
    :roll_call => ("roll call", "here")
    :draft => ("draft", "FLAGGED")
    :announced(_) => ("announced", "FLAGGED")
  }

  lines = room.groups_by_desk().map(group => describe(group))
    + labeled(unseated_label, room.unseated())
    + labeled("no laptop", everyone.filter(name => room.present.get(name) == false))
    + labeled("absent", everyone.filter(name => not room.present.has(name)))
  spares = "{room.free_spares()} of {room.spares} spares free"
  Reply { lines, summary: "{title} for {today.date}: {room.present.size} here, {spares}" }
}

// The lines of a command's reply, once there's a proposal: the desks that have changed, any
// warnings, and whoever is still flagged.
pub fn changes(before: [Group], state: State, warnings: [Text] = []) -> List<Text> {
  if not state.has_proposal() { return [] }
  changed_desks(before, state.room) + warnings + labeled("FLAGGED", state.room.unseated())
}

fn changed_desks(before: [Group], room: Room) -> List<Text> {
  changed = room.groups_by_desk().filter(group => not before.has(group))
  freed = before.map(group => group.desk).filter(desk => room.is_free(desk)).sorted()
  changed.map(group => describe(group)) + freed.map(desk => "desk {desk} is free")
}

// LEAD doesn't outweigh an earlier group's time, or WORKED. So this lists the student's
// partnerships in their group that closing now would record without them as the lead.
pub fn lead_warnings(state: State, lead: Name, now: Moment, timing: Timing) -> List<Text> {
  if not state.current_day().is_announced() { return [] }
  group = state.room.group_of(lead) else panic("a lead has a group")
  state.partnerships(now, timing)
    .filter(each => each.outcome.took_place and each.lead != lead)
    .filter(each => each.has(lead) and group.without(lead).any(other => each.has(other)))
    .map(each => "still recorded: {each.line()}")
}

fn describe(group: Group) -> Text {
  if group.is_pinned { "{group.line()}, pinned" } else { group.line() }
}

// Returns one line, or none if there's nobody to list.
fn labeled(label: Str, students: [Name]) -> List<Text> {
  if students.is_empty() { [] } else { ["{label}: {names.join(students)}"] }
}

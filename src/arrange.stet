// Proposes groups.
import ./names { Name }
import ./preferences { Preferences }
import ./problem { Problem }
import ./room { Room }
import ./search

// Regroups everyone who isn't pinned.
pub fn propose(edit room: Room, preferences: Preferences) {
  for group in room.groups.filter(each => not each.is_pinned) {
    room.dissolve_group_of(group.lead())
  }

  group_the_unseated(edit room, preferences)
}

// Makes groups of the students who have none, as far as that's possible.
pub fn group_the_unseated(edit room: Room, preferences: Preferences) {
  students = room.unseated()
  teams = search.split(as_problem(room, students, preferences), room.free_spares())
  for team in teams.map(each => each.sorted()).sorted() {
    if team.size == 1 { continue }
    members = team.map(index => students[index])
    room.seat(room.free_desk(), members) catch _ { panic("the search follows the room's rules") }
  }
}

fn as_problem(room: Room, students: [Name], preferences: Preferences) -> Problem {
  var partner_costs = List.filled(students.size, List<Int?>.filled(students.size, none))
  for i, a in students {
    for j, b in students {
      if not room.must_stay_apart(a, b) { partner_costs[i][j] = preferences.partner_cost(a, b) }
    }
  }

  Problem { partner_costs, has_laptop: students.map(name => room.has_laptop(name)) }
}

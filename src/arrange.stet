// Proposes groups, and carries out the instructor's changes to them.
import ./names { Name }
import ./preferences { Preferences }
import ./problem { Problem }
import ./refusal { Refusal }
import ./room { Group, Room }
import ./search

// Regroups everyone who isn't pinned.
pub fn propose(edit room: Room, preferences: Preferences) {
  claim room.differs_only_in_groups(old room)

  for group in room.groups.filter(each => not each.is_pinned) {
    room.dissolve_group_of(group.lead())
  }

  group_the_unseated(edit room, preferences)
}

// Makes groups of the students who have none, as far as that's possible.
pub fn group_the_unseated(edit room: Room, preferences: Preferences) {
  claim room.differs_only_in_groups(old room)
  claim every group in old room.groups { room.groups.has(group) }

  students = room.unseated()
  teams = search.split(as_problem(room, students, preferences), room.free_spares())
  for team in teams.map(each => each.sorted()).sorted() {
    if team.size == 1 { continue }
    members = preferences.in_lead_order(team.map(index => students[index]))
    room.seat(room.free_desk(), members) catch _ { panic("the search follows the room's rules") }
  }
}

fn as_problem(room: Room, students: [Name], preferences: Preferences) -> Problem {
  var partner_costs = List.filled(students.size, List<Int?>.filled(students.size, none))
  for i, a in students {
    for j, b in students {
      if not room.must_stay_apart(a, b) { partner_costs[i][j] = preferences.search_cost(a, b) }
    }
  }

  Problem { partner_costs, has_laptop: students.map(name => room.has_laptop(name)) }
}

// ## The instructor's changes
// If one of these fails, discard the room, since some groups may have been dissolved.

// It may leave other students for a repair to seat.
pub fn pin(edit room: Room, members: [Name]) {
  claim room.differs_only_in_groups(old room)
  claim if succeeds {
    every group in old room.groups { room.keeps_the_rest(group, members) }
  }

  desk = members.filter_map(name => room.group_of(name)?.desk).first()
  newcomer = newcomer_among(room, members)
  room.unseat(members)

  spec unseated = room

  // A pinned group has first call on the spares.
  if room.needs_spare(members) and room.free_spares() == 0 {
    borrower = room.groups.last_where(group => group.uses_spare and not group.is_pinned)?.lead()
    if borrower is some(name) { room.dissolve_group_of(name) }
  }

  new_desk = if desk is some(former) and room.is_free(former) { former } else { room.free_desk() }
  room.seat(new_desk, members, is_pinned: true, newcomer: newcomer)
  prove if unseated.free_spares() <= 0 { room.free_spares() <= 0 }
}

// If two of a trio are already together, the third joins them. If all three are, nothing changes.
fn newcomer_among(room: Room, members: [Name]) -> Name? {
  if members.size < 3 { return none }
  core = try room.groups.first_where(group => members.count(name => group.members.has(name)) >= 2)
  members.first_where(name => not core.members.has(name)) else core.newcomer
}

pub fn unpin(edit room: Room, name: Name) {
  group = room.group_of(name) else fail Refusal.no_group(name)
  room.dissolve_group_of(name)
  room.reseat(Group { ..group, is_pinned: false })
}

// Each takes the other's place, and one of them may have none.
pub fn swap_places(edit room: Room, a: Name, b: Name) {
  claim room.differs_only_in_groups(old room)

  if room.group_of(a) == room.group_of(b) { fail Refusal.nothing_to_swap }
  groups = [a, b].filter_map(name => room.group_of(name))
  for group in groups { room.dissolve_group_of(group.lead()) }
  for group in groups {
    members = group.members.map(name => swapped(name, a, b))
    room.reseat(Group {
      ..group,
      members,
      newcomer: group.newcomer.map(name => swapped(name, a, b)),
    })
  }
}

fn swapped(name: Name, a: Name, b: Name) -> Name {
  if name == a { b } else if name == b { a } else { name }
}

pub fn set_lead(edit room: Room, name: Name) {
  group = room.group_of(name) else fail Refusal.no_group(name)
  room.dissolve_group_of(name)
  room.reseat(Group { ..group, members: [name] + group.without(name) })
}

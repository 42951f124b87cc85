// Seats the students who have no group, and changes at most one group for each of them. It never
// changes a pinned group. Whoever is left stays flagged, and the next repair tries them again.
import ./arrange
import ./names { Name }
import ./preferences { Preferences }
import ./room { Group, Room }

// A trio gives up the student who joined it last, unless that would mean a worse repeat. So this is
// more than any gap in skill costs, and less than a repeat does.
const uprooting_cost = 200

type Move = join(pair: Group) | split(trio: Group, partner: Name)

pub fn repair(edit room: Room, preferences: Preferences) {
  claim room.differs_only_in_groups(old room)

  var has_moved = true
  while has_moved {
    // Grouping them with each other disturbs nobody, so it comes first.
    arrange.group_the_unseated(edit room, preferences)

    // A move may free a spare or leave a pair, which can help someone who was passed over.
    has_moved = false
    for student in room.unseated() {
      moves = possible_moves(room, student)
      best = moves.min_by(move => move.rank(student, preferences)) else continue
      best.apply(edit room, student) catch _ { panic("a possible move follows the room's rules") }
      has_moved = true
    }
  }
}

fn possible_moves(room: Room, student: Name) -> List<Move> {
  var moves = List<Move>()
  for group in room.groups {
    if group.is_pinned { continue }
    partners = group.members.filter(member => not room.must_stay_apart(student, member))
    if group.members.size == 2 {
      if partners.size == 2 { moves.push(:join(group)) }
      continue
    }

    spares = room.free_spares() + if group.uses_spare { 1 } else { 0 }

    // The lead comes last, so in a tie they stay at their desk.
    for partner in partners.reversed() {
      pairs: List<List<Name>> = [group.without(partner), [partner, student]]
      if pairs.count(pair => room.needs_spare(pair)) <= spares {
        moves.push(:split(group, partner))
      }
    }
  }

  moves
}

// The lowest is best. Two pairs are better than two trios, so any split comes before any join.
fn Move.rank(self, student: Name, preferences: Preferences) -> (Int, Int) {
  match self {
    :split(trio, partner) => {
      uprooting = if trio.members.last() == partner { 0 } else { uprooting_cost }
      saving = preferences.joining_cost(partner, trio.without(partner))
      (0, preferences.partner_cost(student, partner) + uprooting - saving)
    }
    :join(pair) => (1, preferences.joining_cost(student, pair.members))
  }
}

fn Move.apply(self, edit room: Room, student: Name) {
  match self {
    :join(pair) => {
      room.dissolve_group_of(pair.lead())
      room.seat(pair.desk, pair.members + [student])
    }
    :split(_, partner) => {
      room.unseat(partner)
      room.seat(room.free_desk(), [partner, student])
    }
  }
}

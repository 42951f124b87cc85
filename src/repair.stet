// Seats the students who have no group, and changes at most one group for each of them. It never
// changes a pinned group. Whoever is left stays flagged, and the next repair tries them again.
part repair_rules, proofs/repair

import ./arrange
import ./names { Name }
import ./preferences { Preferences }
import ./room { Group, Room }

// Between moves that otherwise rank the same, a trio gives up the student who joined it last,
// unless that would mean another repeat. So this is more than any gap in skill costs, and less than
// a repeat does.
const uprooting_cost = 200

type Move = join(pair: Group) | split(trio: Group, partner: Name)

// The lowest is best, and an earlier field outweighs all the later ones.
data Rank {
  makes_a_trio: Bool,  // Two pairs are better than two trios.
  has_recent_partner: Bool = false,
  parts_a_pair: Bool = false,
  cost: Int,
}

Rank is Ordered

pub fn repair(edit room: Room, preferences: Preferences) {
  claim room.differs_only_in_groups(old room)
  claim is_small_repair(old room, room)
  claim keeps_repair_small(old room, room)
  claim no_group_has_room(room)

  // Only a move breaks up a group, and each is the one that it should be.
  claim never uses Room.dissolve_group_of except [Move.apply]
  claim before Move.apply(move, current, student) {
    move.is_considerate(current, student, preferences)
  }

  var has_moved = true
  proof nothing_disturbed(room, room)
  while has_moved {
    invariant has_moved or no_group_has_room(room)
    invariant room.differs_only_in_groups(old room) and keeps_repair_small(old room, room)

    spec ungrouped = room

    // Grouping them with each other disturbs nobody, so it comes first.
    arrange.group_the_unseated(edit room, preferences)
    prove every start: Room {
      if is_small_repair(start, ungrouped) { is_small_repair(start, room) }
    } by {
      new_groups_disturb_nobody(start, ungrouped, room)
    }

    // A move may free a spare or leave a pair, which can help someone who was passed over.
    has_moved = false
    spec grouped = room
    waiting = room.unseated()
    for at, student in waiting {
      invariant has_moved or identical(room, grouped)
      invariant has_moved or every i in 0..at { has_no_move(grouped, waiting[i]) }

      spec unmoved = room
      best = best_move(room, student, preferences) else continue
      best.apply(edit room, student) catch _ { panic("a possible move follows the room's rules") }
      prove every start: Room {
        if is_small_repair(start, unmoved) { is_small_repair(start, room) }
      } by {
        one_move_is_small(start, unmoved, room, student, best.group())
      }

      has_moved = true
    }
  }
}

fn best_move(room: Room, student: Name, preferences: Preferences) -> Move? {
  claim if result is some(move) {
    move.is_possible(room, student) and move.is_considerate(room, student, preferences)
  } else {
    has_no_move(room, student)
  }

  possible_moves(room, student).min_by(move => move.rank(student, preferences))
}

fn possible_moves(room: Room, student: Name) -> List<Move> {
  claim every group in room.groups { has_splits_of(result, room, student, group) }
  claim every move in result { move.is_possible(room, student) }
  claim if result.is_empty() { has_no_move(room, student) }

  var moves = List<Move>()
  for at, group in room.groups {
    invariant if moves.is_empty() {
      every i in 0..at { not has_room_for(room, student, room.groups[i]) }
    }

    invariant every move in moves { move.is_possible(room, student) }
    invariant every i in 0..at { has_splits_of(moves, room, student, room.groups[i]) }

    if group.is_pinned { continue }
    partners = group.members.filter(member => not room.must_stay_apart(student, member))
    if group.members.size == 2 {
      if partners.size == 2 { moves.push(:join(group)) }
      continue
    }

    spares = room.free_spares() + if group.uses_spare { 1 } else { 0 }
    spec was_empty = moves.is_empty()

    // The lead comes last, so in a tie they stay at their desk.
    candidates = partners.reversed()
    for tried, partner in candidates {
      invariant if moves.is_empty() {
        was_empty and every i in 0..tried { not can_split(room, student, group, candidates[i]) }
      }

      invariant every move in moves { move.is_possible(room, student) }
      invariant every i in 0..at { has_splits_of(moves, room, student, room.groups[i]) }
      invariant every i in 0..tried {
        if can_split(room, student, group, candidates[i]) {
          moves.has(:split(group, candidates[i]))
        }
      }

      pairs: List<List<Name>> = [group.without(partner), [partner, student]]
      if pairs.count(pair => room.needs_spare(pair)) <= spares {
        moves.push(:split(group, partner))
      }
    }
  }

  moves
}

fn Move.rank(self, student: Name, preferences: Preferences) -> Rank {
  match self {
    :split(trio, partner) => {
      uprooting = if trio.last_to_join() == partner { 0 } else { uprooting_cost }
      saving = preferences.joining_cost(partner, trio.without(partner))
      Rank {
        makes_a_trio: false,
        has_recent_partner: preferences.are_recent_partners(student, partner),
        parts_a_pair: trio.newcomer is some(newcomer) and newcomer != partner,
        cost: preferences.partner_cost(student, partner) + uprooting - saving,
      }
    }
    :join(pair) => Rank {
      makes_a_trio: true,
      cost: preferences.joining_cost(student, pair.members),
    }
  }
}

fn Move.apply(self, edit room: Room, student: Name) {
  proved require @is_possible(room, student)
  proved require room.present.has(student) and not room.is_seated(student)
  claim room.differs_only_in_groups(old room)
  claim succeeds and is_one_move(old room, room, student, @group())
  claim any group in room.groups {
    group.desk == @group().desk and match self {
      :join(pair) => group.members == pair.members + [student] and group.newcomer == student
      :split(trio, partner) => group.members == trio.without(partner)
    }
  }

  proof room.groups_share_nobody()
  prove every group in room.groups {
    group == @group() or every name in @group().members { not group.members.has(name) }
  }

  match self {
    :join(pair) => {
      room.dissolve_group_of(pair.lead())
      prove room.allows([pair.members[0], pair.members[1], student])
      prove pair.members + [student] == [pair.members[0], pair.members[1], student]
      room.seat(pair.desk, pair.members + [student], newcomer: student)
    }
    :split(trio, partner) => {
      room.dissolve_group_of(partner)
      prove room.allows(trio.without(partner))
      room.seat(trio.desk, trio.without(partner))
      prove every name: Name {
        room.is_seated(name) == ((old room).is_seated(name) and name != partner)
      }

      prove room.allows([partner, student])
      room.seat(room.free_desk(), [partner, student])
    }
  }
}

// Why a repair stays small from one step to the next.
part of repair

spec fn Move.group(self) -> Group {
  match self {
    :join(group) | :split(group, _) => group
  }
}

spec fn Move.is_possible(self, room: Room, student: Name) -> Bool {
  room.groups.has(@group()) and not @group().is_pinned and match self {
    :join(pair) => can_join(room, student, pair)
    :split(trio, partner) => can_split(room, student, trio, partner)
  }
}

spec fn has_splits_of(moves: [Move], room: Room, student: Name, group: Group) -> Bool {
  group.is_pinned or every partner in group.members {
    if can_split(room, student, group, partner) { moves.has(:split(group, partner)) }
  }
}

// The student got a seat, nobody lost one, and no group changed but that one.
spec fn is_one_move(before: Room, after: Room, student: Name, changed: Group) -> Bool {
  before.present.has(student)
    and not before.is_seated(student)
    and (every name: Name {
      after.is_seated(name) == (before.is_seated(name) or name == student)
    })
    and every group in before.groups { group == changed or after.groups.has(group) }
}

pub proof fn nothing_disturbed(start: Room, room: Room) {
  require every group in start.groups { room.groups.has(group) or not is_all_here(group, room) }
  claim is_small_repair(start, room)
}

proof fn new_groups_disturb_nobody(start: Room, before: Room, after: Room) {
  require is_small_repair(start, before), identical(after.present, before.present)
  require every group in before.groups { after.groups.has(group) }
  claim is_small_repair(start, after)

  prove keeps_seats_and_pins(start, after)
  prove helped(start, after) >= helped(start, before)
}

proof fn one_move_is_small(start: Room, before: Room, after: Room, student: Name, changed: Group) {
  require is_small_repair(start, before), identical(after.present, before.present)
  require is_one_move(before, after, student, changed)
  require before.groups.has(changed), not changed.is_pinned
  claim is_small_repair(start, after)

  prove start.groups.count(group => group.members.has(changed.members[0])) <= 1 by {
    prove start.present.has(changed.members[0])
      or every group in start.groups { not group.members.has(changed.members[0]) }
  }

  prove disturbed(start, after)
    <= disturbed(start, before) + start.groups.count(group => group.members.has(changed.members[0]))

  prove not had_whole_group(student, start, after)
  prove helped(start, after) > helped(start, before)
}

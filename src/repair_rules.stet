// What a repair has to do, in the terms that its claims use.
part of repair

// ## Small repairs

// Whether `after` has changed no more than it may of the groups in `before` that nobody has left.
// Their members all still have seats, and the pinned ones are just as they were. Of the rest, no
// more have changed than there are other students who now have a seat.
pub spec fn is_small_repair(before: Room, after: Room) -> Bool {
  keeps_seats_and_pins(before, after) and disturbed(before, after) <= helped(before, after)
}

// Whether this step can follow any small repair, and still leave it small.
pub spec fn keeps_repair_small(before: Room, after: Room) -> Bool {
  every start: Room {
    if is_small_repair(start, before) { is_small_repair(start, after) }
  }
}

spec fn keeps_seats_and_pins(before: Room, after: Room) -> Bool {
  every group in before.groups {
    if is_all_here(group, after) {
      (after.groups.has(group) or not group.is_pinned)
        and every name in group.members { after.is_seated(name) }
    }
  }
}

spec fn disturbed(before: Room, after: Room) -> Int {
  before.groups.count(group => is_all_here(group, after) and not after.groups.has(group))
}

spec fn helped(before: Room, after: Room) -> Int {
  after.present.keys()
    .count(name => after.is_seated(name) and not had_whole_group(name, before, after))
}

spec fn had_whole_group(name: Name, before: Room, after: Room) -> Bool {
  any group in before.groups { group.members.has(name) and is_all_here(group, after) }
}

pub spec fn is_all_here(group: Group, room: Room) -> Bool {
  every name in group.members { room.present.has(name) }
}

// ## Flags

// Whoever has no seat can't join a pair or take a partner from a trio, unless it's a pinned one.
pub spec fn no_group_has_room(room: Room) -> Bool {
  every student, _ in room.present { room.is_seated(student) or has_no_move(room, student) }
}

spec fn has_no_move(room: Room, student: Name) -> Bool {
  every group in room.groups { not has_room_for(room, student, group) }
}

spec fn has_room_for(room: Room, student: Name, group: Group) -> Bool {
  not group.is_pinned
    and (can_join(room, student, group)
      or any partner in group.members { can_split(room, student, group, partner) })
}

spec fn can_join(room: Room, student: Name, group: Group) -> Bool {
  group.members.size == 2
    and every member in group.members { not room.must_stay_apart(student, member) }
}

// Each of the two pairs needs a laptop.
spec fn can_split(room: Room, student: Name, group: Group, partner: Name) -> Bool {
  stayers_have_one = any name in group.members { name != partner and room.has_laptop(name) }
  movers_have_one = room.has_laptop(partner) or room.has_laptop(student)
  spares = room.free_spares() + Int(group.uses_spare)
  group.members.size == 3
    and group.members.has(partner)
    and not room.must_stay_apart(student, partner)
    and Int(stayers_have_one) + Int(movers_have_one) + spares >= 2
}

// ## Whom a trio gives up

// Whether it takes one of two who were a pair before the third joined them.
spec fn parts_a_pair(trio: Group, partner: Name) -> Bool {
  trio.newcomer is not none and trio.newcomer != partner
}

// It gives the student a recent partner only if every allowed move from a trio would. It parts a
// pair only if every other would too, or would give them a recent partner where this one doesn't.
spec fn Move.is_considerate(self, room: Room, student: Name, preferences: Preferences) -> Bool {
  :split(trio, partner) = self else return true
  is_recent = preferences.are_recent_partners(student, partner)
  every group in room.groups {
    every other in group.members {
      if not group.is_pinned and can_split(room, student, group, other) {
        other_is_recent = preferences.are_recent_partners(student, other)
        (other_is_recent or not is_recent)
          and if parts_a_pair(trio, partner) {
            parts_a_pair(group, other) or (other_is_recent and not is_recent)
          }
      }
    }
  }
}

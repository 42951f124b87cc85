// Who is here, and who sits with whom. Other modules can't write a Room's fields, so whatever they
// propose, its claims hold.
import server/store
import ./names { Name, Renaming }
import ./refusal { Refusal }

pub const max_requests = 2_000

pub data Group {
  desk: Int,            // A group keeps its desk through repairs.
  members: List<Name>,  // The lead comes first.
  is_pinned: Bool,
  uses_spare: Bool,
  newcomer: Name? = none,  // In a trio that began as a pair, it's whoever joined them.
}

pub fn Group.lead(self) -> Name { @members[0] }

// In a trio that began as one, that's whoever is listed last.
pub fn Group.last_to_join(self) -> Name? { @newcomer else @members.last() }

fn Group.has_any(self, students: [Name]) -> Bool { @members.any(name => students.has(name)) }

pub fn Group.without(self, name: Name) -> List<Name> {
  claim if @members is [a, b, c] and a != b and a != c and b != c and @members.has(name) {
    result == if name == a { [b, c] } else if name == b { [a, c] } else { [a, b] }
  }

  @members.filter(member => member != name)
}

// Students see this, so it leaves out whether the group is pinned.
pub fn Group.line(self) -> Text {
  spare = if @uses_spare { ", on a spare laptop" } else { "" }
  "desk {@desk}: {@lead()} (lead) + {names.join(@members[1..], " + ")}{spare}"
}

pub type Room {
  // For each student who is here, whether they have a laptop with them.
  pub readonly present: Map<Name, Bool> = Map(),
  pub readonly groups: List<Group> = [],
  pub readonly spares: Size = 0,
  // Requests to stay apart. Each is stored one way round, and holds both ways.
  pub readonly requests: Set<(Name, Name)> = Set(),
}
  // Every group is a pair or a trio, of different students who are here.
  claim every group in @groups { is_pair_or_trio(group.members) }
  claim every group in @groups {
    every name in group.members { @present.has(name) }
  }

  // Nobody is in two groups.
  // allow(slow-guard): a room holds one class, whose size the roster limits.
  claim every name, _ in @present { @groups.count(group => group.members.has(name)) <= 1 }

  // Two students who asked to stay apart are never in the same group.
  claim every group in @groups {
    every a in group.members {
      every b in group.members { not @requests.has((a, b)) }
    }
  }

  // Nobody has to stay apart from themselves, which would keep them out of every group.
  claim every request in @requests { request.0 != request.1 }

  // No other method adds a request or loses one.
  claim every method except [keep_apart, drop_request, rename] {
    identical(@requests, old @requests)
  }

  // Every group has a laptop, and no more spares are lent than there are.
  claim every group in @groups {
    group.uses_spare or group.members.any(name => @present.get(name) == true)
  }
  claim @groups.count(group => group.uses_spare) <= @spares

pub Room is store.Row

pub fn Room.new() -> Room { Room {} }

fn is_pair_or_trio(members: [Name]) -> Bool {
  match members {
    [a, b] => a != b
    [a, b, c] => a != b and a != c and b != c
    else => false
  }
}

pub proof fn Room.groups_share_nobody(self) {
  claim every j in 0..@groups.size {
    every i in 0..j {
      every name in @groups[i].members { not @groups[j].members.has(name) }
    }
  }

  prove every name: Name {
    every j in 0..@groups.size {
      @groups.count(group => group.members.has(name))
        == @groups[..j].count(group => group.members.has(name))
          + @groups[j..].count(group => group.members.has(name))
    }
  }
}

// ## Looking around

pub fn Room.groups_by_desk(self) -> List<Group> { @groups.sorted_by(group => group.desk) }

pub fn Room.group_of(self, name: Name) -> Group? {
  @groups.first_where(group => group.members.has(name))
}

pub fn Room.is_seated(self, name: Name) -> Bool { @groups.any(group => group.members.has(name)) }

// Once there's a proposal, these are the students who are flagged for the instructor.
pub fn Room.unseated(self) -> List<Name> {
  // Everyone who is here is either in exactly one group or in this list, which has nobody else.
  claim every name, _ in @present {
    @groups.count(group => group.members.has(name)) == if result.has(name) { 0 } else { 1 }
  }

  claim every name in result { @present.has(name) and not @is_seated(name) }
  claim every j in 0..result.size {
    every i in 0..j { result[i] != result[j] }
  }

  names.alphabetical(@present.keys().filter(name => not @is_seated(name)))
}

pub fn Room.has_laptop(self, name: Name) -> Bool { @present.get(name) == true }

pub fn Room.needs_spare(self, members: [Name]) -> Bool {
  not members.any(name => @has_laptop(name))
}

pub fn Room.free_spares(self) -> Int { @spares - @groups.count(group => group.uses_spare) }

pub fn Room.must_stay_apart(self, a: Name, b: Name) -> Bool {
  @requests.has((a, b)) or @requests.has((b, a))
}

pub fn Room.is_free(self, desk: Int) -> Bool { @groups.all(group => group.desk != desk) }

pub fn Room.free_desk(self) -> Int {
  var desk = 1
  while not @is_free(desk) { desk += 1 }
  desk
}

// ## Seating

pub spec fn Room.differs_only_in_groups(self, before: Room) -> Bool {
  identical(@present, before.present)
    and @spares == before.spares
    and identical(@requests, before.requests)
}

pub spec fn Room.allows(self, members: [Name]) -> Bool {
  2 <= members.size <= 3
    and (every j in 0..members.size {
      every i in 0..j { members[i] != members[j] }
    })
    and (every name in members { @present.has(name) })
    and (every a in members {
      every b in members { not @requests.has((a, b)) }
    })
    and (@free_spares() > 0 or any name in members { @present.get(name) == true })
}

// Makes a group of students who aren't in one.
pub fn Room.seat(
  edit self,
  desk: Int,
  members: [Name],
  is_pinned: Bool = false,
  newcomer: Name? = none,
) {
  claim identical(self, Room { ..old self, groups: @groups })

  // It refuses only a group that would break a rule, and adds any other as it was given.
  claim succeeds == (old self).allows(members)
  claim if succeeds {
    uses_spare = (old self).needs_spare(members)
    @groups == old @groups + [Group { desk, members, is_pinned, uses_spare, newcomer }]
  } else {
    @groups == old @groups
  }

  if not is_pair_or_trio(members) { fail Refusal.not_a_group }
  for name in members {
    if not @present.has(name) { fail Refusal.absent(name) }
    if @is_seated(name) {
      panic("a student has to leave one group before joining another")
    }
  }

  prove every name in members { @groups.count(group => group.members.has(name)) == 0 }

  if members.any(a => members.any(b => @requests.has((a, b)))) { fail Refusal.kept_apart }
  uses_spare = @needs_spare(members)
  if uses_spare and @free_spares() <= 0 { fail Refusal.no_laptop }
  @groups.push(Group { desk, members, is_pinned, uses_spare, newcomer })
}

// Brings back a dissolved group, or a changed copy of it. It works out `uses_spare` afresh.
pub fn Room.reseat(edit self, group: Group) {
  @seat(group.desk, group.members, group.is_pinned, group.newcomer)
}

// Breaks up a student's group, if they're in one.
pub fn Room.dissolve_group_of(edit self, name: Name) {
  claim identical(self, Room { ..old self, groups: @groups })
  claim @groups == (old @groups).filter(group => not group.members.has(name))

  // Its members have no other group, and its spare is free again.
  claim every former in old @groups {
    if former.members.has(name) {
      (every other in former.members { not @is_seated(other) })
        and @free_spares() == (old self).free_spares() + Int(former.uses_spare)
    }
  }

  proof @groups_share_nobody()
  @groups.retain(group => not group.members.has(name))
}

// Those who stay in a group keep its desk and its pin, unless just one stays, or they need a spare
// and none is free.
pub spec fn Room.keeps_the_rest(self, former: Group, movers: [Name]) -> Bool {
  rest = former.members.filter(name => not movers.has(name))
  may_need_spare = former.uses_spare or @needs_spare(rest)
  rest.size < 2 or (may_need_spare and @free_spares() <= 0) or any group in @groups {
    group.members == rest
      and group.desk == former.desk
      and group.is_pinned == former.is_pinned
      and (may_need_spare or not group.uses_spare)
  }
}

// Takes students out of their groups, all at once, so a spare that one frees can go to another's.
pub fn Room.unseat(edit self, movers: [Name]) {
  claim every name in movers { not @is_seated(name) }
  claim identical(self, Room { ..old self, groups: @groups })
  claim every former in old @groups { @keeps_the_rest(former, movers) }

  // The other groups stay as they were.
  claim every former in old @groups { former.has_any(movers) or @groups.has(former) }

  // A group that had a spare keeps it, and pinned groups have first call on any others.
  affected = @groups
    .filter(group => group.has_any(movers))
    .sorted_by(group => (not group.uses_spare, not group.is_pinned, group.desk))
  @groups.retain(group => not group.has_any(movers))
  for at, group in affected {
    invariant every name in movers { not @is_seated(name) }
    invariant every former in old @groups { former.has_any(movers) or @groups.has(former) }
    invariant every i in 0..at { @keeps_the_rest(affected[i], movers) }

    members = group.members.filter(name => not movers.has(name))
    prove (old @groups).has(group)
    prove every name in members { group.members.has(name) and @present.has(name) }
    prove every a in members {
      every b in members { not @requests.has((a, b)) }
    }

    prove members.size < 2 or is_pair_or_trio(members)
    prove members.size < 2 or @allows(members) or (@free_spares() <= 0 and @needs_spare(members))
    @reseat_if_possible(Group { ..group, members, newcomer: none })
    prove @keeps_the_rest(group, movers)
  }
}

// If its members can't work together, they're left for a repair to seat.
fn Room.reseat_if_possible(edit self, group: Group) {
  @reseat(group) catch _ {}
}

// ## Attendance and laptops

// Marks a student as present. If they already are, it only changes whether they have a laptop.
pub fn Room.check_in(edit self, name: Name, has_laptop: Bool) {
  claim @present.get(name) == has_laptop
  claim every other: Name {
    other == name or @present.get(other) == (old @present).get(other)
  }

  claim (old @present).has(name) or @groups == old @groups

  former = @group_of(name)
  @dissolve_group_of(name)
  @present[name] = has_laptop
  if former is some(group) { @reseat_if_possible(group) }
}

pub fn Room.check_out(edit self, leavers: [Name]) {
  claim every name: Name {
    @present.has(name) == ((old @present).has(name) and not leavers.has(name))
  }

  claim every name: Name {
    leavers.has(name) or @present.get(name) == (old @present).get(name)
  }

  claim every former in old @groups {
    @keeps_the_rest(former, former.members.filter(name => not @present.has(name)))
  }

  @unseat(leavers)
  @present.retain((name, _) => not leavers.has(name))
}

// If too many spares are out, it dissolves groups that have one, and pinned groups last.
pub fn Room.set_spares(edit self, spares: Size) {
  while @groups.count(group => group.uses_spare) > spares {
    borrowers = @groups.filter(group => group.uses_spare)
    loser = borrowers.min_by(group => (group.is_pinned, -group.desk)) else panic("a spare is out")
    @dissolve_group_of(loser.members[0])
  }

  @spares = spares
}

// The requests and the spares are kept for the next day.
pub fn Room.send_everyone_home(edit self) {
  @groups.clear()
  @present.clear()
}

// ## Requests to stay apart

// If the two are together now, the second one leaves the group.
pub fn Room.keep_apart(edit self, a: Name, b: Name) {
  claim if succeeds { @requests.has((a, b)) or @requests.has((b, a)) }
  claim @other_requests_match(old self, a, b)

  if a == b { fail Refusal.not_a_group }
  if @must_stay_apart(a, b) { return }
  if @requests.size >= max_requests { fail Refusal.full(max_requests, "requests") }
  if @groups.any(group => group.members.has(a) and group.members.has(b)) { @unseat([b]) }
  @requests.add((a, b))
}

pub fn Room.drop_request(edit self, a: Name, b: Name) {
  claim not @must_stay_apart(a, b)
  claim @other_requests_match(old self, a, b)

  if not @must_stay_apart(a, b) { fail Refusal.no_request }
  @requests.retain(request => request != (a, b) and request != (b, a))
}

spec fn Room.other_requests_match(self, before: Room, a: Name, b: Name) -> Bool {
  every request: (Name, Name) {
    request == (a, b) or request == (b, a) or @requests.has(request) == before.requests.has(request)
  }
}

// ## Renaming

// Everyone has the same desk, place, laptop and requests as before.
pub spec fn Room.is_renamed(self, before: Room, renaming: Renaming) -> Bool {
  opaque
  @spares == before.spares
    and @groups.size == before.groups.size
    and (every i in 0..@groups.size { @groups[i].is_renamed(before.groups[i], renaming) })
    and every a: Name {
      @present.get(renaming.apply(a)) == before.present.get(a) and every b: Name {
        @must_stay_apart(renaming.apply(a), renaming.apply(b)) == before.must_stay_apart(a, b)
      }
    }
}

spec fn Group.is_renamed(self, before: Group, renaming: Renaming) -> Bool {
  (@desk, @is_pinned, @uses_spare) == (before.desk, before.is_pinned, before.uses_spare)
    and @newcomer == before.newcomer.map(name => renaming.apply(name))
    and @members.size == before.members.size
    and every i in 0..@members.size { @members[i] == renaming.apply(before.members[i]) }
}

pub fn Room.rename(edit self, renaming: Renaming) {
  claim @is_renamed(old self, renaming)

  present = renaming.apply_to_keys(@present)
  groups = @groups.map(group => group.renamed(renaming))
  requests = Set.of(@requests.map(((a, b)) => (renaming.apply(a), renaming.apply(b))))
  prove every a: Name {
    every b: Name {
      requests.has((a, b)) == @requests.has((renaming.apply(a), renaming.apply(b)))
    }
  }

  prove every name: Name {
    groups.count(group => group.members.has(name))
      == @groups.count(group => group.members.has(renaming.apply(name)))
  }

  prove every name: Name { @groups.count(group => group.members.has(name)) <= 1 }
  prove every name: Name { groups.count(group => group.members.has(name)) <= 1 }
  self = Room { present, groups, spares: @spares, requests }
}

fn Group.renamed(self, renaming: Renaming) -> Group {
  claim result.is_renamed(self, renaming)
  claim every name: Name {
    result.members.has(name) == @members.has(renaming.apply(name))
  }

  Group {
    ..self,
    members: @members.map(name => renaming.apply(name)),
    newcomer: @newcomer.map(name => renaming.apply(name)),
  }
}

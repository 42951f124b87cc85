// What NOTES.md says that a request does to the groups, and what the repair after it may do.
import ./model { Model }
import ./seating { Desk, Seating, pairs_of, students_in }

// ## The request's own effect

// Returns each way that an accepted request may leave the groups before any repair. A pin's desk is
// up to the program, so it's read from `after`.
pub fn direct_effects(
  model: Model,
  request: Str,
  before: Seating,
  after: Seating,
) -> List<Seating> {
  named = students_in(request)
  var desks = copy before.desks
  match request.cut(' ').0 {
    "LEFT" | "WITHDRAW" => remove(edit desks, named, model)
    "APART" => if before.desk_of(named[0]) == before.desk_of(named[1]) {
      remove(edit desks, named[1..], model)
    }
    "LAPTOP" => lend_spares(edit desks, model)
    "SPARES" => while desks.count(desk => desk.has_spare) > model.spares {
      losers =
        desks.filter(desk => desk.has_spare).sorted_by(desk => (desk.is_pinned, -desk.number))
      desks.retain(desk => desk != losers[0])
    }
    "SWAP" => {
      desks = desks.map(desk => desk.swapped(named[0], named[1]))
      for edit desk in desks { desk.has_spare = model.needs_spare(desk.members) }
    }
    "LEAD" => if edit desks.first_where(each => each.members.has(named[0])) is some(desk) {
      desk.members = named + desk.members.filter(name => name != named[0])
    }
    "UNPIN" => if edit desks.first_where(each => each.members.has(named[0])) is some(desk) {
      desk.is_pinned = false
    }
    "PIN" => return pin(desks, named, after.desk_of(named[0])?.number else 0, model)
    "PROPOSE" => desks.retain(desk => desk.is_pinned)
    "CLOSE" | "CANCEL" => desks.clear()
    else => {}
  }

  [Seating { desks }]
}

fn remove(edit desks: List<Desk>, names: [Text], model: Model) {
  for edit desk in desks { desk.members.retain(member => not names.has(member)) }
  desks.retain(desk => desk.members.size > 1)
  lend_spares(edit desks, model)
}

// A group that has lost its laptop takes a spare. If there are too few, such groups are broken up,
// from the highest desk down, and pinned ones last.
fn lend_spares(edit desks: List<Desk>, model: Model) {
  while desks.count(desk => model.needs_spare(desk.members)) > model.spares {
    losers = desks
      .filter(desk => model.needs_spare(desk.members) and not desk.has_spare)
      .sorted_by(desk => (desk.is_pinned, -desk.number))
    desks.retain(desk => desk != losers[0])
  }

  for edit desk in desks { desk.has_spare = model.needs_spare(desk.members) }
}

fn pin(take desks: List<Desk>, members: [Text], number: Int, model: Model) -> List<Seating> {
  remove(edit desks, members, model)
  desks.push(Desk { number, members, has_spare: model.needs_spare(members), is_pinned: true })
  if desks.count(desk => desk.has_spare) <= model.spares { return [Seating { desks }] }

  losers = desks.filter(desk => desk.has_spare and not desk.is_pinned)
  losers.map(loser => Seating { desks: desks.filter(desk => desk != loser) })
}

// ## The repair

// Returns the rule that's broken by going from `kept` to `after`, if there is one.
pub fn repair_fault(model: Model, kept: Seating, after: Seating) -> Text? {
  changed = kept.desks.filter(desk => not after.desks.has(desk))
  added = after.desks.filter(desk => not kept.desks.has(desk))
  if model.phase is :no_day | :roll_call {
    return if changed.is_empty() and added.is_empty() { none } else { "it came before a proposal" }
  }

  if (changed + added).any(desk => desk.is_pinned) { return "it changed a pinned group" }
  if kept.seated().any(name => after.desk_of(name) is none) { return "somebody lost their seat" }
  if changed.size > after.seated().size - kept.seated().size { return "it changed too many groups" }
  if can_pair_up(model, after, after.unseated) { return "two who are flagged could be a pair" }
  if after.unseated.any(name => can_split(model, after, name) or can_join(model, after, name)) {
    return "a group has room for someone who is flagged"
  }

  waiting = model.here.keys().filter(name => kept.desk_of(name) is none)
  match waiting {
    [_, _] if can_pair_up(model, kept, waiting) and not changed.is_empty() => {
      "two who could be a pair disturbed a group"
    }
    [name] if can_split(model, kept, name) and after.desks.size == kept.desks.size => {
      "someone joined a pair, though a trio had a partner for them"
    }
    else => none
  }
}

// Whether these groups can all work, beside the other desks.
fn can_add(model: Model, others: [Desk], groups: [List<Text>]) -> Bool {
  spares = others.count(desk => desk.has_spare) + groups.count(group => model.needs_spare(group))
  spares <= model.spares and not groups.any(group => model.has_clash(group))
}

// Any three who could be a trio include two who could be a pair.
fn can_pair_up(model: Model, seating: Seating, waiting: [Text]) -> Bool {
  pairs_of(waiting).any(((a, b)) => can_add(model, seating.desks, [[a, b]]))
}

fn can_join(model: Model, seating: Seating, name: Text) -> Bool {
  seating.desks.filter(desk => desk.members.size == 2 and not desk.is_pinned).any(pair => {
    can_add(model, seating.desks.filter(desk => desk != pair), [pair.members + [name]])
  })
}

fn can_split(model: Model, seating: Seating, name: Text) -> Bool {
  not partners_from_trios(model, seating, name).is_empty()
}

fn partners_from_trios(model: Model, seating: Seating, name: Text) -> List<Text> {
  seating.desks.filter(desk => desk.members.size == 3 and not desk.is_pinned).flat_map(trio => {
    trio.members.filter(partner => {
      rest = trio.members.filter(member => member != partner)
      can_add(model, seating.desks.filter(desk => desk != trio), [rest, [partner, name]])
    })
  })
}

// If one student took a partner from a trio, whether there was a better one to take. Each of the
// `newcomers` made a trio by joining a pair.
pub fn took_wrong_partner(model: Model, kept: Seating, after: Seating, newcomers: [Text]) -> Bool {
  [name] = model.here.keys().filter(each => kept.desk_of(each) is none) else return false
  faults = Map.of(partners_from_trios(model, kept, name), partner => {
    trio = kept.desk_of(partner) else panic("they're in a trio")
    parts_a_pair = trio.members.any(member => member != partner and newcomers.has(member))
    (partner, (model.were_recent_partners(name, partner), parts_a_pair))
  })

  desk = after.desk_of(name) else return false
  faults.any((partner, fault) => desk.members.has(partner) and fault != faults.values().min())
}

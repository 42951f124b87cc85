// The instructor's commands. Each edits a draft of the State, which is discarded if the command is
// refused, so a command doesn't have to undo its earlier edits.
import ./arrange
import ./board
import ./day { ClassEnd, Day, Timing }
import ./history { History }
import ./names { Name, Renaming }
import ./old_day
import ./promises
import ./protocol { Amendment, Command }
import ./queries
import ./refusal { Refusal }
import ./register
import ./repair
import ./reply { Reply }
import ./roll { Roll }
import ./roster { Roster, Student }
import ./state { State }
import ./timesheet { Timesheet }

// Once there are groups, every command but AMEND and RENAME is followed by a repair, for anyone it
// left without one.
pub fn run(edit state: State, command: Command, now: Moment, timing: Timing) -> Reply {
  // The reply to ANNOUNCE is the board, with nothing added.
  claim if succeeds and command is :announce { result == board.announcement(state) }

  // RENAME is accepted just if the student is enrolled and no other has the name. They then have it
  // everywhere, and nobody's desk, lead, requests, mark, partners or time together has changed.
  spec renaming = promises.renaming_in(command, old state.roster)
  claim if command is :rename(_, _) {
    succeeds == (renaming is some(change) and (old state).roster.allows(change))
  }

  claim if succeeds and renaming is some(change) {
    promises.renaming_follows(change, old state, state, now, timing.class_ends)
  }

  // That takes the place of the claims below that follow a student by their name.
  spec keeps_names = command is not :rename(_, _)

  // APART stores the request that it names, and ALLOW drops the one that it names. Every other
  // request stays as it was, through every command.
  claim if succeeds and keeps_names { promises.requests_follow(command, old state, state) }

  // Requests and the history are stored by name, so any other new spelling would lose them.
  claim if keeps_names { state.roster.keeps_names(old state.roster) }

  // HERE, LEFT and WITHDRAW mark just those they name, and otherwise everyone stays all day.
  claim if succeeds and keeps_names { promises.attendance_follows(command, old state, state) }

  // The day keeps each student's latest LAPTOP, and whenever they're here, the seating goes by it.
  claim if succeeds and keeps_names and not old_day.lacks_laptops(old state) {
    promises.laptops_follow(command, old state, state)
  }

  claim if succeeds and promises.heeds_laptops(old state) { promises.heeds_laptops(state) }

  // A day is announced from ANNOUNCE until it ends, and meanwhile there's no new proposal.
  claim if succeeds { promises.announcement_follows(command, old state, state) }

  // An arrival or a departure changes few groups besides those that somebody left, and no pinned
  // one. Nor does a command that isn't about the seating.
  claim if succeeds and promises.only_repairs(command) {
    repair.is_small_repair(old state.room, state.room)
  }

  // Nobody stays flagged who could join a pair or take a partner from a trio.
  // - That's only tested for a proposal, and for students who could be grouped with each other.
  claim if succeeds
      and keeps_names
      and state.has_proposal()
      and command is not :propose | :amend(_, _) {
    repair.no_group_has_room(state.room)
  }

  // An amendment leaves the open day's groups and leads as they were.
  claim if command is :amend(_, _) { identical(state.room, old state.room) }

  // Time together starts from nothing at the announcement. Each command adds the time since the
  // last one, by the day's clock, for just those who shared a group until now.
  spec clock = promises.clock(old state, now, timing.class_ends)
  claim if succeeds and keeps_names { promises.time_is_counted(old state, state, clock) }

  // No time counts after the day's clock has stopped.
  claim if succeeds and keeps_names {
    promises.stop_is_kept(old state, state, now, timing.class_ends)
  }

  // WORKED and STRIKE override the clock for just those they name, and the latest one wins.
  claim if succeeds and keeps_names { promises.corrections_follow(command, old state, state) }

  // A stored request can always be dropped, and two who shared a group can always be struck.
  claim if promises.takes_back_a_record(command, old state, clock) { succeeds }

  // Only CLOSE and AMEND change the history. CLOSE adds a day on which each student has just the
  // partners with whom a partnership took place.
  claim if keeps_names and command is not :close | :amend(_, _) {
    identical(state.history, old state.history)
  }

  claim if command is :close { succeeds == promises.is_announced(old state) }
  claim if succeeds and command is :close {
    promises.day_is_recorded(old state, state, clock, timing.min_time)
  }

  // The announcement marks everyone present or absent, and only an arrival changes that. CLOSE
  // records those marks, except that an absent student who has a partner was late.
  claim if succeeds and keeps_names and not old_day.lacks_roll(old state) {
    promises.marks_follow(command, old state, state)
  }

  claim if succeeds and command is :close and not old_day.lacks_roll(old state) {
    promises.marks_are_recorded(old state, state)
  }

  // Partners on a closed day list each other, and both are marked present or late.
  claim if succeeds and (old state).history.is_consistent() { state.history.is_consistent() }

  // AMEND does just what it says, to the day that it names. No day loses its number or its date.
  claim if succeeds
      and command is :amend(number, amendment)
      and (old state).history.is_consistent() {
    promises.amendment_follows(
      amendment,
      number - 1,
      state.roster,
      old state.history,
      state.history,
    )
  }

  claim if succeeds and keeps_names { state.history.keeps_days(old state.history) }
  claim command is :close or state.history.days_closed == old state.history.days_closed

  // Nothing else is left of a day that has ended, so nothing else can affect a later one.
  claim if succeeds and command is :close | :cancel {
    state.today is none and state.room.present.is_empty() and state.room.groups.is_empty()
  }

  // A day that an earlier version left open is whole after any command.
  claim if succeeds { old_day.lacks_nothing(state) }

  old_day.fill_in(edit state, timing.class_ends)
  state.count_time(now)
  prove promises.time_is_counted(old state, state, clock)
  prove promises.stop_is_kept(old state, state, now, timing.class_ends)
  prove promises.clock(state, now, timing.class_ends) == clock

  // This step makes the proof about marks quicker and steadier.
  prove if not old_day.lacks_roll(old state) {
    every name: Name {
      promises.mark_today(state, name) == promises.mark_today(old state, name)
    }
  }

  groups_before = state.room.groups
  var reply = apply(edit state, command, now, timing)
  prove if promises.only_repairs(command) and command is not :announce {
    repair.is_small_repair(old state.room, state.room)
  } by {
    repair.nothing_disturbed(old state.room, state.room)
  }

  // The replies to PROPOSE and ANNOUNCE already show every group.
  if state.has_proposal() and command is not :propose | :announce | :amend(_, _) | :rename(_, _) {
    seat_the_flagged(edit state)
    reply.lines += queries.changed_desks(groups_before, state.room)
    if command is :set_lead(typed) {
      reply.lines += queries.lead_warnings(state, state.roster.name(typed), now, timing)
    }

    reply.lines += queries.flags(state.room)
  }

  reply
}

fn seat_the_flagged(edit state: State) {
  claim repair.keeps_repair_small(old state.room, state.room)
  claim repair.is_small_repair(old state.room, state.room)
  claim repair.no_group_has_room(state.room)

  if not state.room.unseated().is_empty() { repair.repair(edit state.room, state.preferences()) }
}

fn apply(edit state: State, command: Command, now: Moment, timing: Timing) -> Reply {
  proved require old_day.lacks_nothing(state)
  claim if succeeds { old_day.lacks_nothing(state) }

  spec renaming = promises.renaming_in(command, old state.roster)
  claim if command is :rename(_, _) {
    succeeds == (renaming is some(change) and (old state).roster.allows(change))
  }

  claim if succeeds and renaming is some(change) { promises.is_renamed(old state, state, change) }

  spec keeps_names = command is not :rename(_, _)
  claim if keeps_names { state.roster.keeps_names(old state.roster) }
  claim if succeeds and keeps_names { promises.requests_follow(command, old state, state) }
  claim if succeeds and keeps_names { promises.attendance_follows(command, old state, state) }
  claim if succeeds and keeps_names { promises.corrections_follow(command, old state, state) }
  claim if succeeds { promises.announcement_follows(command, old state, state) }
  claim if succeeds and keeps_names {
    promises.adds_no_time(old state, state, now, timing.class_ends)
  }

  claim if command is :close { succeeds == promises.is_announced(old state) }
  claim if succeeds and command is :close {
    clock = promises.clock(old state, now, timing.class_ends)
    promises.day_is_recorded(old state, state, clock, timing.min_time)
  }

  claim if succeeds and command is :close | :cancel {
    state.today is none and state.room.present.is_empty() and state.room.groups.is_empty()
  }

  claim if succeeds and keeps_names { promises.marks_follow(command, old state, state) }

  claim if succeeds and keeps_names { promises.laptops_follow(command, old state, state) }

  claim if succeeds and promises.heeds_laptops(old state) { promises.heeds_laptops(state) }
  claim if succeeds and command is :close { promises.marks_are_recorded(old state, state) }
  claim if succeeds and (old state).history.is_consistent() { state.history.is_consistent() }
  claim if succeeds
      and command is :amend(number, amendment)
      and (old state).history.is_consistent() {
    promises.amendment_follows(
      amendment,
      number - 1,
      state.roster,
      old state.history,
      state.history,
    )
  }

  claim if succeeds and keeps_names { state.history.keeps_days(old state.history) }

  match command {
    :enroll(student) => enroll(edit state.roster, student)
    :update(student) => Reply { summary: "updated {state.roster.update(student)}" }
    :rename(typed, name) => {
      former = state.roster.name(typed)
      state.rename(Renaming { former, current: name })
      Reply { summary: "renamed {former} to {name}" }
    }
    :withdraw(typed) => withdraw(edit state, typed)
    :keep_apart(a, b) => {
      state.room.keep_apart(state.roster.name(a), state.roster.name(b))
      Reply { summary: "they'll stay apart" }
    }
    :allow(a, b) => {
      state.room.drop_request(state.roster.name_on_record(a), state.roster.name_on_record(b))
      Reply { summary: "they may work together" }
    }
    :set_spares(count) => {
      state.room.set_spares(count)
      Reply { summary: count.with_noun("spare laptop", "spare laptops") }
    }
    :open => open_day(edit state, now)
    :arrive(typed) => arrive(edit state, typed)
    :leave(typed) => leave(edit state, typed)
    :set_laptop(typed, has_laptop) => set_laptop(edit state, typed, has_laptop)
    :propose => propose(edit state)
    :pin(typed) => {
      arrange.pin(edit state.room, typed.map(each => state.present_student(each)))
      Reply { summary: "pinned" }
    }
    :unpin(typed) => {
      arrange.unpin(edit state.room, state.present_student(typed))
      Reply { summary: "unpinned" }
    }
    :swap(a, b) => {
      arrange.swap_places(edit state.room, state.present_student(a), state.present_student(b))
      Reply { summary: "swapped" }
    }
    :announce => announce(edit state, now, timing.class_ends)
    :set_lead(typed) => {
      name = state.present_student(typed)
      arrange.set_lead(edit state.room, name)
      Reply { summary: "{name} leads" }
    }
    :confirm(typed) => {
      members = state.roster.names_on_record(typed)
      state.timesheet_to_edit().confirm(members)
      Reply { summary: "confirmed" }
    }
    :strike(a, b) => {
      (first, second) = (state.roster.name_on_record(a), state.roster.name_on_record(b))
      state.timesheet_to_edit().strike(first, second)
      Reply { summary: "struck" }
    }
    :close => close_day(edit state, now, timing)
    :cancel => cancel_day(edit state)
    :amend(number, amendment) => amend_day(edit state.history, state.roster, number, amendment)
  }
}

// A withdrawn student's name brings back their record, and only the instructor knows if it's them.
fn enroll(edit roster: Roster, student: Student) -> Reply {
  summary = match roster.enroll(student) {
    :new(name) => "enrolled {name}"
    :again(name) => {
      "enrolled {name} again, with the withdrawn {name}'s marks, partners and requests"
    }
  }

  Reply { summary }
}

// ## Attendance

// Naming someone who is already here changes nothing, so it's safe to repeat.
fn arrive(edit state: State, typed: [Text]) -> Reply {
  proved require old_day.lacks_nothing(state)
  claim old_day.lacks_nothing(state)
  claim state.room.groups == old state.room.groups
  claim if succeeds {
    promises.attendance_follows(:arrive(typed), old state, state)
  }

  claim promises.differs_only_in_roll(state.today, old state.today)
  claim promises.marks_follow(:arrive(typed), old state, state)
  claim if promises.heeds_laptops(old state) { promises.heeds_laptops(state) }

  state.check_day_is_open()
  students = typed.map(each => state.roster.student(each))
  prove every i in 0..typed.size { state.roster.finds(typed[i], students[i].name) }
  for at, student in students {
    invariant every name: Name {
      state.room.present.has(name)
        == ((old state).room.present.has(name) or any i in 0..at { students[i].name == name })
    }

    invariant if promises.heeds_laptops(old state) { promises.heeds_laptops(state) }
    invariant promises.differs_only_in_roll(state.today, old state.today)
    invariant promises.marks_follow(:arrive(typed), old state, state)
    invariant old_day.lacks_nothing(state)

    if state.room.present.has(student.name) { continue }
    state.room.check_in(student.name, state.noted_laptop(student.name) else student.brings_laptop)
    state.note_arrival(student.name)
  }

  Reply { summary: "{state.room.present.size} here" }
}

fn leave(edit state: State, typed: [Text]) -> Reply {
  claim every group in old state.room.groups {
    state.room.groups.has(group) or not repair.is_all_here(group, state.room)
  }

  claim if succeeds { promises.attendance_follows(:leave(typed), old state, state) }
  claim if succeeds {
    every group in old state.room.groups {
      state.room.keeps_the_rest(
        group,
        group.members.filter(name => not state.room.present.has(name)),
      )
    }
  }

  state.check_day_is_open()
  state.room.check_out(state.roster.names(typed))
  Reply { summary: "{state.room.present.size} here" }
}

fn withdraw(edit state: State, typed: Str) -> Reply {
  claim every group in old state.room.groups {
    state.room.groups.has(group) or not repair.is_all_here(group, state.room)
  }

  name = state.roster.withdraw(typed)
  state.room.check_out([name])
  Reply { summary: "withdrew {name}" }
}

fn set_laptop(edit state: State, typed: Str, has_laptop: Bool) -> Reply {
  claim every name: Name {
    state.room.present.has(name) == (old state).room.present.has(name)
  }

  claim if succeeds {
    promises.laptops_follow(:set_laptop(typed, has_laptop), old state, state)
  }

  claim if succeeds and promises.heeds_laptops(old state) { promises.heeds_laptops(state) }

  state.check_day_is_open()
  name = state.roster.name(typed)
  state.note_laptop(name, has_laptop)
  Reply { summary: "{name} has {if has_laptop { "a" } else { "no" }} laptop with them" }
}

// ## Groups

fn propose(edit state: State) -> Reply {
  edit today = state.today else fail Refusal.no_day
  if today.is_announced() { fail Refusal.announced }
  today.phase = :draft
  arrange.propose(edit state.room, state.preferences())
  queries.plan(state)
}

fn announce(edit state: State, now: Moment, class_ends: ClassEnd?) -> Reply {
  claim if succeeds { promises.marks_follow(:announce, old state, state) }

  edit today = state.today else fail Refusal.no_day
  match today.phase {
    :roll_call => fail Refusal.no_proposal
    :draft => today.phase = :announced(Timesheet(now, class_ends))
    :announced(_) => fail Refusal.announced
  }

  enrolled = state.roster.students().map(student => student.name)
  today.roll = Roll(enrolled, state.room.present.keys())
  seat_the_flagged(edit state)
  board.announcement(state)
}

// ## Opening and closing

fn open_day(edit state: State, now: Moment) -> Reply {
  if state.today is some(today) { fail Refusal.still_open(today.date) }
  date = day.date_in_bogota(now)
  state.today = Day { date, laptops: Map() }
  Reply { summary: "roll call for {date}" }
}

fn close_day(edit state: State, now: Moment, timing: Timing) -> Reply {
  proved require old_day.lacks_nothing(state)
  claim if succeeds {
    clock = promises.clock(old state, now, timing.class_ends)
    promises.day_is_recorded(old state, state, clock, timing.min_time)
  }

  claim if succeeds { promises.marks_are_recorded(old state, state) }
  claim succeeds == promises.is_announced(old state)
  claim if succeeds {
    state.today is none and state.room.present.is_empty() and state.room.groups.is_empty()
  }

  claim if succeeds and (old state).history.is_consistent() { state.history.is_consistent() }
  claim if succeeds { state.history.keeps_days(old state.history) }

  partnerships = state.partnerships(now, timing)
  today = state.end_day()
  roll = today.roll else panic("an announced day's roll has been taken")
  state.history.record_day(today.date, roll, partnerships)
  queries.list_partnerships("closed {today.date}, and recorded", partnerships)
}

fn cancel_day(edit state: State) -> Reply {
  today = state.end_day()
  Reply { summary: "canceled {today.date}, and recorded nothing" }
}

// ## Putting a closed day right

fn amend_day(edit history: History, roster: Roster, number: Int, amendment: Amendment) -> Reply {
  claim history.keeps_days(old history) and history.days_closed == old history.days_closed
  claim if succeeds and (old history).is_consistent() {
    promises.amendment_follows(amendment, number - 1, roster, old history, history)
  }

  claim if succeeds and (old history).is_consistent() { history.is_consistent() }

  day = history.day_numbered(number)
  lines_before = Set.of(register.day_lines(history, day))
  match amendment {
    :mark(typed, mark) => history.set_mark(day, roster.name_on_record(typed), mark)
    :confirm(typed) => history.confirm(day, roster.names_on_record(typed))
    :strike(a, b) => history.strike(day, roster.name_on_record(a), roster.name_on_record(b))
  }

  lines = register.day_lines(history, day).filter(line => not lines_before.has(line))
  Reply { lines, summary: "amended day {number}" }
}

// The instructor's commands. Each edits a draft of the State, which is discarded if the command is
// refused, so a command doesn't have to undo its earlier edits.
import ./arrange
import ./board
import ./day { ClassEnd, Day, Timing }
import ./history { History }
import ./names { Name, Renaming }
import ./old_day
import ./promises
import ./protocol { Amendment, Command }
import ./queries
import ./refusal { Refusal }
import ./register
import ./repair
import ./reply { Reply }
import ./roll { Roll }
import ./room { Group }
import ./roster { Roster, Student }
import ./state { State }
import ./timesheet { Timesheet }

// Carries out a command, makes the repair that follows it, and returns the reply. Its claims are
// the rules for every command, in the terms of promises.stet.
pub fn run(edit state: State, command: Command, now: Moment, timing: Timing) -> Reply {
  // Many of the claims follow a student by their name, so RENAME has its own, which come last.
  spec is_rename = command is :rename(_, _)

  // ## Students and their requests

  // APART stores the request that it names, and ALLOW drops the one that it names. Every other
  // request stays as it was, through every command.
  claim if succeeds and not is_rename { promises.requests_follow(command, old state, state) }

  // Requests and the history are stored by name, so any other new spelling would lose them.
  claim if not is_rename { state.roster.keeps_names(old state.roster) }

  // ## The course of a day

  // HERE, LEFT and WITHDRAW mark just those they name, and otherwise everyone stays all day.
  claim if succeeds and not is_rename { promises.attendance_follows(command, old state, state) }

  // The day keeps each student's latest LAPTOP, and whenever they're here, the seating goes by it.
  claim if succeeds and not is_rename and not old_day.lacks_laptops(old state) {
    promises.laptops_follow(command, old state, state)
  }

  claim if succeeds and promises.heeds_laptops(old state) { promises.heeds_laptops(state) }

  // A day is announced from ANNOUNCE until it ends, and meanwhile there's no new proposal.
  claim if succeeds { promises.announcement_follows(command, old state, state) }

  // The reply to ANNOUNCE is the board, with nothing added.
  claim if succeeds and command is :announce { result == board.announcement(state) }

  // The announcement marks everyone present or absent, and only an arrival changes that.
  claim if succeeds and not is_rename and not old_day.lacks_roll(old state) {
    promises.marks_follow(command, old state, state)
  }

  // Whatever an earlier version's day lacked is filled in, and no command takes it away.
  claim if succeeds { old_day.lacks_nothing(state) }

  // ## Repairs

  // An arrival or a departure changes few groups besides those that somebody left, and no pinned
  // one. Nor does a command that isn't about the seating.
  claim if succeeds and promises.only_repairs(command) {
    repair.is_small_repair(old state.room, state.room)
  }

  // Nobody stays flagged who could join a pair or take a partner from a trio. This repeats the list
  // in `skips_repair`, so that a slip there would break it.
  claim if succeeds
      and state.has_proposal()
      and command is not :propose | :amend(_, _) | :rename(_, _) {
    repair.no_group_has_room(state.room)
  }

  // ## Time together

  // It starts from nothing at the announcement. Each command adds the time since the last one, by
  // the day's clock, for just those who shared a group until now.
  spec clock = promises.clock(old state, now, timing.class_ends)
  claim if succeeds and not is_rename { promises.time_is_counted(old state, state, clock) }

  // No time counts after the day's clock has stopped.
  claim if succeeds and not is_rename {
    promises.stop_is_kept(old state, state, now, timing.class_ends)
  }

  // WORKED and STRIKE override the clock for just those they name, and the latest one wins.
  claim if succeeds and not is_rename { promises.corrections_follow(command, old state, state) }

  // Two who shared a group can always be struck, just as a stored request can always be dropped.
  claim if promises.takes_back_a_record(command, old state, clock) { succeeds }

  // ## The end of a day

  // CLOSE adds a day on which each student has just the partners with whom a partnership took
  // place. It records the day's marks, except that an absent student who has a partner was late.
  claim if command is :close { succeeds == promises.is_announced(old state) }
  claim if succeeds and command is :close {
    promises.day_is_recorded(old state, state, clock, timing.min_time)
  }

  claim if succeeds and command is :close and not old_day.lacks_roll(old state) {
    promises.marks_are_recorded(old state, state)
  }

  // Nothing else is left of a day that has ended, so nothing else can affect a later one.
  claim if succeeds and command is :close | :cancel { promises.has_ended(state) }

  // ## Closed days

  // Only CLOSE and AMEND change the history, and no day loses its number or its date.
  claim if not is_rename and command is not :close | :amend(_, _) {
    identical(state.history, old state.history)
  }

  claim if succeeds and not is_rename { state.history.keeps_days(old state.history) }
  claim command is :close or state.history.days_closed == old state.history.days_closed

  // Partners on a closed day list each other, and both are marked present or late.
  spec was_consistent = (old state).history.is_consistent()
  claim if succeeds and was_consistent { state.history.is_consistent() }

  // AMEND does just what it says, to the day that it names, and leaves the open day's groups alone.
  claim if succeeds and was_consistent and command is :amend(number, change) {
    promises.amendment_follows(change, number - 1, state.roster, old state.history, state.history)
  }

  claim if command is :amend(_, _) { identical(state.room, old state.room) }

  // ## RENAME

  // It's accepted just if the student is enrolled and no other has the name. They then have it
  // everywhere, and nobody's desk, lead, requests, mark, partners or time together has changed.
  claim if is_rename { succeeds == promises.may_rename(command, old state.roster) }
  claim if succeeds and promises.renaming_in(command, old state.roster) is some(renaming) {
    promises.renaming_follows(renaming, old state, state, now, timing.class_ends)
  }

  catch_up(edit state, now, timing.class_ends)
  groups_before = state.room.groups
  outcome = apply(edit state, command, now, timing)
  prove if promises.only_repairs(command) {
    repair.is_small_repair(old state.room, state.room)
  } by {
    repair.nothing_disturbed(old state.room, state.room)
  }

  if state.has_proposal() and not skips_repair(command) { seat_the_flagged(edit state) }
  outcome.reply(groups_before, state, now, timing)
}

// ## The steps of a command

// Brings the open day up to now, before the command changes its groups.
fn catch_up(edit state: State, now: Moment, class_ends: ClassEnd?) {
  claim old_day.lacks_nothing(state)

  spec clock = promises.clock(old state, now, class_ends)
  claim promises.time_is_counted(old state, state, clock)
  claim promises.stop_is_kept(old state, state, now, class_ends)
  claim promises.clock(state, now, class_ends) == clock

  // It changes nothing else that the day already had.
  claim promises.has_the_same_day(old state, state)
  claim if promises.heeds_laptops(old state) { promises.heeds_laptops(state) }

  old_day.fill_in(edit state, class_ends)
  state.count_time(now)
}

// PROPOSE has just seated all that it can, and AMEND and RENAME have to leave every seat alone.
fn skips_repair(command: Command) -> Bool { command is :propose | :amend(_, _) | :rename(_, _) }

fn seat_the_flagged(edit state: State) {
  claim repair.keeps_repair_small(old state.room, state.room)
  claim repair.is_small_repair(old state.room, state.room)
  claim repair.no_group_has_room(state.room)

  if not state.room.unseated().is_empty() { repair.repair(edit state.room, state.preferences()) }
}

// What a command has to report. Most replies can't be worded until the repair has been made.
type Outcome = done(summary: Text) | new_lead(Name) | announced | worded(Reply)

fn Outcome.reply(self, groups_before: [Group], state: State, now: Moment, timing: Timing) -> Reply {
  claim self is :new_lead(_) or succeeds
  claim if self is :announced { succeeds and result == board.announcement(state) }

  match self {
    :done(summary) => Reply { lines: queries.changes(groups_before, state), summary }
    :new_lead(name) => {
      warnings = queries.lead_warnings(state, name, now, timing)
      Reply { lines: queries.changes(groups_before, state, warnings), summary: "{name} leads" }
    }
    :announced => board.announcement(state)
    :worded(reply) => reply
  }
}

// Does what the command itself says.
//
// Its claims are only steps toward `run`'s, which explain them, and most repeat one. The prover
// gives up if it has to follow every command through all of `run` at once, or if they're joined in
// one spec function.
fn apply(edit state: State, command: Command, now: Moment, timing: Timing) -> Outcome {
  proved require old_day.lacks_nothing(state)
  spec is_rename = command is :rename(_, _)
  claim if succeeds and not is_rename { promises.attendance_follows(command, old state, state) }
  claim if succeeds and not is_rename { promises.laptops_follow(command, old state, state) }
  claim if succeeds and promises.heeds_laptops(old state) { promises.heeds_laptops(state) }
  claim if succeeds { promises.announcement_follows(command, old state, state) }
  claim if succeeds and command is :announce { result is :announced }
  claim if succeeds and not is_rename { promises.marks_follow(command, old state, state) }
  claim if succeeds { old_day.lacks_nothing(state) }
  claim if succeeds and not is_rename { promises.corrections_follow(command, old state, state) }
  claim if succeeds and not is_rename {
    promises.adds_no_time(old state, state, now, timing.class_ends)
  }

  claim if succeeds and command is :close | :cancel { promises.has_ended(state) }
  claim if succeeds and promises.renaming_in(command, old state.roster) is some(renaming) {
    promises.is_renamed(old state, state, renaming)
  }

  match command {
    :enroll(student) => enroll(edit state.roster, student)
    :update(student) => :done("updated {state.roster.update(student)}")
    :rename(typed, name) => {
      former = state.roster.name(typed)
      state.rename(Renaming { former, current: name })
      :worded(Reply { summary: "renamed {former} to {name}" })
    }
    :withdraw(typed) => withdraw(edit state, typed)
    :keep_apart(a, b) => {
      state.room.keep_apart(state.roster.name(a), state.roster.name(b))
      :done("they'll stay apart")
    }
    :allow(a, b) => {
      state.room.drop_request(state.roster.name_on_record(a), state.roster.name_on_record(b))
      :done("they may work together")
    }
    :set_spares(count) => {
      state.room.set_spares(count)
      :done(count.with_noun("spare laptop", "spare laptops"))
    }
    :open => open_day(edit state, now)
    :arrive(typed) => arrive(edit state, typed)
    :leave(typed) => leave(edit state, typed)
    :set_laptop(typed, has_laptop) => set_laptop(edit state, typed, has_laptop)
    :propose => :worded(propose(edit state))
    :pin(typed) => {
      arrange.pin(edit state.room, typed.map(each => state.present_student(each)))
      :done("pinned")
    }
    :unpin(typed) => {
      arrange.unpin(edit state.room, state.present_student(typed))
      :done("unpinned")
    }
    :swap(a, b) => {
      arrange.swap_places(edit state.room, state.present_student(a), state.present_student(b))
      :done("swapped")
    }
    :announce => announce(edit state, now, timing.class_ends)
    :set_lead(typed) => {
      name = state.present_student(typed)
      arrange.set_lead(edit state.room, name)
      :new_lead(name)
    }
    :confirm(typed) => {
      members = state.roster.names_on_record(typed)
      state.timesheet_to_edit().confirm(members)
      :done("confirmed")
    }
    :strike(a, b) => {
      (first, second) = (state.roster.name_on_record(a), state.roster.name_on_record(b))
      state.timesheet_to_edit().strike(first, second)
      :done("struck")
    }
    :close => :worded(close_day(edit state, now, timing))
    :cancel => cancel_day(edit state)
    :amend(number, amendment) => {
      :worded(amend_day(edit state.history, state.roster, number, amendment))
    }
  }
}

// ## The roster

// A withdrawn student's name brings back their record, and only the instructor knows if it's them.
fn enroll(edit roster: Roster, student: Student) -> Outcome {
  match roster.enroll(student) {
    :new(name) => :done("enrolled {name}")
    :again(name) => {
      :done("enrolled {name} again, with the withdrawn {name}'s marks, partners and requests")
    }
  }
}

// ## Attendance

// Naming someone who is already here changes nothing, so it's safe to repeat.
fn arrive(edit state: State, typed: [Text]) -> Outcome {
  proved require old_day.lacks_nothing(state)
  claim old_day.lacks_nothing(state)
  claim state.room.groups == old state.room.groups
  claim if succeeds {
    promises.attendance_follows(:arrive(typed), old state, state)
  }

  claim promises.differs_only_in_roll(state.today, old state.today)
  claim promises.marks_follow(:arrive(typed), old state, state)
  claim if promises.heeds_laptops(old state) { promises.heeds_laptops(state) }

  state.check_day_is_open()
  students = typed.map(each => state.roster.student(each))
  prove every i in 0..typed.size { state.roster.finds(typed[i], students[i].name) }
  for at, student in students {
    invariant every name: Name {
      state.room.present.has(name)
        == ((old state).room.present.has(name) or any i in 0..at { students[i].name == name })
    }

    invariant if promises.heeds_laptops(old state) { promises.heeds_laptops(state) }
    invariant promises.differs_only_in_roll(state.today, old state.today)
    invariant promises.marks_follow(:arrive(typed), old state, state)
    invariant old_day.lacks_nothing(state)

    if state.room.present.has(student.name) { continue }
    state.room.check_in(student.name, state.noted_laptop(student.name) else student.brings_laptop)
    state.note_arrival(student.name)
  }

  :done("{state.room.present.size} here")
}

fn leave(edit state: State, typed: [Text]) -> Outcome {
  claim every group in old state.room.groups {
    state.room.groups.has(group) or not repair.is_all_here(group, state.room)
  }

  claim if succeeds { promises.attendance_follows(:leave(typed), old state, state) }
  claim if succeeds {
    every group in old state.room.groups {
      state.room.keeps_the_rest(
        group,
        group.members.filter(name => not state.room.present.has(name)),
      )
    }
  }

  state.check_day_is_open()
  state.room.check_out(state.roster.names(typed))
  :done("{state.room.present.size} here")
}

fn withdraw(edit state: State, typed: Str) -> Outcome {
  claim every group in old state.room.groups {
    state.room.groups.has(group) or not repair.is_all_here(group, state.room)
  }

  name = state.roster.withdraw(typed)
  state.room.check_out([name])
  :done("withdrew {name}")
}

fn set_laptop(edit state: State, typed: Str, has_laptop: Bool) -> Outcome {
  claim every name: Name {
    state.room.present.has(name) == (old state).room.present.has(name)
  }

  claim if succeeds {
    promises.laptops_follow(:set_laptop(typed, has_laptop), old state, state)
  }

  claim if succeeds and promises.heeds_laptops(old state) { promises.heeds_laptops(state) }

  state.check_day_is_open()
  name = state.roster.name(typed)
  state.note_laptop(name, has_laptop)
  :done("{name} has {if has_laptop { "a" } else { "no" }} laptop with them")
}

// ## Groups

fn propose(edit state: State) -> Reply {
  edit today = state.today else fail Refusal.no_day
  if today.is_announced() { fail Refusal.announced }
  today.phase = :draft
  arrange.propose(edit state.room, state.preferences())
  queries.plan(state)
}

fn announce(edit state: State, now: Moment, class_ends: ClassEnd?) -> Outcome {
  claim if succeeds { promises.marks_follow(:announce, old state, state) }

  edit today = state.today else fail Refusal.no_day
  match today.phase {
    :roll_call => fail Refusal.no_proposal
    :draft => today.phase = :announced(Timesheet(now, class_ends))
    :announced(_) => fail Refusal.announced
  }

  enrolled = state.roster.students().map(student => student.name)
  today.roll = Roll(enrolled, state.room.present.keys())
  :announced
}

// ## Opening and closing

fn open_day(edit state: State, now: Moment) -> Outcome {
  if state.today is some(today) { fail Refusal.still_open(today.date) }
  date = day.date_in_bogota(now)
  state.today = Day { date, laptops: Map() }
  :done("roll call for {date}")
}

fn close_day(edit state: State, now: Moment, timing: Timing) -> Reply {
  proved require old_day.lacks_nothing(state)
  claim if succeeds {
    clock = promises.clock(old state, now, timing.class_ends)
    promises.day_is_recorded(old state, state, clock, timing.min_time)
  }

  claim if succeeds { promises.marks_are_recorded(old state, state) }
  claim succeeds == promises.is_announced(old state)
  claim if succeeds { promises.has_ended(state) }
  claim if succeeds and (old state).history.is_consistent() { state.history.is_consistent() }
  claim if succeeds { state.history.keeps_days(old state.history) }

  partnerships = state.partnerships(now, timing)
  today = state.end_day()
  roll = today.roll else panic("an announced day's roll has been taken")
  state.history.record_day(today.date, roll, partnerships)
  queries.list_partnerships("closed {today.date}, and recorded", partnerships)
}

fn cancel_day(edit state: State) -> Outcome {
  today = state.end_day()
  :done("canceled {today.date}, and recorded nothing")
}

// ## Putting a closed day right

fn amend_day(edit history: History, roster: Roster, number: Int, amendment: Amendment) -> Reply {
  claim history.keeps_days(old history) and history.days_closed == old history.days_closed
  claim if succeeds and (old history).is_consistent() {
    promises.amendment_follows(amendment, number - 1, roster, old history, history)
  }

  claim if succeeds and (old history).is_consistent() { history.is_consistent() }

  day = history.day_numbered(number)
  lines_before = Set.of(register.day_lines(history, day))
  match amendment {
    :mark(typed, mark) => history.set_mark(day, roster.name_on_record(typed), mark)
    :confirm(typed) => history.confirm(day, roster.names_on_record(typed))
    :strike(a, b) => history.strike(day, roster.name_on_record(a), roster.name_on_record(b))
  }

  lines = register.day_lines(history, day).filter(line => not lines_before.has(line))
  Reply { lines, summary: "amended day {number}" }
}

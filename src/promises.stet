// The terms that the claims on `commands.run` are written in. Most compare the State before a
// command with the State after it.
import ./day { ClassEnd, Day }
import ./history { History }
import ./names { Name, Renaming }
import ./old_day
import ./protocol { Amendment, Command }
import ./roll { Mark }
import ./roster { Roster }
import ./state { State }
import ./timesheet { Pair, Timesheet }

// ## Requests to stay apart

pub spec fn requests_follow(command: Command, before: State, after: State) -> Bool {
  every a: Name {
    every b: Name {
      after.room.must_stay_apart(a, b) == match command {
        :keep_apart(x, y) if are_named(before.roster, x, y, a, b) => true
        :allow(x, y) if are_named(before.roster, x, y, a, b) => false
        else => before.room.must_stay_apart(a, b)
      }
    }
  }
}

// Whether the typed names x and y are those of a and b, in either order. They may have withdrawn.
spec fn are_named(roster: Roster, x: Str, y: Str, a: Name, b: Name) -> Bool {
  (roster.remembers(x, a) and roster.remembers(y, b))
    or (roster.remembers(x, b) and roster.remembers(y, a))
}

spec fn is_named(roster: Roster, typed: [Text], name: Name) -> Bool {
  typed.any(each => roster.finds(each, name))
}

// ## The course of a day

pub spec fn attendance_follows(command: Command, before: State, after: State) -> Bool {
  every name: Name {
    after.room.present.has(name) == match command {
      :arrive(typed) if is_named(before.roster, typed, name) => true
      :leave(typed) if is_named(before.roster, typed, name) => false
      :withdraw(typed) if before.roster.finds(typed, name) => false
      :close | :cancel => false
      else => before.room.present.has(name)
    }
  }
}

pub spec fn announcement_follows(command: Command, before: State, after: State) -> Bool {
  match command {
    :announce => not is_announced(before) and is_announced(after)
    :propose => not is_announced(before) and not is_announced(after)
    :close | :cancel => not is_announced(after)
    else => is_announced(after) == is_announced(before)
  }
}

pub spec fn is_announced(state: State) -> Bool { sheet_of(state) is not none }

pub spec fn has_ended(state: State) -> Bool {
  state.today is none and state.room.present.is_empty() and state.room.groups.is_empty()
}

// ## Laptops

pub spec fn laptop_said(state: State, name: Name) -> Bool? {
  laptops = state.today?.laptops else return none
  laptops.get(name)
}

pub spec fn laptops_follow(command: Command, before: State, after: State) -> Bool {
  opaque
  every name: Name {
    laptop_said(after, name) == match command {
      :set_laptop(typed, has_one) if before.roster.finds(typed, name) => some(has_one)
      :close | :cancel => none
      else => laptop_said(before, name)
    }
  }
}

// Nobody who is here is taken to have a laptop, or not, against the instructor's word.
pub spec fn heeds_laptops(state: State) -> Bool {
  opaque
  every name: Name {
    if laptop_said(state, name) is some(has_one) { state.room.present.get(name) != not has_one }
  }
}

// ## Repairs

// Whether a repair is the only way that it changes a group that nobody has left.
pub spec fn only_repairs(command: Command) -> Bool {
  match command {
    :arrive(_) | :leave(_) | :withdraw(_) | :enroll(_) | :update(_) | :allow(_, _) => true
    :announce | :confirm(_) | :strike(_, _) | :amend(_, _) => true
    :keep_apart(_, _) | :set_spares(_) | :set_laptop(_, _) | :open | :close | :cancel => false
    :propose | :pin(_) | :unpin(_) | :swap(_, _) | :set_lead(_) | :rename(_, _) => false
  }
}

// ## Who worked together

spec fn sheet_of(state: State) -> Timesheet? {
  if state.today?.phase is some(:announced(sheet)) { sheet } else { none }
}

// What the day's clock reads. It starts from the machine's, at the announcement.
pub spec fn clock(state: State, now: Moment, class_ends: ClassEnd?) -> Moment {
  sheet = sheet_of(state) else return now
  sheet.clock(now, old_day.stop_time(sheet, class_ends))
}

// The announcement sets when the clock stops, and nothing moves that. No two students gain more
// time than was left until then.
pub spec fn stop_is_kept(before: State, after: State, now: Moment, class_ends: ClassEnd?) -> Bool {
  sheet = sheet_of(after) else return true
  earlier = sheet_of(before) else return sheet.stops_at == day.stop_time(now, class_ends)
  stop = old_day.stop_time(earlier, class_ends)
  time_left = max(stop - earlier.counted_until, 0s)
  sheet.stops_at == stop and every pair: Pair {
    (sheet.time_together(pair) else 0s) <= (earlier.time_together(pair) else 0s) + time_left
  }
}

// Whether it differs only in the time that has been counted, and in what an old day lacked.
pub spec fn has_the_same_day(before: State, after: State) -> Bool {
  after.today?.date == before.today?.date
    and after.has_proposal() == before.has_proposal()
    and is_announced(after) == is_announced(before)
    and (every pair: Pair {
      instructors_word(after, pair) == instructors_word(before, pair)
    })
    and (old_day.lacks_roll(before) or identical(after.today?.roll, before.today?.roll))
    and (old_day.lacks_laptops(before) or identical(after.today?.laptops, before.today?.laptops))
}

// Once the time has been counted, a command leaves it alone, or else starts it from nothing.
pub spec fn adds_no_time(before: State, after: State, now: Moment, class_ends: ClassEnd?) -> Bool {
  sheet = sheet_of(after) else return true
  earlier = sheet_of(before) else return starts_afresh(sheet, now, class_ends)
  sheet.counted_until == earlier.counted_until
    and sheet.stops_at == earlier.stops_at
    and every pair: Pair { sheet.time_together(pair) == earlier.time_together(pair) }
}

spec fn starts_afresh(sheet: Timesheet, now: Moment, class_ends: ClassEnd?) -> Bool {
  sheet.counted_until == now
    and sheet.stops_at == day.stop_time(now, class_ends)
    and every pair: Pair { sheet.time_together(pair) is none }
}

// Until the day is announced, nobody has any.
spec fn time_together(state: State, pair: Pair, now: Moment) -> Duration? {
  sheet = sheet_of(state) else return none
  sheet.time_together_by(now, state.room, pair)
}

pub spec fn time_is_counted(before: State, after: State, now: Moment) -> Bool {
  sheet = sheet_of(after) else return true
  sheet.counted_until == now and every pair: Pair {
    sheet.time_together(pair) == time_together(before, pair, now)
  }
}

spec fn instructors_word(state: State, pair: Pair) -> Bool? {
  sheet = sheet_of(state) else return none
  sheet.instructors_word(pair)
}

// Whether it drops a stored request, or strikes two who have shared a group today.
pub spec fn takes_back_a_record(command: Command, state: State, now: Moment) -> Bool {
  any a: Name {
    any b: Name {
      match command {
        :allow(x, y) => are_named(state.roster, x, y, a, b) and state.room.must_stay_apart(a, b)
        :strike(x, y) => are_named(state.roster, x, y, a, b)
          and a < b
          and time_together(state, (a, b), now) is not none
        else => false
      }
    }
  }
}

pub spec fn corrections_follow(command: Command, before: State, after: State) -> Bool {
  sheet = sheet_of(after) else return true
  every pair: Pair {
    (a, b) = pair
    sheet.instructors_word(pair) == match command {
      :confirm(typed)
        if a < b
          and typed.any(each => before.roster.remembers(each, a))
          and typed.any(each => before.roster.remembers(each, b)) => some(true)
      :strike(x, y) if a <= b and are_named(before.roster, x, y, a, b) => some(false)
      else => instructors_word(before, pair)
    }
  }
}

spec fn worked_together(state: State, pair: Pair, now: Moment, min_time: Duration) -> Bool {
  timesheet.took_place(instructors_word(state, pair), time_together(state, pair, now), min_time)
}

pub spec fn day_is_recorded(before: State, after: State, now: Moment, min_time: Duration) -> Bool {
  today = before.history.days_closed
  after.history.days_closed == today + 1 and every key: (Name, Int) {
    (a, day) = key
    if day == today and before.history.entries.row(key) is none {
      every b: Name {
        after.history.lists(a, b, day)
          == (worked_together(before, (a, b), now, min_time)
            or worked_together(before, (b, a), now, min_time))
      }
    } else {
      after.history.entries.row(key) == before.history.entries.row(key)
    }
  }
}

// ## Marks

pub spec fn differs_only_in_roll(a: Day?, b: Day?) -> Bool {
  a?.date == b?.date and identical(a?.phase, b?.phase) and identical(a?.laptops, b?.laptops)
}

pub spec fn mark_today(state: State, name: Name) -> Mark? {
  roll = state.today?.roll else return none
  roll.marks.get(name)
}

pub spec fn mark_at_announcement(state: State, name: Name) -> Mark? {
  if state.room.present.has(name) { return :present }
  if state.roster.students().any(student => student.name == name) { :absent } else { none }
}

pub spec fn mark_on_arrival(state: State, earlier: Mark?) -> Mark? {
  sheet = sheet_of(state) else return earlier
  if earlier is some(:present | :late) { return earlier }
  if sheet.stops_at is some(stop) and sheet.counted_until < stop { :late } else { :absent }
}

pub spec fn marks_follow(command: Command, before: State, after: State) -> Bool {
  opaque
  starts_a_roll = before.today?.roll is none and after.today?.roll is not none
  (command is :announce or not starts_a_roll) and every name: Name {
    mark_today(after, name) == match command {
      :announce => mark_at_announcement(before, name)
      :arrive(_) if after.room.present.has(name) and not before.room.present.has(name) => {
        mark_on_arrival(after, mark_today(before, name))
      }
      :close | :cancel => none
      else => mark_today(before, name)
    }
  }
}

pub spec fn marks_are_recorded(before: State, after: State) -> Bool {
  opaque
  today = before.history.days_closed
  every a: Name {
    mark = mark_today(before, a)
    has_partner = after.history.has_partner(a, today)
    before.history.mark(a, today) is not none
      or after.history.mark(a, today)
        == if has_partner and mark is not some(:present) { some(:late) } else { mark }
  }
}

// ## Amendments

// It changes one day, and there only the marks and partnerships of the students that it names.
pub spec fn amendment_follows(
  amendment: Amendment,
  day: Int,
  roster: Roster,
  before: History,
  after: History,
) -> Bool {
  opaque
  after.differs_only_on(day, before) and every a: Name {
    after.mark(a, day) == amended_mark(amendment, roster, a, before.mark(a, day))
      and every b: Name {
        (after.lists(a, b, day), after.leads(a, b, day)) == match amendment {
          :mark(x, :absent | :excused) if roster.remembers(x, a) or roster.remembers(x, b) =>
            (false, false)
          :confirm(typed)
            if a != b
              and typed.any(each => roster.remembers(each, a))
              and typed.any(each => roster.remembers(each, b)) =>
                (true, roster.remembers(typed[0], a))
          :strike(x, y) if are_named(roster, x, y, a, b) => (false, false)
          else => (before.lists(a, b, day), before.leads(a, b, day))
        }
      }
  }
}

spec fn amended_mark(amendment: Amendment, roster: Roster, name: Name, earlier: Mark?) -> Mark? {
  if amendment is :mark(typed, mark) and roster.remembers(typed, name) { mark } else { earlier }
}

// ## Renaming

// It's none unless the command is a RENAME of an enrolled student.
pub spec fn renaming_in(command: Command, roster: Roster) -> Renaming? {
  :rename(typed, current) = command else return none
  Renaming { former: try roster.enrolled_name(typed), current }
}

pub spec fn may_rename(command: Command, roster: Roster) -> Bool {
  renaming_in(command, roster) is some(renaming) and roster.allows(renaming)
}

// The student has their new name wherever they had the old one, and nothing else has changed.
pub spec fn is_renamed(before: State, after: State, renaming: Renaming) -> Bool {
  keeps_all_but_time(before, after, renaming) and match (sheet_of(before), sheet_of(after)) {
    (some(earlier), some(sheet)) => sheet.is_renamed(earlier, renaming)
    (none, none) => true
    else => false
  }
}

// The same for a whole command, which counts the time first.
pub spec fn renaming_follows(
  renaming: Renaming,
  before: State,
  after: State,
  now: Moment,
  class_ends: ClassEnd?,
) -> Bool {
  keeps_all_but_time(before, after, renaming) and match (sheet_of(before), sheet_of(after)) {
    (some(earlier), some(sheet)) => {
      until = clock(before, now, class_ends)
      sheet.counted_until == until
        and sheet.stops_at == old_day.stop_time(earlier, class_ends)
        and every pair: Pair {
          renamed = timesheet.in_order(renaming.apply(pair.0), renaming.apply(pair.1))
          if pair.0 < pair.1 {
            sheet.time_together(renamed) == time_together(before, pair, until)
              and sheet.instructors_word(renamed) == earlier.instructors_word(pair)
          }
        }
    }
    (none, none) => true
    else => false
  }
}

spec fn keeps_all_but_time(before: State, after: State, renaming: Renaming) -> Bool {
  after.roster.is_renamed(before.roster, renaming)
    and after.room.is_renamed(before.room, renaming)
    and after.history.keeps_days_through(renaming, before.history)
    and (not before.history.is_consistent()
      or (after.history.is_renamed(before.history, renaming) and after.history.is_consistent()))
    and after.today?.date == before.today?.date
    and after.has_proposal() == before.has_proposal()
    and (old_day.lacks_laptops(before) or every name: Name {
      laptop_said(after, renaming.apply(name)) == laptop_said(before, name)
    })
    and (old_day.lacks_roll(before) or every name: Name {
      mark_today(after, renaming.apply(name)) == mark_today(before, name)
    })
}

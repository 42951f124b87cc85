// Everything that's saved.
import server/saved_state
import server/store
import ./day { Day, Timing }
import ./history { History }
import ./names { Name, Renaming }
import ./old_day
import ./preferences { Preferences, Profile }
import ./promises
import ./refusal { Refusal }
import ./room { Room }
import ./roster { Roster }
import ./timesheet { Partnership, Timesheet }

pub data State {
  roster: Roster = Roster(),
  room: Room = Room(),
  today: Day? = none,
  history: History = History(),
}

pub State is store.Tables

pub const database = saved_state.Database<State>.new()

pub State is saved_state.Stored {
  // This runs after every change, and nothing is saved if a rule is broken.
  fn rules(before: State, after: State, edit tx: saved_state.Tx) {
    (was, now) = (before.history, after.history)
    past_is_kept = now.days_closed >= was.days_closed
      and now.dates.all_old_rows(was.dates, _ => false)
      and now.entries.all_changes(was.entries, ((name, day), earlier, later) => {
        earlier is none
          or (later is not none and later?.date == earlier?.date)
          or (later is none and after.has_renamed_on(day, name, before))
      })

    kept_past = tx.keeps_rule("a closed day keeps its date, and everyone on it", past_is_kept)
    proved require kept_past

    has_grown = now.days_closed > was.days_closed
    is_closing = before.today?.is_announced() == true and after.today is none
    kept_only_by_closing = tx.keeps_rule(
      "only closing an announced day adds a day to the history",
      is_closing or not has_grown,
    )
    proved require kept_only_by_closing
  }
}

// Whether the roster has lost this name and gained another, which has its place on a closed day.
fn State.has_renamed_on(self, day: Int, former: Name, before: State) -> Bool {
  claim every renaming: Renaming {
    if before.roster.allows(renaming)
        and @roster.is_renamed(before.roster, renaming)
        and @history.keeps_days_through(renaming, before.history)
        and before.history.entries.row((former, day)) is not none
        and @history.entries.row((former, day)) is none {
      result
    }
  }

  earlier = before.history.entries.get((former, day)) else return false
  before.roster.has(former) and not @roster.has(former) and @roster.students().any(student => {
    key = (student.name, day)
    not before.history.entries.has(key)
      and @history.entries.get(key) is some(later)
      and later.date == earlier.date
      and not before.roster.has(student.name)
  })
}

pub fn State.current_day(self) -> Day { @today else fail Refusal.no_day }

pub fn State.check_day_is_open(self) {
  if @today is none { fail Refusal.no_day }
}

pub fn State.has_proposal(self) -> Bool { @today is some(today) and today.phase is not :roll_call }

pub fn State.present_student(self, typed: Str) -> Name {
  @check_day_is_open()
  name = @roster.name(typed)
  if not @room.present.has(name) { fail Refusal.absent(name) }
  name
}

pub fn State.preferences(self) -> Preferences {
  present = @roster.students().filter(student => @room.present.has(student.name))
  Preferences { profiles: Map.of(present, student => (student.name, Profile(student, @history))) }
}

pub fn State.count_time(edit self, now: Moment) {
  proved require old_day.lacks_nothing(self)

  if edit @today is some(today) {
    if edit today.phase is :announced(sheet) { sheet.count_time(@room, now) }
  }
}

// Call it once the time has been counted.
pub fn State.note_arrival(edit self, name: Name) {
  proved require old_day.lacks_nothing(self)
  claim old_day.lacks_nothing(self)
  claim promises.differs_only_in_roll(@today, old @today)
  claim every other: Name {
    earlier = promises.mark_today(old self, other)
    promises.mark_today(self, other)
      == if other == name { promises.mark_on_arrival(self, earlier) } else { earlier }
  }

  edit today = @today else return
  :announced(sheet) = today.phase else return
  if edit today.roll is some(roll) { roll.note_arrival(name, sheet.is_running()) }
}

// What today's latest LAPTOP for a student said, if there has been one.
pub fn State.noted_laptop(self, name: Name) -> Bool? { (try @today?.laptops).get(name) }

pub fn State.note_laptop(edit self, name: Name, has_laptop: Bool) {
  edit today = @today else fail Refusal.no_day
  edit laptops = today.laptops else panic("`old_day` has filled them in")
  laptops[name] = has_laptop
  if @room.present.has(name) { @room.check_in(name, has_laptop) }
}

pub fn State.timesheet_to_edit(edit self) -> edit Timesheet fails Refusal {
  edit today = @today else fail Refusal.no_day
  if edit today.phase is :announced(sheet) { return sheet }
  fail Refusal.not_announced
}

// Today's partnerships up to now, including those that don't count.
pub fn State.partnerships(self, now: Moment, timing: Timing) -> List<Partnership> {
  :announced(saved) = @current_day().phase else fail Refusal.not_announced
  var sheet = copy saved
  old_day.fill_in_stop(edit sheet, timing.class_ends)
  sheet.count_time(@room, now)
  sheet.partnerships(timing.min_time)
}

// Everything about a student is stored under their name, so it all moves to the new one.
pub fn State.rename(edit self, renaming: Renaming) {
  claim succeeds == (old @roster).allows(renaming)
  claim if succeeds { promises.is_renamed(old self, self, renaming) }
  claim if old_day.lacks_nothing(old self) { old_day.lacks_nothing(self) }

  // allow(slow-guard): its `require` is meant to run, and loops only over the letters of one name.
  @roster.rename(renaming)
  if renaming.former == renaming.current { return }
  @room.rename(renaming)
  @history.rename(renaming)
  edit today = @today else return
  if edit today.phase is :announced(sheet) { sheet.rename(renaming) }
  if edit today.roll is some(roll) { roll.rename(renaming) }
  today.laptops = today.laptops.map(laptops => renaming.apply_to_keys(laptops))
}

// Returns the day that has ended.
pub fn State.end_day(edit self) -> Day {
  ended = @today.take() else fail Refusal.no_day
  @room.send_everyone_home()
  ended
}

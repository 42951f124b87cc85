// A day that an earlier version left open may lack three things, which came with later versions:
// the stop of its clock, its roll and its LAPTOPs. This estimates each from what the day does have.
//
// `commands.run` begins with `fill_in`, so the commands can count on all three. REVIEW is the one
// query that needs any, and it has `fill_in_stop` work on a copy.
import ./day { ClassEnd }
import ./names { Name }
import ./roll { Roll }
import ./room { Room }
import ./roster { Roster }
import ./state { State }
import ./timesheet { Timesheet }

// ## What it lacks

pub spec fn lacks_stop(state: State) -> Bool {
  state.today?.phase is some(:announced(sheet)) and sheet.stops_at is none
}

pub spec fn lacks_roll(state: State) -> Bool {
  state.today is some(today) and today.phase is :announced(_) and today.roll is none
}

pub spec fn lacks_laptops(state: State) -> Bool {
  state.today is some(today) and today.laptops is none
}

pub spec fn lacks_nothing(state: State) -> Bool {
  not lacks_stop(state) and not lacks_roll(state) and not lacks_laptops(state)
}

// When a day's clock stops, whether or not that has been filled in yet.
pub spec fn stop_time(sheet: Timesheet, class_ends: ClassEnd?) -> Moment {
  sheet.stops_at else estimate_stop(sheet, class_ends)
}

// ## How it's filled in

pub fn fill_in(edit state: State, class_ends: ClassEnd?) {
  claim lacks_nothing(state)

  edit today = state.today else return
  if today.laptops is none { today.laptops = estimate_laptops(state.roster, state.room) }
  if edit today.phase is :announced(sheet) {
    fill_in_stop(edit sheet, class_ends)
    if today.roll is none { today.roll = estimate_roll(state.roster, state.room, sheet) }
  }
}

pub fn fill_in_stop(edit sheet: Timesheet, class_ends: ClassEnd?) {
  if sheet.stops_at is none { sheet.set_stop(estimate_stop(sheet, class_ends)) }
}

// The time of the announcement wasn't saved either, so the longest partnership dates it.
fn estimate_stop(sheet: Timesheet, class_ends: ClassEnd?) -> Moment {
  day.stop_time(sheet.counted_until - sheet.longest_partnership(), class_ends)
}

// Whoever has been here since the announcement is taken to have been here at it.
fn estimate_roll(roster: Roster, room: Room, sheet: Timesheet) -> Roll {
  enrolled = roster.students().map(student => student.name)
  Roll(enrolled, room.present.keys() + sheet.attended.keys())
}

// All that's left of a LAPTOP is that someone who is here differs from the roster.
fn estimate_laptops(roster: Roster, room: Room) -> Map<Name, Bool> {
  noted = roster.students().filter(each => room.present.get(each.name) == not each.brings_laptop)
  Map.of(noted, each => (each.name, not each.brings_laptop))
}

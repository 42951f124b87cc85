// One day of class, from the roll call until it's closed.
import time
import tzdata
import zone
import ./names { Name }
import ./roll { Roll }
import ./timesheet { Timesheet }

// Only an announced day has a timesheet, so time in a draft can't be counted.
pub type Phase = roll_call | draft | announced(Timesheet)

// If an earlier version saved it, `old_day` fills in what it lacks.
pub data Day {
  date: time.Date,
  phase: Phase = :roll_call,
  roll: Roll? = none,                // The announcement takes it.
  laptops: Map<Name, Bool>? = none,  // each student's latest LAPTOP
}

pub fn Day.is_announced(self) -> Bool { @phase is :announced(_) }

pub data Timing {
  min_time: Duration,  // how long two students have to share a group for it to count
  class_ends: ClassEnd?,
}

// The time of day in Bogotá at which class ends.
pub type ClassEnd { at: time.TimeOfDay }

pub ClassEnd is Shown {
  fn text(self) -> Text { "{@at.hour.zero_pad(2)}:{@at.minute.zero_pad(2)}" }
}

pub ClassEnd is FromText {
  misfit = "must be HH:MM, from 00:00 to 23:59"

  fn read(text: Str) -> ClassEnd? {
    if text.size != "HH:MM".size { return none }  // A TimeOfDay could have seconds too.
    ClassEnd { at: try time.TimeOfDay.parse(text) }
  }
}

fn bogota() -> zone.Zone {
  tzdata.load("America/Bogota") else panic("the time zone data has Bogotá")
}

pub fn date_in_bogota(now: Moment) -> time.Date { bogota().to_local(now).date }

// The day's clock stops when class ends, if that's still to come today, and otherwise at midnight.
pub fn stop_time(announced_at: Moment, class_ends: ClassEnd?) -> Moment {
  today = date_in_bogota(announced_at)
  if class_ends is some(end) {
    // Bogotá has no daylight saving time.
    ends_at = bogota().start_of_day(today) + 1ms * end.at.ms_since_midnight()
    if announced_at < ends_at { return ends_at }
  }

  bogota().start_of_day(today.plus_days(1) else panic("it's before the year 10000"))
}

test "an evening class has Bogotá's date, though it's tomorrow in UTC" {
  utc_midnight = time.Date { year: 2027, month: 1, day: 12 }.start_of_day()
  expect date_in_bogota(utc_midnight + 4h).day == 11
  expect date_in_bogota(utc_midnight + 5h).day == 12
}

expect ClassEnd.read(each("00:00", "09:05", "23:59")) is not none

expect ClassEnd.read(
  each("", "24:00", "12:60", "4pm", "4:00", " 4:00", "+4:00", "16:00:00", "16.00")
) is none

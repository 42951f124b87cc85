// One day of class, from the roll call until it's closed.
import time
import tzdata
import zone
import ./timesheet { Timesheet }

// Only an announced day has a timesheet, so time in a draft can't be counted.
pub type Phase = roll_call | draft | announced(Timesheet)

pub data Day { date: time.Date, phase: Phase = :roll_call }

pub fn Day.is_announced(self) -> Bool { @phase is :announced(_) }

fn bogota() -> zone.Zone {
  tzdata.load("America/Bogota") else panic("the time zone data has Bogotá")
}

pub fn date_in_bogota(now: Moment) -> time.Date { bogota().to_local(now).date }

// When the day's clock stops.
pub fn stop_time(announced_at: Moment) -> Moment {
  tomorrow = date_in_bogota(announced_at).plus_days(1) else panic("it's before the year 10000")
  bogota().start_of_day(tomorrow)
}

test "an evening class has Bogotá's date, though it's tomorrow in UTC" {
  utc_midnight = time.Date { year: 2027, month: 1, day: 12 }.start_of_day()
  expect date_in_bogota(utc_midnight + 4h).day == 11
  expect date_in_bogota(utc_midnight + 5h).day == 12
}

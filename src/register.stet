// What the instructor reads of the closed days.
import time
import ./history { Entry, History }
import ./names { Name }
import ./reply { Reply }
import ./roll { Mark }
import ./roster { Roster }

// ## DAYS and REGISTER

pub fn list_days(history: History) -> Reply {
  lines = List.filled_by(history.days_closed, day => {
    "{title(history, day)}: {totals(history.entries_on(day).map(((_, entry)) => entry.mark))}"
  })

  Reply { lines, summary: lines.size.with_noun("day", "days") }
}

pub fn list_attendance(history: History, roster: Roster) -> Reply {
  lines = roster.students().map(student => {
    marks = history.entries.all().under(student.name).map(row => row.read(entry => entry.mark))
    share = if percent_attended(marks) is some(percent) { ", {percent}%" } else { "" }
    "{student.name}: {totals(marks)}{share}"
  })

  Reply { lines, summary: lines.size.with_noun("student", "students") }
}

fn totals(marks: [Mark]) -> Text {
  Mark.all.map(mark => "{marks.count(each => each == mark)} {mark.name}").join(", ")
}

// An excused day counts neither for them nor against them.
fn percent_attended(marks: [Mark]) -> Int? {
  attended = marks.count(mark => mark.has_attended)
  due = attended + marks.count(mark => mark is :absent)
  if due == 0 { none } else { 100 * attended / due }
}

// ## DAY and HISTORY

pub fn show_day(history: History, number: Int) -> Reply {
  day = history.day_numbered(number)
  Reply { lines: day_lines(history, day), summary: title(history, day) }
}

pub fn day_lines(history: History, day: Int) -> List<Text> {
  entries = history.entries_on(day).sorted_by(((name, _)) => name.key())
  entries.map(((name, entry)) => line(name, entry))
}

fn line(name: Name, entry: Entry) -> Text {
  if entry.partners.is_empty() { return "{name}: {entry.mark.name}" }
  "{name}: {entry.mark.name}, {with_partners(entry)}"
}

pub fn show_history(history: History, name: Name) -> Reply {
  days = history.days_worked(name).map(((_, entry)) => entry)
  lines = days.map(day => "{date_text(day.date)}: {with_partners(day)}")
  days_led = days.count(day => day.led())
  Reply { lines, summary: "{name} led on {days_led} of {days.size.with_noun("day", "days")}" }
}

// ## Wording that the replies share

fn title(history: History, day: Int) -> Text { "day {day + 1}, {date_text(history.date(day))}" }

fn date_text(date: time.Date?) -> Text {
  if date is some(known) { "{known}" } else { "undated" }
}

fn with_partners(entry: Entry) -> Text {
  lead = if entry.led() { " (took the lead)" } else { "" }
  "with {names.join(names.alphabetical(entry.partners))}{lead}"
}

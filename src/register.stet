// What the instructor reads of the closed days.
import time
import ./history { Entry, History }
import ./names { Name }
import ./reply { Reply }

pub fn show_day(history: History, number: Int) -> Reply {
  day = history.day_numbered(number)
  Reply { lines: day_lines(history, day), summary: title(history, day) }
}

fn title(history: History, day: Int) -> Text { "day {day + 1}, {date_text(history.date(day))}" }

fn date_text(date: time.Date?) -> Text {
  if date is some(known) { "{known}" } else { "undated" }
}

fn day_lines(history: History, day: Int) -> List<Text> {
  entries = history.entries_on(day).sorted_by(((name, _)) => roster_order(name))
  entries.map(((name, entry)) => line(name, entry))
}

fn line(name: Name, entry: Entry) -> Text {
  if entry.partners.is_empty() { return "{name}: {entry.mark.name}" }
  partners = names.join(entry.partners.sorted_by(roster_order))
  "{name}: {entry.mark.name}, with {partners}{if entry.led { " (took the lead)" } else { "" }}"
}

fn roster_order(name: Name) -> Text { names.key(Text(name)) }

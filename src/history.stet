// What happened on the days that were closed. It's all that a later proposal knows of them.
// This file has the form in which they're stored, and its parts have the ways that they change.
part history/rules, history/closing, history/amending, history/renaming

import time
import server/store
import ./names { Name, Renaming }
import ./refusal { Refusal }
import ./roll { Mark, Roll }
import ./timesheet { Partnership }

// One student's day.
pub data Entry {
  date: time.Date?,  // It's none if the day is undated.
  mark: Mark,
  partners: List<Name>,   // in no set order
  followers: List<Name>,  // the partners whom they led
}

pub fn Entry.led(self) -> Bool { not @followers.is_empty() }

pub Entry is store.Row {
  version = 2

  // Whoever took the lead is taken to have led all of their partners.
  fn upgrade(take old: EntryV1) -> Entry {
    followers = if old.led { copy old.partners } else { [] }
    Entry { date: old.date, mark: old.mark, partners: old.partners, followers }
  }
}

// Before the register, there was no mark, and only those with a partner had an entry.
data EntryV1 { date: time.Date, partners: List<Name>, led: Bool, mark: Mark = :present }

pub EntryV1 is store.Row

pub data EntryIndexes { day: store.Index<Int> }

pub EntryIndexes is store.Indexes<(Name, Int), Entry> {
  fn add_keys(edit self, key: (Name, Int), _entry: Entry) { @day.add(key.1) }
}

// Days are numbered from 0 in the order that they were closed, and several may have the same date.
pub type History {
  pub readonly days_closed: Size = 0,
  pub readonly entries: store.Table<(Name, Int), Entry, store.InMemory, EntryIndexes> =
    store.Table(),
  // Earlier versions saved a day's date only in its entries.
  pub readonly dates: store.Table<Int, time.Date> = store.Table(),
}

pub History is store.Tables

pub fn History.new() -> History {
  claim result.is_consistent()

  History {}
}

// The instructor counts the days from 1.
pub fn History.day_numbered(self, number: Int) -> Int {
  if not 1 <= number <= @days_closed { fail Refusal.unknown_day(number) }
  number - 1
}

// It's none for a day on which an earlier version recorded nobody.
pub fn History.date(self, day: Int) -> time.Date? {
  @dates.get(day) else @entries_on(day).first()?.1.date
}

pub fn History.entries_on(self, day: Int) -> List<(Name, Entry)> {
  @entries.all_with_key(by => by.day, day).map(row => (row.key().0, row.value()))
}

// The days on which they had a partner. No others affect whom they get, or their turn to lead.
pub fn History.days_worked(self, student: Name) -> List<(Int, Entry)> {
  claim every day in result { not day.1.partners.is_empty() }

  var days = @entries.all().under(student).map(row => (row.key().1, row.value()))
  days.retain(((_, entry)) => not entry.partners.is_empty())
  days
}

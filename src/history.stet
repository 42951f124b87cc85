// What happened on the days that were closed. It's all that a later proposal knows of them.
import time
import server/store
import ./names { Name, Renaming }
import ./refusal { Refusal }
import ./roll { Mark, Roll }
import ./timesheet { Partnership }

// One student's day.
pub data Entry {
  date: time.Date?,  // It's none if the day is undated.
  mark: Mark,
  partners: List<Name>,   // in no set order
  followers: List<Name>,  // the partners whom they led
}

pub fn Entry.led(self) -> Bool { not @followers.is_empty() }

pub Entry is store.Row {
  version = 2

  // Whoever took the lead is taken to have led all of their partners.
  fn upgrade(take old: EntryV1) -> Entry {
    followers = if old.led { copy old.partners } else { [] }
    Entry { date: old.date, mark: old.mark, partners: old.partners, followers }
  }
}

// Before the register, there was no mark, and only those with a partner had an entry.
data EntryV1 { date: time.Date, partners: List<Name>, led: Bool, mark: Mark = :present }

pub EntryV1 is store.Row

pub data EntryIndexes { day: store.Index<Int> }

pub EntryIndexes is store.Indexes<(Name, Int), Entry> {
  fn add_keys(edit self, key: (Name, Int), _entry: Entry) { @day.add(key.1) }
}

// Days are numbered from 0 in the order that they were closed, and several may have the same date.
pub type History {
  pub readonly days_closed: Size = 0,
  pub readonly entries: store.Table<(Name, Int), Entry, store.InMemory, EntryIndexes> =
    store.Table(),
  // Earlier versions saved a day's date only in its entries.
  pub readonly dates: store.Table<Int, time.Date> = store.Table(),
}

pub History is store.Tables

pub fn History.new() -> History {
  claim result.is_consistent()

  History {}
}

// The instructor counts the days from 1.
pub fn History.day_numbered(self, number: Int) -> Int {
  if not 1 <= number <= @days_closed { fail Refusal.unknown_day(number) }
  number - 1
}

// It's none for a day on which an earlier version recorded nobody.
pub fn History.date(self, day: Int) -> time.Date? {
  @dates.get(day) else @entries_on(day).first()?.1.date
}

pub fn History.entries_on(self, day: Int) -> List<(Name, Entry)> {
  @entries.all_with_key(by => by.day, day).map(row => (row.key().0, row.value()))
}

// The days on which they had a partner. No others affect whom they get, or their turn to lead.
pub fn History.days_worked(self, student: Name) -> List<(Int, Entry)> {
  claim every day in result { not day.1.partners.is_empty() }

  var days = @entries.all().under(student).map(row => (row.key().1, row.value()))
  days.retain(((_, entry)) => not entry.partners.is_empty())
  days
}

// ## Terms for claims

pub spec fn History.mark(self, student: Name, day: Int) -> Mark? {
  @entries.row((student, day))?.mark
}

pub spec fn History.has_partner(self, student: Name, day: Int) -> Bool {
  @entries.row((student, day)) is some(entry) and not entry.partners.is_empty()
}

pub spec fn History.leads(self, student: Name, partner: Name, day: Int) -> Bool {
  @entries.row((student, day)) is some(entry) and entry.followers.has(partner)
}

pub spec fn History.lists(self, student: Name, partner: Name, day: Int) -> Bool {
  @entries.row((student, day)) is some(entry) and entry.partners.has(partner)
}

// Only closed days have marks. Partners list each other and were there, and only a partner is led.
pub spec fn History.is_consistent(self) -> Bool {
  opaque
  every key: (Name, Int) {
    (a, day) = key
    (@mark(a, day) is none or day < @days_closed) and every b: Name {
      if @lists(a, b, day) {
        @lists(b, a, day) and @mark(a, day) is some(:present | :late)
      } else {
        not @leads(a, b, day)
      }
    }
  }
}

// Every day keeps its number and its date, and everyone who was on it.
pub spec fn History.keeps_days(self, before: History) -> Bool {
  opaque
  @days_closed >= before.days_closed
    and (every day: Int {
      before.dates.row(day) is none or @dates.row(day) == before.dates.row(day)
    })
    and every key: (Name, Int) {
      if before.entries.row(key) is some(earlier) {
        @entries.row(key) is some(later) and later.date == earlier.date
      }
    }
}

pub spec fn History.differs_only_on(self, day: Int, before: History) -> Bool {
  @days_closed == before.days_closed
    and identical(@dates, before.dates)
    and @keeps_days(before)
    and every key: (Name, Int) { key.1 == day or @entries.row(key) == before.entries.row(key) }
}

spec fn were_partners(a: Name, b: Name, partnerships: [Partnership]) -> Bool {
  partnerships.any(each => each.pair == (a, b) and each.outcome.took_place)
    or partnerships.any(each => each.pair == (b, a) and each.outcome.took_place)
}

// ## Closing a day

// Whether this is what the roll and the partnerships add up to for one student.
spec fn is_entry_for(
  entry: Entry?,
  student: Name,
  roll: Roll,
  partnerships: [Partnership],
) -> Bool {
  found = entry
    else return roll.marks.get(student) is none
      and every other: Name { not were_partners(student, other, partnerships) }

  found.mark == roll.closing_mark(student, has_partner: not found.partners.is_empty())
    and every other: Name {
      found.partners.has(other) == were_partners(student, other, partnerships)
        and (found.partners.has(other) or not found.followers.has(other))
    }
}

pub fn History.record_day(edit self, date: time.Date, roll: Roll, partnerships: [Partnership]) {
  claim @keeps_days(old self)
  claim if (old self).is_consistent() { @is_consistent() }
  claim @days_closed == old @days_closed + 1
  claim every key: (Name, Int) {
    (student, day) = key
    if day == old @days_closed and (old @entries).row(key) is none {
      is_entry_for(@entries.row(key), student, roll, partnerships)
    } else {
      @entries.row(key) == (old @entries).row(key)
    }
  }

  paired = partnerships.map(each => each.pair.0) + partnerships.map(each => each.pair.1)
  students = Set.of(roll.marks.keys() + paired).keys()
  for at, student in students {
    invariant every key: (Name, Int) {
      (name, day) = key
      if day == @days_closed and (old @entries).row(key) is none and students[..at].has(name) {
        is_entry_for(@entries.row(key), name, roll, partnerships)
      } else {
        @entries.row(key) == (old @entries).row(key)
      }
    }

    if entry_for(student, date, roll, partnerships) is some(entry) {
      @entries.insert((student, @days_closed), entry)
    }
  }

  @dates.insert(@days_closed, date)
  @days_closed += 1
}

fn entry_for(student: Name, date: time.Date, roll: Roll, partnerships: [Partnership]) -> Entry? {
  // The partners that are recorded are exactly those with whom a partnership took place.
  claim every other: Name {
    (result is some(entry) and entry.partners.has(other)) == any each in partnerships {
      each.outcome.took_place and (each.pair == (student, other) or each.pair == (other, student))
    }
  }

  claim is_entry_for(result, student, roll, partnerships)

  // Whoever had a partner is marked present or late.
  claim if result is some(entry) { entry.partners.is_empty() or entry.mark.has_attended }

  // They led if they were the lead of a partnership that took place.
  claim (result?.led() == true) == any each in partnerships {
    each.outcome.took_place
      and each.lead == student
      and (each.pair.0 == student or each.pair.1 == student)
  }

  own = partnerships.filter(each => {
    each.outcome.took_place and (each.pair.0 == student or each.pair.1 == student)
  })

  mark = try roll.closing_mark(student, has_partner: not own.is_empty())
  partners = own.map(each => partner_of(student, each))
  followers = own.filter(each => each.lead == student).map(each => partner_of(student, each))
  Entry { date, mark, partners, followers }
}

fn partner_of(student: Name, partnership: Partnership) -> Name {
  if partnership.pair.0 == student { partnership.pair.1 } else { partnership.pair.0 }
}

// ## Amendments

// Someone who wasn't there had no partners.
pub fn History.set_mark(edit self, day: Int, student: Name, mark: Mark) {
  claim @differs_only_on(day, old self)
  claim every a: Name {
    @mark(a, day) == if a == student { some(mark) } else { (old self).mark(a, day) }
  }

  claim if (old self).is_consistent() {
    every a: Name {
      every b: Name {
        is_struck = mark is :absent | :excused and (a == student or b == student)
        @lists(a, b, day) == ((old self).lists(a, b, day) and not is_struck)
          and @leads(a, b, day) == ((old self).leads(a, b, day) and not is_struck)
      }
    }
  }

  var entry = @entries.get((student, day))
    else Entry { date: @date(day), mark, partners: [], followers: [] }
  entry.mark = mark
  if not mark.has_attended {
    for at, partner in entry.partners {
      invariant @differs_only_on(day, old self)
      invariant every a: Name {
        @mark(a, day) == (old self).mark(a, day) and every b: Name {
          is_struck = b == student and entry.partners[..at].has(a)
          @lists(a, b, day) == ((old self).lists(a, b, day) and not is_struck)
            and @leads(a, b, day) == ((old self).leads(a, b, day) and not is_struck)
        }
      }

      @drop_partner(day, partner, student)
    }

    entry.partners.clear()
    entry.followers.clear()
  }

  @entries.put((student, day), entry)
}

// The first member led, so in a trio the other two's partnership has no lead.
pub fn History.confirm(edit self, day: Int, members: [Name]) {
  claim @differs_only_on(day, old self)
  claim every a: Name { @mark(a, day) == (old self).mark(a, day) }
  claim if succeeds {
    every a in members { @mark(a, day) is some(:present | :late) }
  }

  claim if succeeds { @has_confirmed(day, members, members, old self) }

  if Set.of(members).size != members.size { fail Refusal.not_a_group }
  for at, student in members {
    invariant every a: Name { @mark(a, day) == (old self).mark(a, day) }
    invariant @has_confirmed(day, members[..at], members, old self)

    var entry = @entries.get((student, day)) else fail Refusal.not_attended(student)
    if not entry.mark.has_attended { fail Refusal.not_attended(student) }
    entry.add_partners(members.filter(name => name != student), is_lead: student == members[0])
    @entries.put((student, day), entry)
  }
}

// Those who are done list the other members, and everything else is as it was.
spec fn History.has_confirmed(
  self,
  day: Int,
  done: [Name],
  members: [Name],
  before: History,
) -> Bool {
  every a: Name {
    every b: Name {
      if a != b and done.has(a) and members.has(b) {
        @lists(a, b, day) and @leads(a, b, day) == (members.first() == a)
      } else {
        @lists(a, b, day) == before.lists(a, b, day)
          and @leads(a, b, day) == before.leads(a, b, day)
      }
    }
  }
}

fn Entry.add_partners(edit self, others: [Name], is_lead: Bool) {
  claim every name: Name {
    @partners.has(name) == (others.has(name) or (old @partners).has(name))
      and @followers.has(name)
        == if others.has(name) { is_lead } else { (old @followers).has(name) }
  }

  @partners = @partners.filter(name => not others.has(name)) + others
  @followers.retain(name => not others.has(name))
  if is_lead { @followers.extend(others) }
}

pub fn History.strike(edit self, day: Int, a: Name, b: Name) {
  claim succeeds == (old self).lists(a, b, day)
  claim @differs_only_on(day, old self)
  claim every x: Name {
    @mark(x, day) == (old self).mark(x, day) and every y: Name {
      is_struck = succeeds and ((x, y) == (a, b) or (x, y) == (b, a))
      @lists(x, y, day) == ((old self).lists(x, y, day) and not is_struck)
        and @leads(x, y, day) == ((old self).leads(x, y, day) and not is_struck)
    }
  }

  if @entries.get((a, day))?.partners.has(b) != true { fail Refusal.not_partners }
  @drop_partner(day, a, b)
  @drop_partner(day, b, a)
}

// This is half of a strike, since the partner still lists the student.
fn History.drop_partner(edit self, day: Int, student: Name, partner: Name) {
  claim @differs_only_on(day, old self)
  claim every a: Name {
    @mark(a, day) == (old self).mark(a, day) and every b: Name {
      is_dropped = a == student and b == partner
      @lists(a, b, day) == ((old self).lists(a, b, day) and not is_dropped)
        and @leads(a, b, day) == ((old self).leads(a, b, day) and not is_dropped)
    }
  }

  var entry = @entries.get((student, day)) else panic("partners list each other")
  entry.partners.retain(name => name != partner)
  entry.followers.retain(name => name != partner)
  @entries.put((student, day), entry)
}

// ## Renaming

// Everyone has the same mark that day, with the same partners and leads.
spec fn History.is_renamed_on(self, day: Int, before: History, renaming: Renaming) -> Bool {
  every a: Name {
    is_renamed(@entries.row((renaming.apply(a), day)), before.entries.row((a, day)), renaming)
  }
}

spec fn is_renamed(later: Entry?, earlier: Entry?, renaming: Renaming) -> Bool {
  was = earlier else return later is none
  now = later else return false
  now.date == was.date and now.mark == was.mark and every name: Name {
    now.partners.has(renaming.apply(name)) == was.partners.has(name)
      and now.followers.has(renaming.apply(name)) == was.followers.has(name)
  }
}

pub spec fn History.is_renamed(self, before: History, renaming: Renaming) -> Bool {
  opaque
  every day: Int { @is_renamed_on(day, before, renaming) }
}

// Like `keeps_days`, except that one student may be on a day under their new name.
pub spec fn History.keeps_days_through(self, renaming: Renaming, before: History) -> Bool {
  @days_closed == before.days_closed
    and identical(@dates, before.dates)
    and every key: (Name, Int) {
      if before.entries.row(key) is some(earlier) {
        (@entries.row(key) is some(later) and later.date == earlier.date)
          or (key.0 == renaming.former
            and @entries.row(key) is none
            and before.entries.row((renaming.current, key.1)) is none
            and @entries.row((renaming.current, key.1)) is some(moved)
            and moved.date == earlier.date)
      }
    }
}

pub fn History.rename(edit self, renaming: Renaming) {
  require @entries.count_under(renaming.current) == 0
  claim @keeps_days_through(renaming, old self)
  claim if (old self).is_consistent() { @is_renamed(old self, renaming) and @is_consistent() }

  keys = @entries.all().under(renaming.former).keys()
  for at, key in keys {
    invariant @keeps_days_through(renaming, old self)
    invariant every other: (Name, Int) {
      keys[..at].has((renaming.former, other.1)) or @entries.row(other) == (old @entries).row(other)
    }

    invariant if (old self).is_consistent() {
      every i in 0..at { @is_renamed_on(keys[i].1, old self, renaming) }
    }

    @rename_on(key.1, renaming)
  }

  // On the other days, they have no entry, and so nobody lists them.
  prove every day: Int {
    if (old self).is_consistent() { (old self).only_partners_name(renaming, day) }
  }

  prove every day: Int {
    if (old self).is_consistent() and (old @entries).row((renaming.former, day)) is none {
      @is_renamed_on(day, old self, renaming)
    }
  }

  prove every day: Int {
    if (old self).is_consistent() { @is_renamed_on(day, old self, renaming) }
  }

  prove if (old self).is_consistent() { @is_consistent() } by {
    @stays_consistent(old self, renaming)
  }
}

proof fn History.stays_consistent(self, before: History, renaming: Renaming) {
  require before.is_consistent(), @is_renamed(before, renaming), @days_closed == before.days_closed
  claim @is_consistent()

  prove every key: (Name, Int) {
    (a, day) = key
    is_renamed(@entries.row(key), before.entries.row((renaming.apply(a), day)), renaming)
  }
}

// Only the student's own entry and their partners' have the name.
fn History.rename_on(edit self, day: Int, renaming: Renaming) {
  proved require @entries.row((renaming.current, day)) is none
  claim @keeps_days_through(renaming, old self)
  claim every key: (Name, Int) { key.1 == day or @entries.row(key) == (old @entries).row(key) }
  claim if (old self).only_partners_name(renaming, day) { @is_renamed_on(day, old self, renaming) }

  own = @entries.get((renaming.former, day)) else panic("they have a mark that day")
  students = [renaming.former] + own.partners
  entries = students.map(student => {
    @entries.get((student, day)) else panic("partners list each other")
  })

  @entries.remove((renaming.former, day))
  for at, student in students {
    invariant every key: (Name, Int) {
      source = (renaming.apply(key.0), day)
      if key.1 == day and students[..at].has(source.0) {
        is_renamed(@entries.row(key), (old @entries).row(source), renaming)
      } else if key == (renaming.former, day) {
        @entries.row(key) is none
      } else {
        @entries.row(key) == (old @entries).row(key)
      }
    }

    @entries.put((renaming.apply(student), day), entries[at].renamed(renaming))
  }
}

// Nobody lists the new name, and only the student's partners list the old one.
spec fn History.only_partners_name(self, renaming: Renaming, day: Int) -> Bool {
  every a: Name {
    not @lists(a, renaming.current, day)
      and not @leads(a, renaming.current, day)
      and if @lists(a, renaming.former, day) or @leads(a, renaming.former, day) {
        @lists(renaming.former, a, day)
      }
  }
}

fn Entry.renamed(self, renaming: Renaming) -> Entry {
  claim is_renamed(result, self, renaming)

  Entry {
    ..self,
    partners: renaming.apply_to_all(@partners),
    followers: renaming.apply_to_all(@followers),
  }
}

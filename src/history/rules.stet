// What has to be true of the closed days, in the terms that the claims use.
part of history

pub spec fn History.mark(self, student: Name, day: Int) -> Mark? {
  @entries.row((student, day))?.mark
}

pub spec fn History.has_partner(self, student: Name, day: Int) -> Bool {
  @entries.row((student, day)) is some(entry) and not entry.partners.is_empty()
}

pub spec fn History.leads(self, student: Name, partner: Name, day: Int) -> Bool {
  @entries.row((student, day)) is some(entry) and entry.followers.has(partner)
}

pub spec fn History.lists(self, student: Name, partner: Name, day: Int) -> Bool {
  @entries.row((student, day)) is some(entry) and entry.partners.has(partner)
}

// Only closed days have marks. Partners list each other and were there, and only a partner is led.
pub spec fn History.is_consistent(self) -> Bool {
  opaque
  every key: (Name, Int) {
    (a, day) = key
    (@mark(a, day) is none or day < @days_closed) and every b: Name {
      if @lists(a, b, day) {
        @lists(b, a, day) and @mark(a, day) is some(:present | :late)
      } else {
        not @leads(a, b, day)
      }
    }
  }
}

// Every day keeps its number and its date, and everyone who was on it.
pub spec fn History.keeps_days(self, before: History) -> Bool {
  opaque
  @days_closed >= before.days_closed
    and (every day: Int {
      before.dates.row(day) is none or @dates.row(day) == before.dates.row(day)
    })
    and every key: (Name, Int) {
      if before.entries.row(key) is some(earlier) {
        @entries.row(key) is some(later) and later.date == earlier.date
      }
    }
}

pub spec fn History.differs_only_on(self, day: Int, before: History) -> Bool {
  @days_closed == before.days_closed
    and identical(@dates, before.dates)
    and @keeps_days(before)
    and every key: (Name, Int) { key.1 == day or @entries.row(key) == before.entries.row(key) }
}

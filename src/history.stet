// What happened on the days that were closed. It's all that a later proposal knows of them.
import time
import server/store
import ./names { Name }
import ./timesheet { Partnership }

// One student's day.
pub data Entry { date: time.Date, partners: List<Name>, led: Bool }

// Days are numbered from 0 in the order that they were closed, and several may have the same date.
pub type History {
  pub readonly days_closed: Size = 0,
  pub readonly entries: store.Table<(Name, Int), Entry> = store.Table(),
}

pub History is store.Tables

pub fn History.new() -> History { History {} }

pub spec fn History.lists(self, student: Name, partner: Name, day: Int) -> Bool {
  @entries.row((student, day)) is some(entry) and entry.partners.has(partner)
}

spec fn were_partners(a: Name, b: Name, partnerships: [Partnership]) -> Bool {
  partnerships.any(each => each.pair == (a, b) and each.outcome.took_place)
    or partnerships.any(each => each.pair == (b, a) and each.outcome.took_place)
}

pub fn History.record_day(edit self, date: time.Date, partnerships: [Partnership]) {
  claim @days_closed == old @days_closed + 1
  claim every key: (Name, Int) {
    (student, day) = key
    if day == old @days_closed and (old @entries).row(key) is none {
      every other: Name {
        @lists(student, other, day) == were_partners(student, other, partnerships)
      }
    } else {
      @entries.row(key) == (old @entries).row(key)
    }
  }

  students =
    Set.of(partnerships.map(each => each.pair.0) + partnerships.map(each => each.pair.1)).keys()
  for at, student in students {
    invariant every key: (Name, Int) {
      (name, day) = key
      if day == @days_closed and (old @entries).row(key) is none and students[..at].has(name) {
        every other: Name {
          @lists(name, other, day) == were_partners(name, other, partnerships)
        }
      } else {
        @entries.row(key) == (old @entries).row(key)
      }
    }

    if entry_for(student, date, partnerships) is some(entry) {
      @entries.insert((student, @days_closed), entry)
    }
  }

  @days_closed += 1
}

fn entry_for(student: Name, date: time.Date, partnerships: [Partnership]) -> Entry? {
  // The partners that are recorded are exactly those with whom a partnership took place.
  claim every other: Name {
    (result is some(entry) and entry.partners.has(other)) == any each in partnerships {
      each.outcome.took_place and (each.pair == (student, other) or each.pair == (other, student))
    }
  }

  // A student who had no partner gets no entry, so the day doesn't count toward their turn to lead.
  claim if result is some(entry) { not entry.partners.is_empty() }

  // They led if they were the lead of a partnership that took place.
  claim (result?.led == true) == any each in partnerships {
    each.outcome.took_place
      and each.lead == student
      and (each.pair.0 == student or each.pair.1 == student)
  }

  own = partnerships.filter(each => {
    each.outcome.took_place and (each.pair.0 == student or each.pair.1 == student)
  })

  if own.is_empty() { return none }
  partners = own.map(each => if each.pair.0 == student { each.pair.1 } else { each.pair.0 })
  Entry { date, partners, led: own.any(each => each.lead == student) }
}

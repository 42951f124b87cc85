// Adds a day, from its roll and its partnerships.
part of history

spec fn were_partners(a: Name, b: Name, partnerships: [Partnership]) -> Bool {
  partnerships.any(each => each.pair == (a, b) and each.outcome.took_place)
    or partnerships.any(each => each.pair == (b, a) and each.outcome.took_place)
}

// Whether this is what the roll and the partnerships add up to for one student. Their partners are
// exactly those with whom a partnership took place.
spec fn is_entry_for(
  entry: Entry?,
  student: Name,
  roll: Roll,
  partnerships: [Partnership],
) -> Bool {
  found = entry
    else return roll.marks.get(student) is none
      and every other: Name { not were_partners(student, other, partnerships) }

  found.mark == roll.closing_mark(student, has_partner: not found.partners.is_empty())
    and every other: Name {
      found.partners.has(other) == were_partners(student, other, partnerships)
        and (found.partners.has(other) or not found.followers.has(other))
    }
}

pub fn History.record_day(edit self, date: time.Date, roll: Roll, partnerships: [Partnership]) {
  claim @keeps_days(old self)
  claim if (old self).is_consistent() { @is_consistent() }
  claim @days_closed == old @days_closed + 1
  claim every key: (Name, Int) {
    (student, day) = key
    if day == old @days_closed and (old @entries).row(key) is none {
      is_entry_for(@entries.row(key), student, roll, partnerships)
    } else {
      @entries.row(key) == (old @entries).row(key)
    }
  }

  paired = partnerships.map(each => each.pair.0) + partnerships.map(each => each.pair.1)
  students = Set.of(roll.marks.keys() + paired).keys()
  for at, student in students {
    invariant every key: (Name, Int) {
      (name, day) = key
      if day == @days_closed and (old @entries).row(key) is none and students[..at].has(name) {
        is_entry_for(@entries.row(key), name, roll, partnerships)
      } else {
        @entries.row(key) == (old @entries).row(key)
      }
    }

    if entry_for(student, date, roll, partnerships) is some(entry) {
      @entries.insert((student, @days_closed), entry)
    }
  }

  @dates.insert(@days_closed, date)
  @days_closed += 1
}

fn entry_for(student: Name, date: time.Date, roll: Roll, partnerships: [Partnership]) -> Entry? {
  claim is_entry_for(result, student, roll, partnerships)

  // Whoever had a partner is marked present or late.
  claim if result is some(entry) { entry.partners.is_empty() or entry.mark.has_attended }

  // They led if they were the lead of a partnership that took place.
  claim (result?.led() == true) == any each in partnerships {
    each.outcome.took_place
      and each.lead == student
      and (each.pair.0 == student or each.pair.1 == student)
  }

  own = partnerships.filter(each => each.outcome.took_place and each.has(student))
  mark = try roll.closing_mark(student, has_partner: not own.is_empty())
  partners = own.map(each => partner_of(student, each))
  followers = own.filter(each => each.lead == student).map(each => partner_of(student, each))
  Entry { date, mark, partners, followers }
}

fn partner_of(student: Name, partnership: Partnership) -> Name {
  if partnership.pair.0 == student { partnership.pair.1 } else { partnership.pair.0 }
}

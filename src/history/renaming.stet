// Gives a student their new name on every closed day.
part of history

// Everyone has the same mark that day, with the same partners and leads.
spec fn History.is_renamed_on(self, day: Int, before: History, renaming: Renaming) -> Bool {
  every a: Name {
    is_renamed(@entries.row((renaming.apply(a), day)), before.entries.row((a, day)), renaming)
  }
}

spec fn is_renamed(later: Entry?, earlier: Entry?, renaming: Renaming) -> Bool {
  was = earlier else return later is none
  now = later else return false
  now.date == was.date and now.mark == was.mark and every name: Name {
    now.partners.has(renaming.apply(name)) == was.partners.has(name)
      and now.followers.has(renaming.apply(name)) == was.followers.has(name)
  }
}

pub spec fn History.is_renamed(self, before: History, renaming: Renaming) -> Bool {
  opaque
  every day: Int { @is_renamed_on(day, before, renaming) }
}

// Like `keeps_days`, except that one student may be on a day under their new name.
pub spec fn History.keeps_days_through(self, renaming: Renaming, before: History) -> Bool {
  @days_closed == before.days_closed
    and identical(@dates, before.dates)
    and every key: (Name, Int) {
      if before.entries.row(key) is some(earlier) {
        (@entries.row(key) is some(later) and later.date == earlier.date)
          or (key.0 == renaming.former
            and @entries.row(key) is none
            and before.entries.row((renaming.current, key.1)) is none
            and @entries.row((renaming.current, key.1)) is some(moved)
            and moved.date == earlier.date)
      }
    }
}

// The roster has found the new name free, so no closed day should have it. Nothing proves that, so
// the `require` is meant to run, or a slip could mix two students' days. It visits no rows.
pub fn History.rename(edit self, renaming: Renaming) {
  require @entries.count_under(renaming.current) == 0
  claim @keeps_days_through(renaming, old self)
  claim if (old self).is_consistent() { @is_renamed(old self, renaming) and @is_consistent() }

  keys = @entries.all().under(renaming.former).keys()
  for at, key in keys {
    invariant @keeps_days_through(renaming, old self)
    invariant every other: (Name, Int) {
      keys[..at].has((renaming.former, other.1)) or @entries.row(other) == (old @entries).row(other)
    }

    invariant if (old self).is_consistent() {
      every i in 0..at { @is_renamed_on(keys[i].1, old self, renaming) }
    }

    @rename_on(key.1, renaming)
  }

  // On the other days, they have no entry, and so nobody lists them.
  prove every day: Int {
    if (old self).is_consistent() { (old self).only_partners_name(renaming, day) }
  }

  prove every day: Int {
    if (old self).is_consistent() and (old @entries).row((renaming.former, day)) is none {
      @is_renamed_on(day, old self, renaming)
    }
  }

  prove every day: Int {
    if (old self).is_consistent() { @is_renamed_on(day, old self, renaming) }
  }

  prove if (old self).is_consistent() { @is_consistent() } by {
    @stays_consistent(old self, renaming)
  }
}

proof fn History.stays_consistent(self, before: History, renaming: Renaming) {
  require before.is_consistent(), @is_renamed(before, renaming), @days_closed == before.days_closed
  claim @is_consistent()

  prove every key: (Name, Int) {
    (a, day) = key
    is_renamed(@entries.row(key), before.entries.row((renaming.apply(a), day)), renaming)
  }
}

// Only the student's own entry and their partners' have the name.
fn History.rename_on(edit self, day: Int, renaming: Renaming) {
  proved require @entries.row((renaming.current, day)) is none
  claim @keeps_days_through(renaming, old self)
  claim every key: (Name, Int) { key.1 == day or @entries.row(key) == (old @entries).row(key) }
  claim if (old self).only_partners_name(renaming, day) { @is_renamed_on(day, old self, renaming) }

  own = @entries.get((renaming.former, day)) else panic("they have a mark that day")
  students = [renaming.former] + own.partners
  entries = students.map(student => {
    @entries.get((student, day)) else panic("partners list each other")
  })

  @entries.remove((renaming.former, day))
  for at, student in students {
    invariant every key: (Name, Int) {
      source = (renaming.apply(key.0), day)
      if key.1 == day and students[..at].has(source.0) {
        is_renamed(@entries.row(key), (old @entries).row(source), renaming)
      } else if key == (renaming.former, day) {
        @entries.row(key) is none
      } else {
        @entries.row(key) == (old @entries).row(key)
      }
    }

    @entries.put((renaming.apply(student), day), entries[at].renamed(renaming))
  }
}

// Nobody lists the new name, and only the student's partners list the old one.
spec fn History.only_partners_name(self, renaming: Renaming, day: Int) -> Bool {
  every a: Name {
    not @lists(a, renaming.current, day)
      and not @leads(a, renaming.current, day)
      and if @lists(a, renaming.former, day) or @leads(a, renaming.former, day) {
        @lists(renaming.former, a, day)
      }
  }
}

fn Entry.renamed(self, renaming: Renaming) -> Entry {
  claim is_renamed(result, self, renaming)

  Entry {
    ..self,
    partners: renaming.apply_to_all(@partners),
    followers: renaming.apply_to_all(@followers),
  }
}

// Puts a closed day right.
part of history

// Someone who wasn't there had no partners.
pub fn History.set_mark(edit self, day: Int, student: Name, mark: Mark) {
  claim @differs_only_on(day, old self)
  claim every a: Name {
    @mark(a, day) == if a == student { some(mark) } else { (old self).mark(a, day) }
  }

  claim if (old self).is_consistent() {
    every a: Name {
      every b: Name {
        is_struck = mark is :absent | :excused and (a == student or b == student)
        @lists(a, b, day) == ((old self).lists(a, b, day) and not is_struck)
          and @leads(a, b, day) == ((old self).leads(a, b, day) and not is_struck)
      }
    }
  }

  var entry = @entries.get((student, day))
    else Entry { date: @date(day), mark, partners: [], followers: [] }
  entry.mark = mark
  if not mark.has_attended {
    for at, partner in entry.partners {
      invariant @differs_only_on(day, old self)
      invariant every a: Name {
        @mark(a, day) == (old self).mark(a, day) and every b: Name {
          is_struck = b == student and entry.partners[..at].has(a)
          @lists(a, b, day) == ((old self).lists(a, b, day) and not is_struck)
            and @leads(a, b, day) == ((old self).leads(a, b, day) and not is_struck)
        }
      }

      @drop_partner(day, partner, student)
    }

    entry.partners.clear()
    entry.followers.clear()
  }

  @entries.put((student, day), entry)
}

// The first member led, so in a trio the other two's partnership has no lead.
pub fn History.confirm(edit self, day: Int, members: [Name]) {
  claim @differs_only_on(day, old self)
  claim every a: Name { @mark(a, day) == (old self).mark(a, day) }
  claim if succeeds {
    every a in members { @mark(a, day) is some(:present | :late) }
  }

  claim if succeeds { @has_confirmed(day, members, members, old self) }

  if Set.of(members).size != members.size { fail Refusal.not_a_group }
  for at, student in members {
    invariant every a: Name { @mark(a, day) == (old self).mark(a, day) }
    invariant @has_confirmed(day, members[..at], members, old self)

    var entry = @entries.get((student, day)) else fail Refusal.not_attended(student)
    if not entry.mark.has_attended { fail Refusal.not_attended(student) }
    entry.add_partners(members.filter(name => name != student), is_lead: student == members[0])
    @entries.put((student, day), entry)
  }
}

// Those who are done list the other members, and everything else is as it was.
spec fn History.has_confirmed(
  self,
  day: Int,
  done: [Name],
  members: [Name],
  before: History,
) -> Bool {
  every a: Name {
    every b: Name {
      if a != b and done.has(a) and members.has(b) {
        @lists(a, b, day) and @leads(a, b, day) == (members.first() == a)
      } else {
        @lists(a, b, day) == before.lists(a, b, day)
          and @leads(a, b, day) == before.leads(a, b, day)
      }
    }
  }
}

fn Entry.add_partners(edit self, others: [Name], is_lead: Bool) {
  claim every name: Name {
    @partners.has(name) == (others.has(name) or (old @partners).has(name))
      and @followers.has(name)
        == if others.has(name) { is_lead } else { (old @followers).has(name) }
  }

  @partners = @partners.filter(name => not others.has(name)) + others
  @followers.retain(name => not others.has(name))
  if is_lead { @followers.extend(others) }
}

pub fn History.strike(edit self, day: Int, a: Name, b: Name) {
  claim succeeds == (old self).lists(a, b, day)
  claim @differs_only_on(day, old self)
  claim every x: Name {
    @mark(x, day) == (old self).mark(x, day) and every y: Name {
      is_struck = succeeds and ((x, y) == (a, b) or (x, y) == (b, a))
      @lists(x, y, day) == ((old self).lists(x, y, day) and not is_struck)
        and @leads(x, y, day) == ((old self).leads(x, y, day) and not is_struck)
    }
  }

  if @entries.get((a, day))?.partners.has(b) != true { fail Refusal.not_partners }
  @drop_partner(day, a, b)
  @drop_partner(day, b, a)
}

// This is half of a strike, since the partner still lists the student.
fn History.drop_partner(edit self, day: Int, student: Name, partner: Name) {
  claim @differs_only_on(day, old self)
  claim every a: Name {
    @mark(a, day) == (old self).mark(a, day) and every b: Name {
      is_dropped = a == student and b == partner
      @lists(a, b, day) == ((old self).lists(a, b, day) and not is_dropped)
        and @leads(a, b, day) == ((old self).leads(a, b, day) and not is_dropped)
    }
  }

  var entry = @entries.get((student, day)) else panic("partners list each other")
  entry.partners.retain(name => name != partner)
  entry.followers.retain(name => name != partner)
  @entries.put((student, day), entry)
}

// How long each two students have shared a group since the day's announcement.
import server/store
import ./day { ClassEnd }
import ./names { Name, Renaming }
import ./refusal { Refusal }
import ./room { Room }

// The names are sorted by their bytes, so that two students have one key. A trio is three of these.
pub type Pair = (Name, Name)

// A group's unbroken time together. Its latest lead is credited with all of it, so the instructor
// can say who really led at the end of the day. The members are sorted as a Pair is.
data Stint { members: List<Name>, lead: Name, time: Duration }

// The time that two students spent together, in any groups.
data Tally { time: Duration = 0s, time_by_lead: Map<Name, Duration> = Map() }

// The instructor's word overrides the clock.
type Correction = confirmed(lead: Name) | struck

pub type Timesheet {
  pub readonly counted_until: Moment,
  pub readonly attended: Set<Name> = Set(),
  ongoing: List<Stint> = [],
  ended: Map<Pair, Tally> = Map(),
  corrections: Map<Pair, Correction> = Map(),
  pub readonly stops_at: Moment? = none,  // It's none only until `old_day` has filled it in.
}
  claim every stint in @ongoing { stint.time >= 0s }
  claim every _, tally in @ended { tally.time >= 0s }

  // Nobody's time is counted in two groups at once.
  // allow(slow-guard): these are one room's groups, whose number the roster limits.
  claim every j in 0..@ongoing.size {
    every i in 0..j {
      every name in @ongoing[i].members { not @ongoing[j].members.has(name) }
    }
  }

pub Timesheet is store.Row

pub table Outcome | took_place: Bool | label: Str {
  long_enough     | true             | "counts"
  too_short       | false            | "too short to count"
  confirmed       | true             | "confirmed"
  struck          | false            | "struck"
}

pub data Partnership {
  pair: (Name, Name),
  lead: Name?,  // It's none if the third member of their trio led.
  time: Duration,
  outcome: Outcome,
}

pub fn Timesheet.new(announced_at: Moment, class_ends: ClassEnd?) -> Timesheet {
  Timesheet { counted_until: announced_at, stops_at: day.stop_time(announced_at, class_ends) }
}

// It gives an earlier version's day a stop, but can't move one.
pub fn Timesheet.set_stop(edit self, stop: Moment) {
  proved require @stops_at is none

  @stops_at = stop
}

// Whether the day's clock was still running when the time was last counted.
pub fn Timesheet.is_running(self) -> Bool { @stops_at is some(stop) and @counted_until < stop }

// ## Terms for claims

pub spec fn is_pair_in(pair: Pair, members: [Name]) -> Bool {
  pair.0 < pair.1 and members.has(pair.0) and members.has(pair.1)
}

spec fn plus(earlier: Duration?, more: Duration) -> Duration? { (earlier else 0s) + more }

// It's none for two who haven't shared a group.
pub spec fn Timesheet.time_together(self, pair: Pair) -> Duration? {
  time_with(@ended, @ongoing, pair)
}

// What the day's clock reads. Once it has stopped, setting the machine's back doesn't restart it.
pub spec fn Timesheet.clock(self, now: Moment, stop: Moment) -> Moment {
  if @counted_until < stop { min(now, stop) } else { @counted_until }
}

// Two who are in a group get the time since it was last counted, and nobody else gets any.
pub spec fn Timesheet.time_together_by(self, now: Moment, room: Room, pair: Pair) -> Duration? {
  if room.groups.any(group => is_pair_in(pair, group.members)) {
    plus(@time_together(pair), max(now - @counted_until, 0s))
  } else {
    @time_together(pair)
  }
}

// Whether the instructor said that they worked together. It's none if they didn't say.
pub spec fn Timesheet.instructors_word(self, pair: Pair) -> Bool? {
  correction = @corrections.get(pair) else return none
  correction is :confirmed(_)
}

// The instructor's word decides, and otherwise the clock does.
pub spec fn took_place(word: Bool?, time: Duration?, min_time: Duration) -> Bool {
  word else (time is some(together) and together >= min_time)
}

spec fn time_with(tallies: Map<Pair, Tally>, stints: [Stint], pair: Pair) -> Duration? {
  at = stint_of(stints, pair) else return tallies.get(pair)?.time
  plus(tallies.get(pair)?.time, stints[at].time)
}

spec fn stint_of(stints: [Stint], pair: Pair) -> Int? {
  stints.find_where(stint => is_pair_in(pair, stint.members))
}

spec fn goes_on(stint: Stint, later: [Stint]) -> Bool {
  later.any(each => each.members == stint.members)
}

// ## Counting time

fn pairs_in(members: [Name]) -> Set<Pair> {
  claim every pair: Pair { result.has(pair) == is_pair_in(pair, members) }

  Set.of(members.flat_map(a => members.filter(b => a < b).map(b => (a, b))))
}

// Credits the room's groups with the time since the last call, so call it before they change.
pub fn Timesheet.count_time(edit self, room: Room, now: Moment) {
  proved require @stops_at is not none
  claim @stops_at is some(stop) and @counted_until == (old self).clock(now, stop)
  claim every pair: Pair {
    @time_together(pair) == (old self).time_together_by(@counted_until, room, pair)
  }

  claim @stops_at == old @stops_at
  claim identical(@corrections, old @corrections)

  stop = @stops_at else panic("it's required")
  until = if @counted_until >= stop { @counted_until } else { min(now, stop) }
  elapsed = max(until - @counted_until, 0s)  // The machine's clock may have been set back.
  @counted_until = until
  @attended.extend(room.present.keys())

  ongoing = room.groups.map(group => {
    members = group.members.sorted()
    earlier = @ongoing.first_where(stint => stint.members == members)?.time else 0s
    Stint { members, lead: group.lead(), time: earlier + elapsed }
  })

  proof room.groups_share_nobody()
  prove every i in 0..ongoing.size {
    every name: Name {
      ongoing[i].members.has(name) == room.groups[i].members.has(name)
    }
  }

  for at, stint in @ongoing {
    invariant every pair: Pair {
      earlier = (old @ended).get(pair)?.time
      @ended.get(pair)?.time
        == if stint_of(@ongoing, pair) is some(i) and i < at and not goes_on(@ongoing[i], ongoing) {
          plus(earlier, @ongoing[i].time)
        } else {
          earlier
        }
    }

    if not ongoing.any(each => each.members == stint.members) { stint.add_to(edit @ended) }
  }

  @ongoing = ongoing
}

fn Stint.add_to(self, edit tallies: Map<Pair, Tally>) {
  claim every pair: Pair {
    earlier = (old tallies).get(pair)?.time
    tallies.get(pair)?.time
      == if is_pair_in(pair, @members) { plus(earlier, @time) } else { earlier }
  }

  for pair in pairs_in(@members) {
    edit tally = tallies.get_or_insert(pair, Tally {})
    tally.time += @time
    tally.time_by_lead.get_or_insert(@lead, 0s) += @time
  }
}

// ## The instructor's corrections

// The first member led.
pub fn Timesheet.confirm(edit self, members: [Name]) {
  claim if succeeds {
    every pair: Pair {
      @instructors_word(pair)
        == if is_pair_in(pair, members) { some(true) } else { (old self).instructors_word(pair) }
    }
  }

  if Set.of(members).size != members.size { fail Refusal.not_a_group }
  for name in members {
    if not @attended.has(name) { fail Refusal.absent(name) }
  }

  pairs = pairs_in(members).keys()
  for at, pair in pairs {
    invariant every other: Pair {
      @corrections.get(other)
        == if pairs[..at].has(other) {
          some(:confirmed(members[0]))
        } else {
          (old @corrections).get(other)
        }
    }

    @corrections[pair] = :confirmed(members[0])
  }
}

pub fn Timesheet.strike(edit self, a: Name, b: Name) {
  claim if (old self).time_together(if a < b { (a, b) } else { (b, a) }) is not none { succeeds }
  claim if succeeds {
    every other: Pair {
      is_struck = other.0 <= other.1 and (other == (a, b) or other == (b, a))
      @instructors_word(other)
        == if is_struck { some(false) } else { (old self).instructors_word(other) }
    }
  }

  pair = if a < b { (a, b) } else { (b, a) }
  if not @tallies().has(pair) { fail Refusal.never_together }
  @corrections[pair] = :struck
}

// ## Renaming

pub spec fn in_order(a: Name, b: Name) -> Pair {
  if a < b { (a, b) } else { (b, a) }
}

// The clock is as it was, and so are each two students' time together and the instructor's word.
pub spec fn Timesheet.is_renamed(self, before: Timesheet, renaming: Renaming) -> Bool {
  @counted_until == before.counted_until and @stops_at == before.stops_at and every pair: Pair {
    renamed = in_order(renaming.apply(pair.0), renaming.apply(pair.1))
    if pair.0 < pair.1 {
      @time_together(renamed) == before.time_together(pair)
        and @instructors_word(renamed) == before.instructors_word(pair)
    }
  }
}

pub fn Timesheet.rename(edit self, renaming: Renaming) {
  claim @is_renamed(old self, renaming)

  @attended = Set.of(@attended.map(name => renaming.apply(name)))
  @ongoing = @ongoing.map(stint => Stint {
    members: renamed_members(stint.members, renaming),
    lead: renaming.apply(stint.lead),
    time: stint.time,
  })

  @ended = Map.of(@ended.entry_list(), entry => {
    time_by_lead = renaming.apply_to_keys(entry.value.time_by_lead)
    (renamed_pair(entry.key, renaming), Tally { time: entry.value.time, time_by_lead })
  })

  @corrections = Map.of(@corrections.entry_list(), entry => {
    correction: Correction = match entry.value {
      :confirmed(lead) => :confirmed(renaming.apply(lead))
      :struck => :struck
    }

    (renamed_pair(entry.key, renaming), correction)
  })
}

fn renamed_members(members: [Name], renaming: Renaming) -> List<Name> {
  claim every name: Name { result.has(name) == members.has(renaming.apply(name)) }

  renaming.apply_to_all(members).sorted()
}

// The new name may put the two in the other order.
fn renamed_pair(pair: Pair, renaming: Renaming) -> Pair {
  (a, b) = (renaming.apply(pair.0), renaming.apply(pair.1))
  if (a < b) == (pair.0 < pair.1) { (a, b) } else { (b, a) }
}

// ## Adding it up

pub fn Timesheet.partnerships(self, min_time: Duration) -> List<Partnership> {
  claim every pair: Pair {
    result.any(each => each.pair == pair and each.outcome.took_place)
      == took_place(@instructors_word(pair), @time_together(pair), min_time)
  }

  @tallies()
    .map((pair, tally) => tally.judge(pair, @corrections.get(pair), min_time))
    .sorted_by(each => each.students().map(name => name.key()))
}

pub fn Timesheet.longest_partnership(self) -> Duration {
  @tallies().map((_, tally) => tally.time).max() else 0s
}

fn Timesheet.tallies(self) -> Map<Pair, Tally> {
  claim every pair: Pair {
    result.has(pair) == (@time_together(pair) is not none or @corrections.has(pair))
      and (@time_together(pair) is none or result.get(pair)?.time == @time_together(pair))
  }

  var tallies = copy @ended
  for at, stint in @ongoing {
    invariant every pair: Pair {
      earlier = @ended.get(pair)?.time
      tallies.get(pair)?.time
        == if stint_of(@ongoing, pair) is some(i) and i < at {
          plus(earlier, @ongoing[i].time)
        } else {
          earlier
        }
    }

    stint.add_to(edit tallies)
  }

  for pair, _ in @corrections {
    if not tallies.has(pair) { tallies[pair] = Tally {} }
  }

  tallies
}

fn Tally.judge(self, pair: Pair, correction: Correction?, min_time: Duration) -> Partnership {
  var lead: Name? = @time_by_lead.entry_list().max_by(entry => entry.value)?.key
  if correction is some(:confirmed(confirmed_lead)) { lead = confirmed_lead }
  if lead != pair.0 and lead != pair.1 { lead = none }

  outcome: Outcome = match correction {
    some(:confirmed(_)) => :confirmed
    some(:struck) => :struck
    none => if @time >= min_time { :long_enough } else { :too_short }
  }

  Partnership { pair, lead, time: @time, outcome }
}

fn Partnership.students(self) -> List<Name> { names.alphabetical([@pair.0, @pair.1]) }

pub fn Partnership.has(self, name: Name) -> Bool { @pair.0 == name or @pair.1 == name }

pub fn Partnership.line(self) -> Text {
  both = @students().map(name => if @lead == name { "{name} (lead)" } else { "{name}" })
  "{both.join(" + ")}: {@time.seconds() / 60} min, {@outcome.label}"
}

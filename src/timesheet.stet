// How long each two students have shared a group since the day's announcement.
import server/store
import ./names { Name }
import ./room { Room }

// The names are in order. A trio is three of these.
type Pair = (Name, Name)

data Tally { time_by_lead: Map<Name, Duration> = Map() }

pub type Timesheet { counted_until: Moment, tallies: Map<Pair, Tally> = Map() }
pub Timesheet is store.Row

pub table Outcome | took_place: Bool | label: Str {
  long_enough     | true             | "counts"
  too_short       | false            | "too short to count"
}

pub data Partnership {
  pair: (Name, Name),
  lead: Name?,  // It's none if the third member of their trio led.
  time: Duration,
  outcome: Outcome,
}

pub fn Timesheet.new(announced_at: Moment) -> Timesheet {
  Timesheet { counted_until: announced_at }
}

fn pairs_in(members: [Name]) -> List<Pair> {
  members.flat_map(a => members.filter(b => a < b).map(b => (a, b)))
}

// Credits the room's groups with the time since the last call, so call it before they change.
pub fn Timesheet.count_time(edit self, room: Room, now: Moment) {
  elapsed = max(now - @counted_until, 0s)  // The machine's clock may have been set back.
  @counted_until = now
  for group in room.groups {
    for pair in pairs_in(group.members) {
      @tallies.get_or_insert(pair, Tally {}).time_by_lead.get_or_insert(group.lead(), 0s) += elapsed
    }
  }
}

pub fn Timesheet.partnerships(self, min_time: Duration) -> List<Partnership> {
  @tallies.keys().sorted().map(pair => @tallies[pair].judge(pair, min_time))
}

fn Tally.total_time(self) -> Duration {
  var total = 0s
  for _, time in @time_by_lead { total += time }
  total
}

fn Tally.judge(self, pair: Pair, min_time: Duration) -> Partnership {
  time = @total_time()
  lead: Name? = @time_by_lead.entry_list().max_by(entry => entry.value)?.key
  outcome: Outcome = if time >= min_time { :long_enough } else { :too_short }
  Partnership {
    pair,
    lead: if lead == pair.0 or lead == pair.1 { lead } else { none },
    time,
    outcome,
  }
}

pub fn Partnership.line(self) -> Text {
  both = [@pair.0, @pair.1].map(name => if @lead == name { "{name} (lead)" } else { "{name}" })
  "{both.join(" + ")}: {@time.seconds() / 60} min, {@outcome.label}"
}

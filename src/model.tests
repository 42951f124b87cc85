// A plain model of the rules in NOTES.md, which shares no code with the program. It doesn't choose
// partners, so it's told the seating.
import ./seating { Seating, pairs_of, students, students_in }

pub type Phase = no_day | roll_call | draft | announced

pub data Enrollment { skill: Text, brings_laptop: Bool }

// Every pair is stored both ways round.
pub data Model {
  roster: Map<Text, Enrollment> = Map(),
  apart: Set<(Text, Text)> = Set(),
  spares: Int = 0,
  phase: Phase = :no_day,
  laptops: Map<Text, Bool> = Map(),  // for those who are here
  attended: Set<Text> = Set(),       // since the announcement
  time_today: Map<(Text, Text), Duration> = Map(),
  corrections: Map<(Text, Text), Bool> = Map(),
  recorded: List<(Text, Text)> = [],
}

pub fn Model.needs_spare(self, members: [Text]) -> Bool {
  members.all(name => @laptops.get(name) != true)
}

pub fn Model.has_clash(self, members: [Text]) -> Bool {
  pairs_of(members).any(pair => @apart.has(pair))
}

// ## Refusals

// Returns the word for each reason to refuse a request. If there's none, it has to be accepted.
pub fn Model.objections(self, request: Str, seating: Seating) -> List<Text> {
  verb = request.cut(' ').0
  named = students_in(request)
  pairs = pairs_of(named)
  is_about_seats = verb is "LAPTOP" | "PIN" | "UNPIN" | "SWAP" | "LEAD"
  is_about_record = verb is "WORKED" | "STRIKE" | "CLOSE"
  needs_day =
    is_about_seats or is_about_record or verb is "HERE" | "LEFT" | "PROPOSE" | "ANNOUNCE" | "CANCEL"
  groups = seating_asked_for(verb, named, seating)

  reasons: List<(Str, Bool)> = [
    ("already-enrolled", verb == "ENROLL" and @roster.has(named[0])),
    ("unknown-student", verb != "ENROLL" and not named.all(name => @roster.has(name))),
    ("no-request", verb == "ALLOW" and not @has_clash(named)),
    ("not-a-group", verb is "APART" | "PIN" | "WORKED" and Set.of(named).size < named.size),
    ("no-day", needs_day and @phase is :no_day),
    ("still-open", verb == "OPEN" and @phase is not :no_day),
    ("no-proposal", verb == "ANNOUNCE" and @phase is :roll_call),
    ("announced", verb is "PROPOSE" | "ANNOUNCE" and @phase is :announced),
    ("not-announced", is_about_record and @phase is :roll_call | :draft),
    ("absent", is_about_seats and not named.all(name => @laptops.has(name))),
    ("absent", verb == "WORKED" and not named.all(name => @attended.has(name))),
    ("no-group", verb is "UNPIN" | "LEAD" and seating.desk_of(named[0]) is none),
    ("nothing-to-swap", verb == "SWAP" and seating.desk_of(named[0]) == seating.desk_of(named[1])),
    ("kept-apart", groups.any(group => @has_clash(group))),
    ("no-laptop", groups.count(group => @needs_spare(group)) > @spares),
    ("never-together", verb == "STRIKE" and not pairs.any(pair => @have_met(pair))),
  ]
  reasons.filter(reason => reason.1).map(reason => Text(reason.0))
}

// The groups that have to be possible at the same time for a pin or a swap to be accepted.
fn seating_asked_for(verb: Str, named: [Text], seating: Seating) -> List<List<Text>> {
  match verb {
    "SWAP" => seating.desks.map(desk => desk.swapped(named[0], named[1]).members)
    "PIN" => {
      // Only other pinned groups can keep their spares from it.
      borrowers = seating.desks.filter(desk => desk.is_pinned and desk.has_spare)
      remains = borrowers.map(desk => desk.members.filter(name => not named.has(name)))
      remains.filter(group => group.size > 1) + [copy named]
    }
    else => []
  }
}

fn Model.have_met(self, pair: (Text, Text)) -> Bool {
  @time_today.has(pair) or @corrections.has(pair)
}

// ## Changes

pub fn Model.accept(edit self, request: Str) {
  named = students_in(request)
  match request.words().list() {
    ["ENROLL" | "UPDATE", name, skill, answer] => {
      @roster[name] = Enrollment { skill, brings_laptop: answer == "yes" }
    }
    ["WITHDRAW", name] => {
      _ = @roster.swap_remove(name)
      _ = @laptops.swap_remove(name)
    }
    ["HERE", ..] => for name in named {
      if not @laptops.has(name) { @laptops[name] = @roster[name].brings_laptop }
    }
    ["LEFT", ..] => @laptops.retain((name, _) => not named.has(name))
    ["LAPTOP", name, answer] => @laptops[name] = answer == "yes"
    ["SPARES", count] => @spares = count.to_int() else panic("it was accepted")
    ["APART", ..] => @apart.extend(pairs_of(named))
    ["ALLOW", ..] => @apart.retain(pair => not pairs_of(named).has(pair))
    ["OPEN"] => @phase = :roll_call
    ["PROPOSE"] => @phase = :draft
    ["ANNOUNCE"] => @phase = :announced
    ["WORKED", ..] => for pair in pairs_of(named) { @corrections[pair] = true }
    ["STRIKE", ..] => for pair in pairs_of(named) { @corrections[pair] = false }
    ["CLOSE"] => {
      for pair in pairs_of(students) {
        is_long_enough = (@time_today.get(pair) else 0s) >= 15m
        if @corrections.get(pair) else is_long_enough { @recorded.push(pair) }
      }

      @end_day()
    }
    ["CANCEL"] => @end_day()
    else => {}
  }
}

fn Model.end_day(edit self) {
  self = Model { roster: @roster, apart: @apart, spares: @spares, recorded: @recorded }
}

pub fn Model.pass_time(edit self, seating: Seating, time: Duration) {
  if @phase is not :announced { return }
  @attended.extend(@laptops.keys())
  for pair in seating.desks.flat_map(desk => pairs_of(desk.members)) {
    @time_today.get_or_insert(pair, 0s) += time
  }
}

// A plain model of the rules in README.md and NOTES.md, which shares no code with the program. It
// doesn't choose partners, so it's told the seating.
import ./seating { Seating, pairs_of, students, students_in, swapped }

pub type Phase = no_day | roll_call | draft | announced

pub data Enrollment { skill: Text, brings_laptop: Bool }

// A group's time together until its members change. They're in alphabetical order.
pub data Spell { members: List<Text>, lead: Text, time: Duration = 0s, is_over: Bool = false }

pub type Word = worked(lead: Text) | struck

pub data Record { student: Text, day: Int, date: Text, partners: List<Text>, led: Bool }

// Every pair is stored both ways round.
pub data Model {
  students: List<Text> = students,  // whom a request may name, in alphabetical order
  roster: Map<Text, Enrollment> = Map(),
  ever_enrolled: Set<Text> = Set(),
  apart: Set<(Text, Text)> = Set(),
  spares: Int = 0,
  class_ends: Duration = 24h,  // since midnight
  phase: Phase = :no_day,
  here: Map<Text, Bool> = Map(),         // for each, whether they have a laptop
  laptop_said: Map<Text, Bool> = Map(),  // today's latest LAPTOP for each student
  attended: Set<Text> = Set(),           // since the announcement
  due: Set<Text> = Set(),                // those who were enrolled at the announcement
  on_time: Set<Text> = Set(),            // those who were here at it
  in_time: Set<Text> = Set(),            // those who arrived after it, while the clock ran
  date: Text = "",
  time_left: Duration = 0s,  // until the day's clock stops
  spells: List<Spell> = [],
  corrections: Map<(Text, Text), Word> = Map(),
  days_closed: Int = 0,
  partnerships: Map<(Int, (Text, Text)), Text?> = Map(),  // the lead, by closed day and pair
  records: List<Record> = [],                             // what those add up to
  dates: List<Text> = [],
  marks: Map<(Int, Text), Text> = Map(),  // by day and student
}

pub fn Model.needs_spare(self, members: [Text]) -> Bool {
  members.all(name => @here.get(name) != true)
}

pub fn Model.has_clash(self, members: [Text]) -> Bool {
  pairs_of(members).any(pair => @apart.has(pair))
}

// ## Refusals

// Returns the word for each reason to refuse a request. If there's none, it has to be accepted.
pub fn Model.objections(self, request: Str, seating: Seating) -> List<Text> {
  verb = request.cut(' ').0
  named = students_in(request)
  pairs = pairs_of(named)
  if verb == "AMEND" { return @objections_to_amendment(request) }
  if verb == "RENAME" { return @objections_to_name(named[0], named[1]) }
  is_about_seats = verb is "PIN" | "UNPIN" | "SWAP" | "LEAD"
  is_about_record = verb is "WORKED" | "STRIKE" | "CLOSE"
  needs_day = is_about_seats
    or is_about_record
    or verb is "HERE" | "LEFT" | "LAPTOP" | "PROPOSE" | "ANNOUNCE" | "CANCEL"
  groups = seating_asked_for(verb, named, seating)

  // Whatever REQUESTS or REVIEW lists can be corrected, even after a withdrawal.
  known = if verb is "ALLOW" | "WORKED" | "STRIKE" { @ever_enrolled.keys() } else { @roster.keys() }

  reasons: List<(Str, Bool)> = [
    ("already-enrolled", verb == "ENROLL" and @roster.has(named[0])),
    ("unknown-student", verb != "ENROLL" and not named.all(name => known.has(name))),
    ("no-request", verb == "ALLOW" and not @has_clash(named)),
    ("not-a-group", verb is "APART" | "PIN" | "WORKED" and Set.of(named).size < named.size),
    ("no-day", needs_day and @phase is :no_day),
    ("still-open", verb == "OPEN" and @phase is not :no_day),
    ("no-proposal", verb == "ANNOUNCE" and @phase is :roll_call),
    ("announced", verb is "PROPOSE" | "ANNOUNCE" and @phase is :announced),
    ("not-announced", is_about_record and @phase is :roll_call | :draft),
    ("absent", is_about_seats and not named.all(name => @here.has(name))),
    ("absent", verb == "WORKED" and not named.all(name => @attended.has(name))),
    ("no-group", verb is "UNPIN" | "LEAD" and seating.desk_of(named[0]) is none),
    ("nothing-to-swap", verb == "SWAP" and seating.desk_of(named[0]) == seating.desk_of(named[1])),
    ("kept-apart", groups.any(group => @has_clash(group))),
    ("no-laptop", groups.count(group => @needs_spare(group)) > @spares),
    ("never-together", verb == "STRIKE" and not pairs.any(pair => @have_met(pair))),
  ]
  reasons.filter(reason => reason.1).map(reason => Text(reason.0))
}

// The model counts days from 0.
pub fn amended_day(request: Str) -> Int {
  (request.words().get(1)?.to_int() else panic("it names a day")) - 1
}

fn Model.objections_to_amendment(self, request: Str) -> List<Text> {
  day = amended_day(request)
  named = students_in(request)
  is_worked = request.contains("WORKED")
  were_there = named.all(name => @marks.get((day, name)) is some("present" | "late"))
  are_partners = pairs_of(named).any(pair => @partnerships.has((day, pair)))
  reasons: List<(Str, Bool)> = [
    ("unknown-day", day < 0 or day >= @days_closed),
    ("unknown-student", not named.all(name => @ever_enrolled.has(name))),
    ("not-a-group", is_worked and Set.of(named).size < named.size),
    ("absent", is_worked and not were_there),
    ("never-together", request.contains("STRIKE") and not are_partners),
  ]
  reasons.filter(reason => reason.1).map(reason => Text(reason.0))
}

fn Model.objections_to_name(self, former: Text, name: Text) -> List<Text> {
  if not @roster.has(former) { return ["unknown-student"] }
  if name != former and @ever_enrolled.has(name) { ["name-taken"] } else { [] }
}

// The groups that have to be possible at the same time for a pin or a swap to be accepted.
fn seating_asked_for(verb: Str, named: [Text], seating: Seating) -> List<List<Text>> {
  match verb {
    "SWAP" => seating.desks.map(desk => desk.swapped(named[0], named[1]).members)
    "PIN" => {
      // Only other pinned groups can keep their spares from it.
      borrowers = seating.desks.filter(desk => desk.is_pinned and desk.has_spare)
      remains = borrowers.map(desk => desk.members.filter(name => not named.has(name)))
      remains.filter(group => group.size > 1) + [copy named]
    }
    else => []
  }
}

fn Model.have_met(self, pair: (Text, Text)) -> Bool {
  not @spells_of(pair).is_empty() or @corrections.has(pair)
}

// ## Changes

pub fn Model.accept(edit self, request: Str, now: Moment) {
  named = students_in(request)
  match request.words().list() {
    ["ENROLL" | "UPDATE", name, skill, answer] => {
      @roster[name] = Enrollment { skill, brings_laptop: answer == "yes" }
      @ever_enrolled.add(name)
    }
    ["RENAME", former, name] => @rename(former, name)
    ["WITHDRAW", name] => {
      _ = @roster.swap_remove(name)
      _ = @here.swap_remove(name)
    }
    ["HERE", ..] => for name in named {
      if not @here.has(name) {
        @here[name] = @laptop_said.get(name) else @roster[name].brings_laptop
      }

      if @time_left > 0s { @in_time.add(name) }
    }
    ["LEFT", ..] => @here.retain((name, _) => not named.has(name))
    ["LAPTOP", name, answer] => {
      @laptop_said[name] = answer == "yes"
      if @here.has(name) { @here[name] = answer == "yes" }
    }
    ["SPARES", count] => @spares = count.to_int() else panic("it was accepted")
    ["APART", ..] => @apart.extend(pairs_of(named))
    ["ALLOW", ..] => @apart.retain(pair => not pairs_of(named).has(pair))
    ["OPEN"] => {
      @phase = :roll_call
      @date = "{now - 5h}".cut('T').0  // Bogotá is five hours behind UTC.
    }
    ["PROPOSE"] => @phase = :draft
    ["ANNOUNCE"] => {
      @phase = :announced
      @due = Set.of(@roster.keys())
      @on_time = Set.of(@here.keys())
      time_of_day = 1us * ((now - 5h).micros() % 24h.micros())
      @time_left = (if time_of_day < @class_ends { @class_ends } else { 24h }) - time_of_day
    }
    ["WORKED", ..] => for pair in pairs_of(named) { @corrections[pair] = :worked(named[0]) }
    ["STRIKE", ..] => for pair in pairs_of(named) { @corrections[pair] = :struck }
    ["CLOSE"] => {
      @record_day()
      @end_day()
    }
    ["CANCEL"] => @end_day()
    ["AMEND", ..] => @amend(amended_day(request), request)
    else => {}
  }
}

fn Model.amend(edit self, day: Int, request: Str) {
  named = students_in(request)
  match request.words().list()[2..] {
    ["MARK", name, mark] => {
      @marks[(day, name)] = mark
      if mark is "absent" | "excused" {
        @partnerships.retain(((its_day, (a, b)), _) => its_day != day or (a != name and b != name))
      }
    }
    ["WORKED", ..] => for pair in pairs_of(named) { @partnerships[(day, pair)] = named[0] }
    else => for pair in pairs_of(named) { _ = @partnerships.swap_remove((day, pair)) }
  }

  @add_up(day)
}

data NewName { former: Text, name: Text }

fn NewName.of(self, student: Text) -> Text {
  if student == @former { @name } else { student }
}

fn NewName.in_pair(self, pair: (Text, Text)) -> (Text, Text) { (@of(pair.0), @of(pair.1)) }
fn NewName.in_set(self, set: Set<Text>) -> Set<Text> { Set.of(set.map(student => @of(student))) }

// It's as if they had always had that name. The old one may be drawn again, for a new student.
fn Model.rename(edit self, former: Text, name: Text) {
  new = NewName { former, name }
  @students = swapped(@students, former, name).sorted()
  @roster = Map.of_pairs(@roster.map((student, row) => (new.of(student), row)))
  @here = Map.of_pairs(@here.map((student, has_one) => (new.of(student), has_one)))
  @laptop_said = Map.of_pairs(@laptop_said.map((student, has_one) => (new.of(student), has_one)))
  @ever_enrolled = new.in_set(@ever_enrolled)
  @attended = new.in_set(@attended)
  @due = new.in_set(@due)
  @on_time = new.in_set(@on_time)
  @in_time = new.in_set(@in_time)
  @apart = Set.of(@apart.map(pair => new.in_pair(pair)))
  for edit spell in @spells {
    spell.members = spell.members.map(student => new.of(student)).sorted()
    spell.lead = new.of(spell.lead)
  }

  @corrections = Map.of_pairs(@corrections.map((pair, word) => {
    (new.in_pair(pair), if word is :worked(lead) { Word.worked(new.of(lead)) } else { word })
  }))

  @partnerships = Map.of_pairs(@partnerships.map(((day, pair), lead) => {
    ((day, new.in_pair(pair)), lead.map(student => new.of(student)))
  }))

  @marks = Map.of_pairs(@marks.map(((day, student), mark) => ((day, new.of(student)), mark)))
  for day in 0..@days_closed { @add_up(day) }
}

fn Model.end_day(edit self) {
  self = Model {
    students: @students,
    roster: @roster,
    ever_enrolled: @ever_enrolled,
    apart: @apart,
    spares: @spares,
    class_ends: @class_ends,
    days_closed: @days_closed,
    partnerships: @partnerships,
    records: @records,
    dates: @dates,
    marks: @marks,
  }
}

// ## The record

pub fn Model.pass_time(edit self, seating: Seating, wait: Duration) {
  if @phase is not :announced { return }
  time = min(wait, @time_left)
  @time_left -= time
  @attended.extend(@here.keys())
  for edit spell in @spells {
    if not seating.desks.any(desk => desk.members.sorted() == spell.members) {
      spell.is_over = true
    }
  }

  for desk in seating.desks {
    members = desk.members.sorted()
    if edit @spells.first_where(each => each.members == members and not each.is_over)
        is some(spell) {
      spell.lead = desk.members[0]
      spell.time += time
    } else {
      @spells.push(Spell { members, lead: desk.members[0], time })
    }
  }
}

fn Model.spells_of(self, pair: (Text, Text)) -> List<Spell> {
  @spells.filter(spell => spell.members.has(pair.0) and spell.members.has(pair.1))
}

fn total(spells: [Spell]) -> Duration { 1us * spells.sum(spell => spell.time.micros()) }

fn Model.verdict(self, pair: (Text, Text)) -> Text {
  match @corrections.get(pair) {
    some(:worked(_)) => "confirmed"
    some(:struck) => "struck"
    none => if total(@spells_of(pair)) >= 15m { "counts" } else { "too short to count" }
  }
}

// It may be the third member of their trio.
fn Model.lead_of(self, pair: (Text, Text)) -> Text? {
  if @corrections.get(pair) is some(:worked(lead)) { return lead }
  spells = @spells_of(pair)
  spells.max_by(spell => total(spells.filter(each => each.lead == spell.lead)))?.lead
}

fn Model.record_day(edit self) {
  for student in @students {
    partners = @students.filter(other => {
      other != student and @verdict((student, other)) is "counts" | "confirmed"
    })

    if @due.has(student) or @attended.has(student) {
      is_late = @in_time.has(student) or not partners.is_empty()
      @marks[(@days_closed, student)] = if @on_time.has(student) {
        "present"
      } else if is_late {
        "late"
      } else {
        "absent"
      }
    }

    for other in partners {
      @partnerships[(@days_closed, (student, other))] = @lead_of((student, other))
    }
  }

  @dates.push(@date)
  @add_up(@days_closed)
  @days_closed += 1
}

fn Model.add_up(edit self, day: Int) {
  @records.retain(record => record.day != day)
  for student in @students {
    partners = @students.filter(other => @partnerships.has((day, (student, other))))
    if partners.is_empty() { continue }
    led = partners.any(partner => @partnerships[(day, (student, partner))] == student)
    @records.push(Record { student, day, date: @dates[day], partners, led })
  }

  @records.sort_by(record => record.day)
}

// The last line of the reply to an ENROLL that's about to be accepted.
pub fn Model.enrollment_reply(self, name: Str) -> Text {
  if not @ever_enrolled.has(name) { return "OK enrolled {name}" }
  "OK enrolled {name} again, with the withdrawn {name}'s marks, partners and requests"
}

// The lines that REVIEW and CLOSE should reply with.
pub fn Model.review(self) -> Text {
  pairs = pairs_of(@students).filter(pair => pair.0 < pair.1 and @have_met(pair))
  lines = pairs.map(pair => {
    names =
      [pair.0, pair.1].map(name => if @lead_of(pair) == name { "{name} (lead)" } else { name })
    "  {names.join(" + ")}: {total(@spells_of(pair)) / 1m} min, {@verdict(pair)}\n"
  })

  lines.join("")
}

// What HISTORY's reply should begin with.
pub fn Model.history(self, student: Str) -> Text {
  days = @records.filter(record => record.student == student)
  lines = days.map(day => {
    "  {day.date}: with {day.partners.join(", ")}{if day.led { " (took the lead)" } else { "" }}\n"
  })

  lines.join("") + "OK {student} led on {days.count(day => day.led)} of {days.size} "
}

// The lines of the reply to DAY.
pub fn Model.day_lines(self, day: Int) -> List<Text> {
  @students.filter_map(student => {
    mark = try @marks.get((day, student))
    record = @records.first_where(each => each.student == student and each.day == day)
      else return "  {student}: {mark}\n"
    lead = if record.led { " (took the lead)" } else { "" }
    "  {student}: {mark}, with {record.partners.join(", ")}{lead}\n"
  })
}

fn count_marks(marks: [Text]) -> Text {
  kinds = ["present", "late", "excused", "absent"]
  kinds.map(kind => "{marks.count(mark => mark == kind)} {kind}").join(", ")
}

// The lines of the reply to DAYS.
pub fn Model.days(self) -> Text {
  var lines = ""
  for day, date in @dates {
    marks = @students.filter_map(student => @marks.get((day, student)))
    lines.add("  day {day + 1}, {date}: {count_marks(marks)}\n")
  }

  lines
}

// The lines of the reply to REGISTER.
pub fn Model.register(self) -> Text {
  lines = @roster.keys().sorted().map(student => {
    marks = @marks.keys().filter(key => key.1 == student).map(key => Text(@marks[key]))
    counted = marks.filter(mark => mark != "excused")
    if counted.is_empty() { return "  {student}: {count_marks(marks)}\n" }
    share = 100 * counted.count(mark => mark != "absent") / counted.size
    "  {student}: {count_marks(marks)}, {share}%\n"
  })

  lines.join("")
}

pub fn Model.were_recent_partners(self, a: Text, b: Text) -> Bool {
  @records.any(day => day.student == a and day.partners.has(b) and day.day >= @days_closed - 5)
}

// The lowest is the most due to lead.
pub fn Model.turn_to_lead(self, student: Str) -> (Int, Int) {
  days = @records.filter(record => record.student == student)
  (
    days.count(day => day.led) - days.count(day => not day.led),
    days.last_where(day => day.led)?.day else -1,
  )
}

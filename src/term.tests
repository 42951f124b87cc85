// Runs random terms of class, and after each request checks the console against the model.
import random
import ./console { Classroom }
import ./model { Model, amended_day }
import ./names { Name }
import ./repair_model
import ./seating { Seating, other_names, pairs_of, students, students_in, swapped }

// ## Random requests

// Each _ becomes a student, and each # a skill. The common requests are listed more than once.
const forms = """
  HERE _;HERE _;HERE _;HERE _;HERE _ _;HERE _ *;LEFT _;LEFT _;LEFT _;LEFT _ _ _
  LAPTOP _ yes;LAPTOP _ no;SPARES 0;SPARES 1;SPARES 2;APART _ _;ALLOW _ _;ALLOW _ _
  OPEN;OPEN;OPEN;PROPOSE;PROPOSE;ANNOUNCE;ANNOUNCE;CLOSE
  PIN _ _;PIN _ _ _;UNPIN _;UNPIN _;SWAP _ _;LEAD _;LEAD _;WORKED _ _;WORKED _ _ _;STRIKE _ _
  ENROLL _ # yes;ENROLL _ # no;UPDATE _ # yes;UPDATE _ # no;UPDATE _ # no;SPARES 0;SWAP _ _
  STRIKE _ _;AMEND @ MARK _ ?;AMEND @ WORKED _ _;AMEND @ WORKED _ _ _;AMEND @ STRIKE _ _
  """

// The last two strike partnerships, so they're rarer, to leave a term enough history.
const marks: List<Text> = ["present", "present", "late", "late", "excused", "absent"]

// A * becomes most of the students who are enrolled, a ? a mark, an @ a day's number, and a ! any
// name, which may be free.
pub fn random_request(model: Model, edit rng: random.Rng) -> Text {
  choices = forms.replace("\n", ";").split(';').map(form => Text(form))
  form: Text = match rng.below(200) {
    0 => "CANCEL"
    1..=2 => "WITHDRAW _"
    // Two who are drawn at random have seldom worked together.
    3 if rng.choice(model.spells) is some(spell) => "STRIKE {spell.members[..2].join(" ")}"
    4 if rng.choice(model.partnerships.keys()) is some((day, (a, b))) => {
      "AMEND {day + 1} STRIKE {a} {b}"
    }
    5..=10 => "RENAME _ !"
    else => choices[rng.below(choices.size)]
  }

  var words = List<Text>()
  for word in form.words() {
    match word {
      "_" => words.push(model.students[rng.below(model.students.size)])
      "!" => words.push(rng.choice(students + other_names) else panic("there are names"))
      "#" => words.push("{1 + rng.below(5)}")
      "?" => words.push(marks[rng.below(marks.size)])
      "@" => words.push("{random_day(model, edit rng)}")
      "*" => words.append(model.roster.keys().filter(_ => rng.below(4) > 0))
      else => words.push(word)
    }
  }

  words.join(" ")
}

// It's usually one of the last few, which matter most, and sometimes isn't a closed day.
fn random_day(model: Model, edit rng: random.Rng) -> Int {
  if rng.below(4) == 0 {
    rng.below(model.days_closed + 2)
  } else {
    model.days_closed - rng.below(7)
  }
}

// It's usually a few minutes, but now and then the day is left open for hours, or overnight.
pub fn random_wait(edit rng: random.Rng) -> Duration {
  1m * rng.below(if rng.below(100) == 0 { 36 * 60 } else { 5 })
}

pub fn enrollments(edit rng: random.Rng) -> List<Text> {
  students.map(name => "ENROLL {name} {1 + rng.below(5)} {if name < "G" { "yes" } else { "no" }}")
}

// ## A term

// `seen` has each verb that was accepted, each word that a request was refused with, and each kind
// of warning.
pub data Term {
  class: Classroom = Classroom {},
  model: Model = Model {},
  seating: Seating = Seating {},
  seen: Set<Text> = Set(),
}

// Most terms have a time at which class ends.
fn random_term(edit rng: random.Rng) -> Term {
  var term = Term {}
  if rng.below(4) > 0 {
    (hour, minute) = (rng.below(24), rng.below(60))
    term.class.end_class_at("{hour.zero_pad(2)}:{minute.zero_pad(2)}")
    term.model.class_ends = 1h * hour + 1m * minute
  }

  term
}

// A request and its reply, with what the checks need to know of the class before it.
data Exchange {
  request: Text,
  verb: Text,
  arguments: List<Text>,
  reply: Text,
  seating_before: Seating,
  newcomers_before: List<Text>,
}

// Sends a request, checks all that follows from it, and returns the reply.
pub fn Term.send(edit self, request: Str) -> Text {
  objections = @model.objections(request, @seating)
  exchange = @ask(request)
  refusal = console.refusal_in(exchange.reply)
  if objections.is_empty() {
    expect (request, refusal) == (request, "")
    @accept(exchange)
    @check_views(exchange.verb)
    @check_groups(exchange)
  } else {
    expect objections.has(refusal)
    @seen.add(refusal)
    @check_views(exchange.verb)
    expect @seating == exchange.seating_before
  }

  exchange.reply
}

fn Term.ask(edit self, request: Str) -> Exchange {
  words = request.words().map(word => Text(word))
  (seating_before, newcomers_before) = (copy @seating, @newcomers())
  reply = @class.ask(request)
  Exchange {
    request,
    verb: words[0],
    arguments: words[1..],
    reply,
    seating_before,
    newcomers_before,
  }
}

// Who joined each trio. No reply shows that, so repair.tests checks that it's kept right.
fn Term.newcomers(self) -> List<Text> {
  @class.state.room.groups.filter_map(group => group.newcomer).map(name => Text(name))
}

pub fn Term.wait(edit self, time: Duration) {
  @class.now += time
  @model.pass_time(@seating, time)
  if @model.phase is :announced {
    expect @class.ask("REVIEW").starts_with(@model.review() + "OK ")
  }
}

// ## The reply to an accepted request

// Checks the reply against the model as it stood, and then has the model follow the request.
fn Term.accept(edit self, exchange: Exchange) {
  Exchange { request, verb, arguments, reply, .. } = exchange
  @seen.add(verb)
  match verb {
    "CLOSE" => expect reply.starts_with(@model.review() + "OK closed")
    "RENAME" => expect reply == "OK renamed {arguments[0]} to {arguments[1]}"
    "ENROLL" => expect reply.lines().last() == @model.enrollment_reply(arguments[0])
    else => {}
  }

  if verb == "AMEND" { @accept_amendment(exchange) } else { @model.accept(request, @class.now) }
}

// Its reply has the day's lines that changed, so it takes the model both before and after.
fn Term.accept_amendment(edit self, exchange: Exchange) {
  day = amended_day(exchange.request)
  before = @model.day_lines(day)
  @model.accept(exchange.request, @class.now)
  changed = @model.day_lines(day).filter(line => not before.has(line))
  expect exchange.reply == changed.join("") + "OK amended day {day + 1}"
  @seen.add("AMEND {exchange.arguments[1]}")
}

// ## The views, after any request

// Reads the new seating from PLAN. The closed days are slow to check, so they're checked only after
// the commands that could change how they're shown.
fn Term.check_views(edit self, verb: Str) {
  plan = @class.ask("PLAN")
  @seating = Seating.read(plan)
  check_seating(@model, @seating)
  check_laptops(@model, plan)
  @check_board()
  @check_lists()
  if verb is "CLOSE" | "CANCEL" | "ENROLL" | "AMEND" | "RENAME" { @check_history() }
}

fn check_seating(model: Model, seating: Seating) {
  expect (seating.seated() + seating.unseated).sorted() == model.here.keys().sorted()
  expect Set.of(seating.desks.map(desk => desk.number)).size == seating.desks.size
  expect seating.desks.count(desk => desk.has_spare) <= model.spares
  for desk in seating.desks {
    expect 2 <= desk.members.size <= 3
    expect not model.has_clash(desk.members)
    expect desk.has_spare == model.needs_spare(desk.members)
  }
}

fn check_laptops(model: Model, plan: Str) {
  line = plan.lines().first_where(each => each.starts_with("  no laptop:")) else ""
  expect students_in(line) == model.students.filter(name => model.here.get(name) == false)
}

fn Term.check_board(edit self) {
  board = @class.ask("BOARD")
  if @model.phase is :announced {
    expect Seating.read(board) == @seating.without_pins()
  } else {
    expect board == "OK no groups are announced"
  }
}

fn Term.check_lists(edit self) {
  requests = @class.ask("REQUESTS").lines().flat_map(line => pairs_of(students_in(line)))
  expect requests.sorted() == @model.apart.keys().sorted()

  roster = @model.roster.map((name, student) => {
    laptop = if student.brings_laptop { "brings a laptop" } else { "no laptop" }
    "  {name}: skill {student.skill}, {laptop}\n"
  })

  expect @class.ask("ROSTER").starts_with(roster.sorted().join("") + "OK ")
}

fn Term.check_history(edit self) {
  for name in @model.roster.keys() {
    expect @class.ask("HISTORY {name}").starts_with(@model.history(name))
  }

  expect @class.ask("DAYS").starts_with(@model.days() + "OK {@model.days_closed} day")
  expect @class.ask("REGISTER").starts_with(@model.register() + "OK {@model.roster.size} student")
  for day, date in @model.dates {
    expect @class.ask("DAY {day + 1}")
      == @model.day_lines(day).join("") + "OK day {day + 1}, {date}"
  }
}

// ## The groups, after an accepted request

fn Term.check_groups(edit self, exchange: Exchange) {
  if exchange.verb is not "AMEND" | "RENAME" { @check_repair(exchange) }
  match (exchange.verb, exchange.arguments) {
    ("AMEND", _) => expect @seating == exchange.seating_before
    ("RENAME", [former, name]) => @check_renamed(exchange, former, name)
    ("LAPTOP", [name, _]) if not @model.here.has(name) => expect @seating == exchange.seating_before
    ("PROPOSE", _) => @check_proposed_leads()
    ("LEAD", [name]) => @check_lead_is_recorded(name, exchange.reply)
    else => {}
  }
}

// The new seating has to be a fair repair of one that the request itself may have left.
fn Term.check_repair(self, exchange: Exchange) {
  request = exchange.request
  effects = repair_model.direct_effects(@model, request, exchange.seating_before, @seating)
  faults = effects.map(kept => repair_model.repair_fault(@model, kept, @seating))
  if not faults.has(none) {
    panic("after {request}: {faults.filter_map(fault => fault)}")
  }

  newcomers = match (exchange.verb, exchange.arguments) {
    ("SWAP", [a, b]) => swapped(exchange.newcomers_before, a, b)
    else => exchange.newcomers_before
  }

  if effects.all(kept => repair_model.took_wrong_partner(@model, kept, @seating, newcomers)) {
    panic("after {request}: a trio gave up the wrong student")
  }
}

fn Term.check_renamed(self, exchange: Exchange, former: Text, name: Text) {
  before = exchange.seating_before
  expect @seating.desks == before.desks.map(desk => desk.swapped(former, name))
  expect @seating.unseated == swapped(before.unseated, former, name).sorted()
  expect @newcomers() == swapped(exchange.newcomers_before, former, name)
}

fn Term.check_proposed_leads(self) {
  for desk in @seating.desks.filter(each => not each.is_pinned) {
    turns = desk.members.map(name => @model.turn_to_lead(name))
    expect turns[0] == turns.min()
  }
}

// Closes a copy of the day. LEAD's reply has to have warned of just those partnerships in the group
// that the history then has without this lead.
fn Term.check_lead_is_recorded(edit self, lead: Str, reply: Str) {
  group = @seating.desk_of(lead)?.members else panic("a lead has a group")
  var closed = copy @class
  lines = closed.ask("CLOSE").lines().map(line => Text(line.trim()))
  var unled = List<Text>()
  if closed.state.history.entries.get((Name(lead), @model.days_closed)) is some(entry) {
    partners = entry.partners.filter(name => not entry.followers.has(name)).map(name => Text(name))
    unled = lines.filter(line => {
      pair = students_in(line.cut(':').0)
      pair.has(lead) and pair.any(name => group.has(name) and partners.has(name))
    })
  }

  expect reply.lines()
      .filter_map(line => line.strip_prefix("  still recorded: ").map(rest => Text(rest)))
    == unled
  if not unled.is_empty() { @seen.add("still recorded") }
}

// ## The tests

// What a long term has to see: each command, each form of AMEND, each refusal and LEAD's warning.
const all_there_is_to_see: List<Text> = [
  "ENROLL", "UPDATE", "RENAME", "WITHDRAW", "APART", "ALLOW", "SPARES", "OPEN", "HERE", "LEFT",
  "LAPTOP", "PROPOSE", "PIN", "UNPIN", "SWAP", "ANNOUNCE", "LEAD", "WORKED", "STRIKE", "CLOSE",
  "CANCEL", "AMEND", "AMEND MARK", "AMEND WORKED", "AMEND STRIKE", "already-enrolled",
  "unknown-student", "name-taken", "no-request", "not-a-group", "no-day", "still-open",
  "no-proposal", "announced", "not-announced", "absent", "no-group", "nothing-to-swap",
  "kept-apart", "no-laptop", "never-together", "unknown-day", "still recorded",
]

test "the rules hold through a term of random requests" {
  set_time_limit(120s)
  var rng = random.new(each(0..10))
  var term = random_term(edit rng)
  for request in enrollments(edit rng) { _ = term.send(request) }

  for _ in 0..5_000 {
    _ = term.send(random_request(term.model, edit rng))
    term.wait(random_wait(edit rng))
  }

  expect all_there_is_to_see.filter(each => not term.seen.has(each)) == []
  expect term.seen.keys().filter(each => not all_there_is_to_see.has(each)) == []
  expect term.model.records.size > 100

  // This brings back those who withdrew, and so checks their history too.
  for name in copy term.model.students { _ = term.send("ENROLL {name} 3 yes") }
}

// `stet test --for 5m` keeps trying new terms here.
test "the rules hold from an empty roster, for any seed" (seed: u64) {
  var rng = random.new(seed)
  var term = random_term(edit rng)
  for _ in 0..440 {
    _ = term.send(random_request(term.model, edit rng))
    term.wait(random_wait(edit rng))
  }
}

// Those terms seldom have several trios at once, or much history among a few students.
test "the rules hold through a term in which students come one by one" (seed: u64) {
  var rng = random.new(seed), term = Term {}
  for request in enrollments(edit rng) + ["SPARES 1", "APART A B", "APART C G"] {
    _ = term.send(request)
  }

  for _ in 0..10 {
    var order = copy students
    rng.shuffle(edit order)
    early = 4 + rng.below(4)
    var requests: List<Text> = ["OPEN", "HERE {order[..early].join(" ")}"]
    requests.append(["PIN {order[0]} {order[1]} {order[2]}", "PROPOSE", "ANNOUNCE"])
    for name in order[early..] {
      requests.push("HERE {name}")
      if rng.below(2) == 0 { requests.push("UNPIN {order[0]}") }
    }

    for request in requests + ["CLOSE"] {
      _ = term.send(request)
      term.wait(10m)
    }
  }
}

// Runs random terms of class. After each request, it checks the rules in NOTES.md against a model
// that knows only which requests were accepted and what the board says.
import random
import ./console { Classroom }

const students: List<Text> = ["A", "B", "C", "D", "E", "F", "G", "H", "I", "J", "K"]

// ## Reading the board

data Desk { number: Text, members: List<Text>, has_spare: Bool }
data Board { desks: List<Desk> = [], flagged: List<Text> = [] }

fn students_in(text: Str) -> List<Text> {
  words = text.replace(",", "").words().map(word => Text(word))
  words.filter(word => students.has(word))
}

fn read_board(edit class: Classroom) -> Board? {
  text = class.ask("BOARD")
  if text == "OK no groups are announced" { return none }

  var board = Board {}
  for line in text.lines() {
    if line.starts_with("  please see") { board.flagged = students_in(line) }
    if line.starts_with("  desk") {
      number = line.cut(':').0
      board.desks.push(Desk {
        number,
        members: students_in(line),
        has_spare: line.contains("spare"),
      })
    }
  }

  board
}

// ## The model
// Every pair is stored both ways round.

data Model {
  laptops: Map<Text, Bool> = Map(),  // for those who are here
  apart: Set<(Text, Text)> = Set(),
  spares: Int = 0,
  time_today: Map<(Text, Text), Duration> = Map(),
  corrections: Map<(Text, Text), Bool> = Map(),
  recorded: List<(Text, Text)> = [],
}

fn brings_laptop(name: Str) -> Bool { name < "G" }

fn pairs_of(group: [Text]) -> List<(Text, Text)> {
  group.flat_map(a => group.filter(b => b != a).map(b => (a, b)))
}

fn Model.accept(edit self, request: Str) {
  named = students_in(request)
  match request.words().list() {
    ["HERE", ..] => for name in named {
      if not @laptops.has(name) { @laptops[name] = brings_laptop(name) }
    }
    ["LEFT", name] => _ = @laptops.swap_remove(name)
    ["LAPTOP", name, answer] => @laptops[name] = answer == "yes"
    ["SPARES", count] => @spares = count.to_int() else panic("it was accepted")
    ["APART", ..] => @apart.extend(pairs_of(named))
    ["ALLOW", ..] => @apart.retain(pair => not pairs_of(named).has(pair))
    ["WORKED", ..] => for pair in pairs_of(named) { @corrections[pair] = true }
    ["STRIKE", ..] => for pair in pairs_of(named) { @corrections[pair] = false }
    ["CLOSE"] => for pair in pairs_of(students) {
      is_long_enough = (@time_today.get(pair) else 0s) >= 15m
      if @corrections.get(pair) else is_long_enough { @recorded.push(pair) }
    }
    ["OPEN"] => self = Model { apart: @apart, spares: @spares, recorded: @recorded }
    else => {}
  }
}

fn Model.pass_time(edit self, board: Board, time: Duration) {
  for pair in board.desks.flat_map(desk => pairs_of(desk.members)) {
    @time_today.get_or_insert(pair, 0s) += time
  }
}

fn Model.check_board(self, board: Board) {
  listed = board.desks.flat_map(desk => desk.members) + board.flagged
  expect listed.sorted() == @laptops.keys().sorted()
  expect Set.of(board.desks.map(desk => desk.number)).size == board.desks.size
  expect board.desks.count(desk => desk.has_spare) <= @spares
  for desk in board.desks {
    expect 2 <= desk.members.size <= 3
    expect not pairs_of(desk.members).any(pair => @apart.has(pair))
    expect desk.has_spare != desk.members.any(name => @laptops[name])
  }
}

// An arrival may change one group. A departure may change the student's own, and one for each
// partner that they leave. One more may change for each flagged student who gets a seat.
fn check_repair_is_small(before: Board, after: Board, student: Str) {
  own_share = before.desks.first_where(desk => desk.members.has(student))?.members.size else 1
  newly_seated = before.flagged.count(name => not after.flagged.has(name))
  expect before.desks.count(desk => not after.desks.has(desk)) <= own_share + newly_seated
}

// ## The test

// Each _ becomes a student. The common requests are listed more than once.
const forms = """
  HERE _;HERE _;HERE _;HERE _;HERE _ _ _ _ _ _ _ _ _;LEFT _;LEFT _;LEFT _
  LAPTOP _ yes;LAPTOP _ no;SPARES 0;SPARES 2;APART _ _;ALLOW _ _;ALLOW _ _
  OPEN;OPEN;OPEN;PROPOSE;PROPOSE;ANNOUNCE;ANNOUNCE;CLOSE
  PIN _ _;PIN _ _ _;UNPIN _;UNPIN _;SWAP _ _;LEAD _;WORKED _ _;STRIKE _ _
  """

fn random_request(edit rng: random.Rng) -> Text {
  if rng.below(200) == 0 { return "CANCEL" }
  choices = forms.replace("\n", ";").split(';').map(form => Text(form))
  var words = choices[rng.below(choices.size)].words().map(word => Text(word))
  for edit word in words {
    if word == "_" { word = students[rng.below(students.size)] }
  }

  words.join(" ")
}

test "the rules hold through a term of random requests" {
  var rng = random.new(each(0..10)), class = Classroom(""), model = Model {}
  for name in students {
    class.run("ENROLL {name} {1 + rng.below(5)} {if brings_laptop(name) { "yes" } else { "no" }}")
  }

  for _ in 0..1_500 {
    before = read_board(edit class)
    request = random_request(edit rng)
    if class.refusal(request) == "" { model.accept(request) }

    board = read_board(edit class) else continue
    model.check_board(board)
    if before is some(earlier) and request.words().list() is ["HERE" | "LEFT", student] {
      check_repair_is_small(earlier, board, student)
    }

    pause = 1m * rng.below(5)
    class.now += pause
    model.pass_time(board, pause)
  }

  expect model.recorded.size > 100
  for name in students {
    days = class.ask("HISTORY {name}").cut_text("OK ").0
    partners = model.recorded.filter(pair => pair.0 == name).map(pair => pair.1)
    expect students_in(days).sorted() == partners.sorted()
  }
}

// Reads the seating back from the console's replies, for the tests that check it against a model.
import ./console { Classroom }

pub const students: List<Text> = ["A", "B", "C", "D", "E", "F", "G", "H", "I", "J", "K"]

// Only RENAME gives a student one of these.
pub const other_names: List<Text> = ["Bb", "Z"]

// The lead comes first.
pub data Desk { number: Int, members: List<Text>, has_spare: Bool, is_pinned: Bool }
pub data Seating { desks: List<Desk> = [], unseated: List<Text> = [] }

pub fn students_in(text: Str) -> List<Text> {
  words = text.replace(",", "").words().map(word => Text(word))
  words.filter(word => students.has(word) or other_names.has(word))
}

// Each pair is listed both ways round.
pub fn pairs_of(group: [Text]) -> List<(Text, Text)> {
  group.flat_map(a => group.filter(b => b != a).map(b => (a, b)))
}

// Reads the reply to PLAN or BOARD.
pub fn Seating.read(reply: Str) -> Seating {
  var seating = Seating {}
  for line in reply.lines() {
    label = line.cut(':').0.trim()
    if label is "here" | "FLAGGED" | "please see the instructor" {
      seating.unseated = students_in(line)
    }

    if label.strip_prefix("desk ") is some(number) {
      seating.desks.push(Desk {
        number: number.to_int() else panic("a desk has a number"),
        members: students_in(line),
        has_spare: line.contains("spare"),
        is_pinned: line.contains("pinned"),
      })
    }
  }

  seating
}

pub fn Seating.desk_of(self, name: Str) -> Desk? {
  @desks.first_where(desk => desk.members.has(name))
}

pub fn Seating.seated(self) -> List<Text> { @desks.flat_map(desk => desk.members) }

pub fn Seating.without_pins(self) -> Seating {
  Seating { desks: @desks.map(desk => Desk { ..desk, is_pinned: false }), unseated: @unseated }
}

pub fn Desk.swapped(self, a: Text, b: Text) -> Desk {
  Desk { ..self, members: swapped(@members, a, b) }
}

pub fn swapped(names: [Text], a: Text, b: Text) -> List<Text> {
  names.map(name => if name == a { b } else if name == b { a } else { name })
}

test "a plan reads back" {
  var class = Classroom("A B")
  class.run("ENROLL C 3 no; ENROLL D 3 no; SPARES 1; OPEN; HERE A C D; PIN D C; PROPOSE")
  desk = Desk { number: 1, members: ["D", "C"], has_spare: true, is_pinned: true }
  expect Seating.read(class.ask("PLAN")) == Seating { desks: [desk], unseated: ["A"] }
}

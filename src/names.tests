// A name's case and accents make no difference.
import ./console { Classroom, with_no_minimum }

// ## Order of name

// Only Caro brings a laptop.
fn one_laptop() -> Classroom {
  var class = with_no_minimum("Caro")
  class.run("ENROLL Ángela 3 no; ENROLL Beto 3 no; ENROLL Dani 3 no; OPEN")
  class
}

test "Ángela gets the last seat before Beto" {
  var class = one_laptop()
  class.run("HERE caro dani; PROPOSE; ANNOUNCE")
  expect class.ask("HERE beto angela")
    == "  desk 1: Caro (lead) + Dani + Ángela\n  FLAGGED: Beto\nOK 4 here"
}

test "the board has Ángela before Beto" {
  var class = one_laptop()
  class.run("HERE beto angela; PROPOSE")
  expect class.ask("ANNOUNCE").starts_with("  please see the instructor: Ángela, Beto\n")
}

test "lists, and a tie for the lead, follow the roster's order" {
  var class = with_no_minimum("Álvaro beto Zoe")
  class.run("OPEN; HERE zoe beto alvaro")
  expect class.ask("PLAN").starts_with("  here: Álvaro, beto, Zoe\n")
  expect class.ask("PROPOSE").starts_with("  desk 1: Álvaro (lead) + beto + Zoe\n")
  class.run("ANNOUNCE")
  expect class.ask("CLOSE") == """
      Álvaro (lead) + beto: 0 min, counts
      Álvaro (lead) + Zoe: 0 min, counts
      beto + Zoe: 0 min, counts
    OK closed 2027-01-11, and recorded 3 partnerships
    """
  expect class.ask("HISTORY zoe").starts_with("  2027-01-11: with Álvaro, beto\n")
}

import ./console { Classroom, three_pairs }

// ## Roll call

test "the roll call shows who is here and who has no laptop" {
  var class = Classroom("Ana Beto Caro Dani")
  expect class.refusal("HERE ana") == "no-day"
  expect class.ask("OPEN") == "OK roll call for 2027-01-11"
  expect class.refusal("OPEN") == "still-open"
  expect class.ask("HERE caro ANA beto ana") == "OK 3 here"
  expect class.ask("LEFT beto") == "OK 2 here"
  expect class.refusal("LAPTOP beto no") == "absent"
  class.run("LAPTOP caro no; HERE caro")
  expect class.ask("PLAN") == """
      here: Ana, Caro
      no laptop: Caro
      absent: Beto, Dani
    OK roll call for 2027-01-11: 2 here, 0 of 0 spares free
    """
}

test "one misspelled name refuses the whole line" {
  var class = Classroom("Ana Beto")
  class.run("OPEN")
  expect class.ask("HERE ana veto") == "ERR unknown-student: veto isn't on the roster"
  expect class.ask("HERE \u{1b}[2J") == "ERR bad-value: expected a name"
  expect class.state.room.present.is_empty()
}

test "requests and spares outlast the day, but attendance and a forgotten laptop don't" {
  var class = Classroom("Ana Beto")
  class.run("OPEN; HERE ana beto; LAPTOP ana no; APART beto ana; APART ana beto; SPARES 2")
  class.run("CANCEL; OPEN; HERE ana")
  expect class.ask("PLAN") == """
      here: Ana
      absent: Beto
    OK roll call for 2027-01-11: 1 here, 2 of 2 spares free
    """
  expect class.ask("REQUESTS") == "  Beto and Ana\nOK 1 request"
  class.run("ALLOW ana beto")
  expect class.ask("REQUESTS") == "OK 0 requests"
  expect class.refusal("APART ana ANA") == "not-a-group"
  expect class.refusal("SPARES -1") == "bad-value"
}

// ## Proposals

test "partners are close in skill, and an odd class has one trio" {
  var class = Classroom("")
  class.run("ENROLL Ana 1 yes; ENROLL Beto 5 yes; ENROLL Caro 2 yes; ENROLL Dani 4 yes")
  class.run("ENROLL Eva 5 yes; ENROLL Fer 3 yes; OPEN; HERE ana beto caro dani eva")
  expect class.ask("PROPOSE") == """
      desk 1: Ana (lead) + Caro
      desk 2: Beto (lead) + Dani + Eva
      absent: Fer
    OK draft for 2027-01-11: 5 here, 0 of 0 spares free
    """
}

test "laptops come before skill, and a spare lifts that limit" {
  var class = Classroom("")
  class.run("ENROLL Ana 1 yes; ENROLL Beto 2 yes; ENROLL Caro 4 no; ENROLL Dani 5 no")
  class.run("OPEN; HERE ana beto caro dani; PROPOSE")
  expect class.seating() == "Ana+Caro Beto+Dani"
  class.run("SPARES 1")
  expect class.ask("PROPOSE").contains("desk 2: Caro (lead) + Dani, on a spare laptop\n")
}

test "a student who can't work with anyone is flagged" {
  var class = Classroom("Ana Beto Caro")
  class.run("APART ana beto; APART caro ana; OPEN; HERE ana beto caro")
  expect class.ask("PROPOSE").starts_with("  desk 1: Beto (lead) + Caro\n  FLAGGED: Ana\n")
}

test "a class of none or one has no groups" {
  var class = Classroom("Ana")
  class.run("OPEN; PROPOSE")
  expect class.seating() == ""
  class.run("HERE ana; PROPOSE")
  expect class.seating() == "Ana"
}

// ## Odd input

test "whatever follows a command, only the last line of the reply is a status" (rest: Text) {
  var class = three_pairs()
  verb = each(
    "",
    "ENROLL",
    "ENROLL Ivo",
    "RENAME ana",
    "HERE",
    "SPARES",
    "PIN ana",
    "HISTORY",
    "DAY",
    "AMEND 1",
  )
  lines = class.ask("{verb} {rest}").lines().map(line => Text(line))
  status = lines[lines.size - 1]
  expect status.starts_with("OK ") or status.starts_with("ERR ")
  expect lines[..lines.size - 1].all(line => line.starts_with("  "))
}

test "help lists every command" {
  var class = Classroom("")
  expect class.ask("help").ends_with("\nOK 36 commands")
}

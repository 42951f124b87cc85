import ./console { Classroom, three_pairs, with_no_minimum }

// ## Roll call

test "the roll call shows who is here and who has no laptop" {
  var class = Classroom("Ana Beto Caro Dani")
  expect class.refusal("HERE ana") == "no-day"
  expect class.ask("OPEN") == "OK roll call for 2027-01-11"
  expect class.refusal("OPEN") == "still-open"
  expect class.ask("HERE caro ANA beto ana") == "OK 3 here"
  expect class.ask("LEFT beto") == "OK 2 here"
  expect class.ask("LAPTOP beto no") == "OK Beto has no laptop with them"
  class.run("LAPTOP caro no; HERE caro")
  expect class.ask("PLAN") == """
      here: Ana, Caro
      no laptop: Caro
      absent: Beto, Dani
    OK roll call for 2027-01-11: 2 here, 0 of 0 spares free
    """
}

test "one misspelled name refuses the whole line" {
  var class = Classroom("Ana Beto")
  class.run("OPEN")
  expect class.ask("HERE ana veto") == "ERR unknown-student: veto isn't on the roster"
  expect class.ask("HERE \u{1b}[2J") == "ERR bad-value: expected a name"
  expect class.state.room.present.is_empty()
}

test "requests and spares outlast the day, but attendance and a forgotten laptop don't" {
  var class = Classroom("Ana Beto")
  class.run("OPEN; HERE ana beto; LAPTOP ana no; APART beto ana; APART ana beto; SPARES 2")
  class.run("CANCEL; OPEN; HERE ana")
  expect class.ask("PLAN") == """
      here: Ana
      absent: Beto
    OK roll call for 2027-01-11: 1 here, 2 of 2 spares free
    """
  expect class.ask("REQUESTS") == "  Beto and Ana\nOK 1 request"
  class.run("ALLOW ana beto")
  expect class.ask("REQUESTS") == "OK 0 requests"
  expect class.refusal("APART ana ANA") == "not-a-group"
  expect class.refusal("SPARES -1") == "bad-value"
}

// ## Laptops

// Beto brings no laptop. He was announced with Ana, who has forgotten hers and stepped out.
fn forgotten_laptop() -> Classroom {
  var class = with_no_minimum("Ana")
  class.run("ENROLL Beto 3 no; OPEN; HERE ana beto; PROPOSE; ANNOUNCE; LAPTOP ana no; LEFT ana")
  class
}

test "a forgotten laptop is remembered until the day ends, even under a new name" {
  var class = forgotten_laptop()
  expect class.ask("HERE ana") == "  FLAGGED: Ana, Beto\nOK 2 here"
  class.run("LEFT ana; RENAME ana Zoe")
  expect class.ask("HERE zoe") == "  FLAGGED: Beto, Zoe\nOK 2 here"
  expect class.ask("ROSTER").contains("  Zoe: skill 3, brings a laptop\n")
  class.run("{each("CLOSE", "CANCEL")}; OPEN; HERE zoe beto; PROPOSE")
  expect class.seating() == "Beto+Zoe"
}

test "only LAPTOP overrules LAPTOP, and only for that student" {
  (requests, seating) = each(
    ("UPDATE ana 3 yes", "Ana Beto"),
    ("WITHDRAW ana; ENROLL Ana 3 yes", "Ana Beto"),
    ("LAPTOP ana yes; UPDATE ana 3 no", "Ana+Beto"),
    ("RENAME ana Zoe; ENROLL Ana 3 yes", "Ana+Beto"),
  )
  var class = forgotten_laptop()
  class.run("{requests}; HERE ana")
  expect class.seating() == seating
}

test "UPDATE changes the laptop of someone who is here only when they next arrive" {
  var class = with_no_minimum("Ana")
  class.run("ENROLL Beto 3 no; OPEN; HERE ana beto; PROPOSE; ANNOUNCE")
  expect class.ask("UPDATE ana 3 no") == "OK updated Ana"
  class.run("LEFT ana")
  expect class.ask("HERE ana") == "  FLAGGED: Ana, Beto\nOK 2 here"
}

test "a latecomer's laptop can be noted before they come" {
  var class = with_no_minimum("Ana Dani Eva Fede")
  class.run("ENROLL Beto 3 no; ENROLL Caro 3 no; OPEN; HERE ana beto caro eva fede")
  class.run("PIN ana beto caro; PROPOSE; UNPIN ana; ANNOUNCE")
  expect class.ask("LAPTOP dani no") == "OK Dani has no laptop with them"
  expect class.ask("PLAN").contains("  no laptop: Beto, Caro\n  absent: Dani\n")
  if each(true, false) {
    expect class.ask("HERE dani") == "  desk 2: Eva (lead) + Fede + Dani\nOK 6 here"
  } else {
    class.run("CLOSE")
    expect class.ask("DAY 1").contains("  Dani: absent\n")
  }
}

test "LAPTOP needs an open day and an enrolled student" {
  var class = Classroom("Ana Beto")
  expect class.refusal("LAPTOP ana no") == "no-day"
  class.run("OPEN; WITHDRAW beto")
  expect class.refusal("LAPTOP beto no") == "unknown-student"
}

// ## Proposals

test "partners are close in skill, and an odd class has one trio" {
  var class = Classroom("")
  class.run("ENROLL Ana 1 yes; ENROLL Beto 5 yes; ENROLL Caro 2 yes; ENROLL Dani 4 yes")
  class.run("ENROLL Eva 5 yes; ENROLL Fer 3 yes; OPEN; HERE ana beto caro dani eva")
  expect class.ask("PROPOSE") == """
      desk 1: Ana (lead) + Caro
      desk 2: Beto (lead) + Dani + Eva
      absent: Fer
    OK draft for 2027-01-11: 5 here, 0 of 0 spares free
    """
}

test "laptops come before skill, and a spare lifts that limit" {
  var class = Classroom("")
  class.run("ENROLL Ana 1 yes; ENROLL Beto 2 yes; ENROLL Caro 4 no; ENROLL Dani 5 no")
  class.run("OPEN; HERE ana beto caro dani; PROPOSE")
  expect class.seating() == "Ana+Caro Beto+Dani"
  class.run("SPARES 1")
  expect class.ask("PROPOSE").contains("desk 2: Caro (lead) + Dani, on a spare laptop\n")
}

test "a student who can't work with anyone is flagged" {
  var class = Classroom("Ana Beto Caro")
  class.run("APART ana beto; APART caro ana; OPEN; HERE ana beto caro")
  expect class.ask("PROPOSE").starts_with("  desk 1: Beto (lead) + Caro\n  FLAGGED: Ana\n")
}

test "a class of none or one has no groups" {
  var class = Classroom("Ana")
  class.run("OPEN; PROPOSE")
  expect class.seating() == ""
  class.run("HERE ana; PROPOSE")
  expect class.seating() == "Ana"
}

// ## Odd input

test "whatever follows a command, only the last line of the reply is a status" (rest: Text) {
  var class = three_pairs()
  verb = each(
    "",
    "ENROLL",
    "ENROLL Ivo",
    "RENAME ana",
    "HERE",
    "SPARES",
    "PIN ana",
    "HISTORY",
    "DAY",
    "AMEND 1",
  )
  lines = class.ask("{verb} {rest}").lines().map(line => Text(line))
  status = lines[lines.size - 1]
  expect status.starts_with("OK ") or status.starts_with("ERR ")
  expect lines[..lines.size - 1].all(line => line.starts_with("  "))
}

test "help lists every command" {
  var class = Classroom("")
  expect class.ask("help").ends_with("\nOK 36 commands")
}

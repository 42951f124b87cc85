import ./console { Classroom, with_no_minimum }

test "an update changes the skill and the laptop, but not the spelling" {
  var class = Classroom("Sofía")
  expect class.ask("UPDATE sofia 5 no") == "OK updated Sofía"
  expect class.ask("ROSTER") == "  Sofía: skill 5, no laptop\nOK 1 student"
  expect class.refusal("UPDATE ana 5 no") == "unknown-student"
}

test "a student who withdraws leaves their group, and keeps their requests if they come back" {
  var class = Classroom("Ana Beto Sofía")
  class.run("APART sofia ana; OPEN; HERE sofia beto; PROPOSE; WITHDRAW sofia")
  expect class.seating() == "Beto"
  expect class.refusal("HERE sofia") == "unknown-student"
  expect class.ask("ENROLL SOFIA 2 yes") == """
      FLAGGED: Beto
    OK enrolled Sofía again, with the withdrawn Sofía's marks, partners and requests
    """
  class.run("HERE sofia ana")
  expect class.refusal("PIN sofia ana") == "kept-apart"
}

test "ENROLL says that it brought a record back, which can be put aside for a new student" {
  var class = with_no_minimum("Ana Beto")
  class.run("OPEN; HERE ana beto; PROPOSE; ANNOUNCE; CLOSE; APART ana beto; WITHDRAW ana")
  expect class.ask("ENROLL ANA 1 no")
    == "OK enrolled Ana again, with the withdrawn Ana's marks, partners and requests"
  class.run("RENAME ana Ana-M; WITHDRAW ana-m")
  expect class.ask("ENROLL Ana 1 no") == "OK enrolled Ana"
  expect class.ask("REGISTER").starts_with("  Ana: 0 present, 0 late, 0 excused, 0 absent\n")
  expect class.ask("REQUESTS") == "  Ana-M and Beto\nOK 1 request"
}

test "the day can still be corrected after one of its students withdraws" {
  var class = Classroom("Ana Beto Caro Dani")
  class.run("OPEN; HERE ana beto caro dani; PROPOSE; ANNOUNCE")
  class.now += 1h
  class.run("WITHDRAW beto; STRIKE ana beto; WORKED beto caro; CLOSE")
  expect class.ask("HISTORY ana") == "OK Ana led on 0 of 0 days"
  expect class.ask("HISTORY caro").starts_with("  2027-01-11: with Beto, Dani")
}

test "a withdrawn student's request can be dropped" {
  var class = Classroom("Ana Sofía")
  class.run("APART sofia ana; WITHDRAW sofia; ALLOW ana sofia")
  expect class.ask("REQUESTS") == "OK 0 requests"
}

test "a full roster has room again once someone withdraws" {
  var class = Classroom(List.filled_by(200, i => "s{i}").join(" "))
  expect class.refusal("ENROLL Ana 3 yes") == "full"
  class.run("WITHDRAW s0; ENROLL Ana 3 yes")
}

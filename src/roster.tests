import ./console { Classroom }

test "an update changes the skill and the laptop, but not the spelling" {
  var class = Classroom("Sofía")
  expect class.ask("UPDATE sofia 5 no") == "OK updated Sofía"
  expect class.ask("ROSTER") == "  Sofía: skill 5, no laptop\nOK 1 student"
  expect class.refusal("UPDATE ana 5 no") == "unknown-student"
}

test "a student who withdraws leaves their group, and keeps their requests if they come back" {
  var class = Classroom("Ana Beto Sofía")
  class.run("APART sofia ana; OPEN; HERE sofia beto; PROPOSE; WITHDRAW sofia")
  expect class.seating() == "Beto"
  expect class.refusal("HERE sofia") == "unknown-student"
  expect class.ask("ENROLL SOFIA 2 yes") == "  FLAGGED: Beto\nOK enrolled Sofía"
  class.run("HERE sofia ana")
  expect class.refusal("PIN sofia ana") == "kept-apart"
}

test "a full roster has room again once someone withdraws" {
  var class = Classroom(List.filled_by(200, i => "s{i}").join(" "))
  expect class.refusal("ENROLL Ana 3 yes") == "full"
  class.run("WITHDRAW s0; ENROLL Ana 3 yes")
}

import ./console { Classroom, with_no_minimum }

test "an update changes the skill and the laptop, but not the spelling" {
  var class = Classroom("Sofía")
  expect class.ask("UPDATE sofia 5 no") == "OK updated Sofía"
  expect class.ask("ROSTER") == "  Sofía: skill 5, no laptop\nOK 1 student"
  expect class.refusal("UPDATE ana 5 no") == "unknown-student"
}

test "a student who withdraws leaves their group, and keeps their requests if they come back" {
  var class = Classroom("Ana Beto Sofía")
  class.run("APART sofia ana; OPEN; HERE sofia beto; PROPOSE; WITHDRAW sofia")
  expect class.seating() == "Beto"
  expect class.refusal("HERE sofia") == "unknown-student"
  expect class.ask("ENROLL SOFIA 2 yes") == """
      FLAGGED: Beto
    OK enrolled Sofía again, with the withdrawn Sofía's marks, partners and requests
    """
  class.run("HERE sofia ana")
  expect class.refusal("PIN sofia ana") == "kept-apart"
}

test "ENROLL says that it brought a record back, which can be put aside for a new student" {
  var class = with_no_minimum("Ana Beto")
  class.run("OPEN; HERE ana beto; PROPOSE; ANNOUNCE; CLOSE; APART ana beto; WITHDRAW ana")
  expect class.ask("ENROLL ANA 1 no")
    == "OK enrolled Ana again, with the withdrawn Ana's marks, partners and requests"
  class.run("RENAME ana Ana-M; WITHDRAW ana-m")
  expect class.ask("ENROLL Ana 1 no") == "OK enrolled Ana"
  expect class.ask("REGISTER").starts_with("  Ana: 0 present, 0 late, 0 excused, 0 absent\n")
  expect class.ask("REQUESTS") == "  Ana-M and Beto\nOK 1 request"
}

test "the day can still be corrected after one of its students withdraws" {
  var class = Classroom("Ana Beto Caro Dani")
  class.run("OPEN; HERE ana beto caro dani; PROPOSE; ANNOUNCE")
  class.now += 1h
  class.run("WITHDRAW beto; STRIKE ana beto; WORKED beto caro; CLOSE")
  expect class.ask("HISTORY ana") == "OK Ana led on 0 of 0 days"
  expect class.ask("HISTORY caro").starts_with("  2027-01-11: with Beto, Dani")
}

test "a withdrawn student has no HISTORY, but stays on their closed days, which can be amended" {
  var class = with_no_minimum("Ana Beto")
  class.run("OPEN; HERE ana beto; PROPOSE; ANNOUNCE; WORKED ana beto; PIN beto ana; CLOSE")
  class.run("WITHDRAW ana")
  expect class.refusal("HISTORY ana") == "unknown-student"
  expect class.ask("HISTORY beto").starts_with("  2027-01-11: with Ana\n")
  expect class.ask("AMEND 1 MARK ana late")
    == "  Ana: late, with Beto (took the lead)\nOK amended day 1"
}

test "a withdrawn student's request can be dropped" {
  var class = Classroom("Ana Sofía")
  class.run("APART sofia ana; WITHDRAW sofia; ALLOW ana sofia")
  expect class.ask("REQUESTS") == "OK 0 requests"
}

test "a full roster has room again once someone withdraws" {
  var class = Classroom(List.filled_by(200, i => "s{i}").join(" "))
  expect class.refusal("ENROLL Ana 3 yes") == "full"
  class.run("WITHDRAW s0; ENROLL Ana 3 yes")
}

// ## Two students whose names now count as the same

// Only an earlier version could enroll them both.
fn with_namesakes(spellings: Str) -> Classroom {
  var class = Classroom("Zoe")
  for spelling in spellings.words() {
    student = Student { name: Name(Text(spelling)), skill: 3, brings_laptop: true }
    class.state.roster.by_key.insert(names.key(spelling), student)
  }

  class
}

test "each of two namesakes is found by their own letters, even while one is withdrawn" {
  (first, second) = each(("Søren", "Soren"), ("Soren", "Søren"), ("Yıldız", "YILDIZ"))
  var class = with_namesakes("{first} {second}")
  class.run("APART {first} zoe; UPDATE {second} 5 no; OPEN; WITHDRAW {first}")
  expect class.refusal("HERE {first}") == "unknown-student"
  expect class.refusal("ENROLL {second} 3 yes") == "already-enrolled"
  expect class.ask("ENROLL {first} 1 yes").starts_with("OK enrolled {first} again")
  class.run("HERE {second} zoe; PIN {second} zoe; HERE {first}")
  expect class.refusal("PIN {first} zoe") == "kept-apart"
  roster = class.ask("ROSTER")
  expect roster.contains("{first}: skill 1") and roster.contains("{second}: skill 5")
}

test "a spelling that fits neither of two namesakes finds nobody, and isn't free" {
  var class = with_namesakes("Yıldız Yildiz")
  expect class.refusal("HISTORY Yıldiz") == "unknown-student"
  if each(true, false) { class.run("WITHDRAW Yıldız; WITHDRAW Yildiz") }
  expect class.refusal(each("ENROLL Yıldiz 3 yes", "RENAME zoe Yıldiz")) == "name-taken"
}

test "a namesake can't take the other's letters, and any spelling finds whoever keeps the name" {
  var class = with_namesakes("Søren Soren")
  expect class.refusal("RENAME Søren Sören") == "name-taken"
  class.run("RENAME Søren SØREN; RENAME Soren Soren-B")
  expect class.ask("HISTORY soren") == "OK SØREN led on 0 of 0 days"
}

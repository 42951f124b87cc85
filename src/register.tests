import ./console { Classroom, one_closed_day, with_no_minimum }

test "closing marks everyone who was enrolled at the announcement" {
  var class = one_closed_day()
  expect class.ask("DAY 1") == """
      Ana: present, with Beto, Caro (took the lead)
      Beto: present, with Ana, Caro
      Caro: late, with Ana, Beto
      Dani: absent
    OK day 1, 2027-01-11
    """
  expect class.refusal(each("DAY 0", "DAY 2", "DAY {Int.min_value()}")) == "unknown-day"
  expect class.refusal("DAY one") == "bad-value"
}

test "someone who comes after the clock has stopped is absent, unless they have a partnership" {
  (correction, dani) =
    each(("REVIEW", "absent"), ("WORKED dani ana", "late, with Ana (took the lead)"))
  var class = Classroom("Ana Beto Caro Dani")
  class.end_class_at("16:00")
  class.run("OPEN; HERE ana beto; PROPOSE; ANNOUNCE")
  class.now += 7h + 58m
  class.run("HERE caro")
  class.now += 16h
  class.run("HERE dani; {correction}; CLOSE")
  expect class.ask("DAY 1").ends_with("  Caro: late\n  Dani: {dani}\nOK day 1, 2027-01-11")
}

test "it's the first arrival that has to come before the clock stops" {
  (time, mark) = each((0s, "late"), (8h - 1us, "late"), (8h, "absent"))
  var class = Classroom("Ana Beto")
  class.end_class_at("16:00")
  class.run("OPEN; HERE ana; PROPOSE; ANNOUNCE; LEFT ana")
  class.now += time
  class.run("HERE beto; LEFT beto")
  class.now += 9h
  class.run("HERE ana beto; CLOSE")
  expect class.ask("DAY 1") == "  Ana: present\n  Beto: {mark}\nOK day 1, 2027-01-11"
}

test "a student who is enrolled or withdrawn during the day is marked if they were due or came" {
  var class = Classroom("Ana Beto Caro")
  class.run("OPEN; HERE ana caro; WITHDRAW caro; PROPOSE; ANNOUNCE; WITHDRAW ana; WITHDRAW beto")
  class.run("ENROLL Dani 3 no; ENROLL Eva 3 no; HERE dani")
  class.now += 24h
  class.run("HERE eva; CLOSE")
  expect class.ask("DAY 1") == """
      Ana: present
      Beto: absent
      Dani: late
      Eva: absent
    OK day 1, 2027-01-11
    """
}

test "a day lists its students and their partners in the roster's order" {
  var class = with_no_minimum("Zoe Álvaro beto")
  class.run("OPEN; HERE zoe alvaro beto; PIN zoe alvaro beto; PROPOSE; ANNOUNCE; CLOSE")
  expect class.ask("DAY 1") == """
      Álvaro: present, with beto, Zoe
      beto: present, with Álvaro, Zoe
      Zoe: present, with Álvaro, beto (took the lead)
    OK day 1, 2027-01-11
    """
}

test "a day with nobody enrolled has a number and a date" {
  var class = Classroom("")
  class.run("OPEN; PROPOSE; ANNOUNCE; CLOSE")
  expect class.ask("DAY 1") == "OK day 1, 2027-01-11"
}

// ## Totals

test "the days and the register add up the marks" {
  var class = one_closed_day()
  expect class.ask("DAYS")
    == "  day 1, 2027-01-11: 2 present, 1 late, 0 excused, 1 absent\nOK 1 day"
  expect class.ask("REGISTER") == """
      Ana: 1 present, 0 late, 0 excused, 0 absent, 100%
      Beto: 1 present, 0 late, 0 excused, 0 absent, 100%
      Caro: 0 present, 1 late, 0 excused, 0 absent, 100%
      Dani: 0 present, 0 late, 0 excused, 1 absent, 0%
      Eva: 0 present, 0 late, 0 excused, 0 absent
    OK 5 students
    """
}

test "a new class has no days" {
  var class = Classroom("")
  expect class.ask("DAYS") == "OK 0 days"
  expect class.ask("REGISTER") == "OK 0 students"
}

test "the register leaves out a canceled day, and a student while they're withdrawn" {
  var class = with_no_minimum("Ana")
  class.run("OPEN; HERE ana; PROPOSE; ANNOUNCE; CLOSE")
  class.run("OPEN; PROPOSE; ANNOUNCE; HERE ana; CLOSE")
  class.run("OPEN; HERE ana; PROPOSE; ANNOUNCE; CANCEL")
  class.run("OPEN; PROPOSE; ANNOUNCE; CLOSE")
  expect class.ask("REGISTER") == "  Ana: 1 present, 1 late, 0 excused, 1 absent, 66%\nOK 1 student"

  class.run("WITHDRAW ana")
  expect class.ask("REGISTER") == "OK 0 students"
  expect class.ask("DAY 1") == "  Ana: present\nOK day 1, 2027-01-11"

  class.run("AMEND 3 MARK ana excused; OPEN; PROPOSE; ANNOUNCE; CLOSE; ENROLL Ana 3 yes")
  expect class.ask("REGISTER")
    == "  Ana: 1 present, 1 late, 1 excused, 0 absent, 100%\nOK 1 student"
}

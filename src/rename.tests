// Corrects a student's name with RENAME.
import ./console { Classroom, one_closed_day, with_no_minimum }

// ## The roster

test "a name can change in just its accents or case, or not at all" {
  var class = with_no_minimum("Beto Pena")
  expect class.ask("RENAME pena Peña") == "OK renamed Pena to Peña"
  expect class.ask("HISTORY pena") == "OK Peña led on 0 of 0 days"
  expect class.ask("RENAME beto Beto") == "OK renamed Beto to Beto"
  expect class.ask("ROSTER")
    == "  Beto: skill 3, brings a laptop\n  Peña: skill 3, brings a laptop\nOK 2 students"
  expect class.ask("rename PEÑA pen\u{303}a") == "OK renamed Peña to peña"
}

test "the new name has to be valid and free, and the student enrolled" {
  (request, refusal) = each(
    ("RENAME ana BETO", "name-taken"),
    ("RENAME ana Béto", "name-taken"),
    ("RENAME ana caro", "name-taken"),
    ("RENAME nobody Eva", "unknown-student"),
    ("RENAME caro Eva", "unknown-student"),
    ("RENAME ana 4na", "bad-value"),
    ("RENAME ana {"a".repeat(65)}", "bad-value"),
    ("RENAME ana Ana María", "usage"),
    ("RENAME ana", "usage"),
  )
  var class = with_no_minimum("Ana Beto Caro")
  class.run("WITHDRAW caro")
  roster = class.ask("ROSTER")
  expect class.refusal(request) == refusal
  expect class.ask("ROSTER") == roster
}

test "requests and the new name outlast a withdrawal, and a new student gets neither" {
  var class = Classroom("Ana Beto Caro")
  class.run("APART ana beto; APART caro ana; WITHDRAW caro; RENAME ana Ana-M; WITHDRAW ana-m")
  expect class.ask("ENROLL ANA-M 3 yes")
    == "OK enrolled Ana-M again, with the withdrawn Ana-M's marks, partners and requests"
  class.run("ENROLL Ana 3 yes; OPEN; HERE ana ana-m beto; PIN ana beto")
  expect class.ask("REQUESTS") == "  Ana-M and Beto\n  Caro and Ana-M\nOK 2 requests"
  expect class.refusal("PIN ana-m beto") == "kept-apart"
}

// ## Closed days

test "a closed day has the new name in its new place, and the old name is free" {
  var class = with_no_minimum("Ana Beto")
  class.run("OPEN; HERE ana beto; PROPOSE; ANNOUNCE; CLOSE; RENAME ana Zoe")
  day = """
      Beto: present, with Zoe
      Zoe: present, with Beto (took the lead)
    OK day 1, 2027-01-11
    """
  expect class.ask("DAY 1") == day
  expect class.ask("REGISTER") == """
      Beto: 1 present, 0 late, 0 excused, 0 absent, 100%
      Zoe: 1 present, 0 late, 0 excused, 0 absent, 100%
    OK 2 students
    """
  expect class.ask("HISTORY zoe").ends_with("OK Zoe led on 1 of 1 day")
  expect class.refusal("HISTORY ana") == "unknown-student"
  expect class.refusal("AMEND 1 MARK ana late") == "unknown-student"

  class.run("ENROLL Ana 4 no")
  expect class.ask("REGISTER").starts_with("  Ana: 0 present, 0 late, 0 excused, 0 absent\n")
  expect class.ask("DAY 1") == day
  expect class.ask("AMEND 1 MARK zoe late")
    == "  Zoe: late, with Beto (took the lead)\nOK amended day 1"
}

test "a partner's day has the new name too, even if they've withdrawn" {
  var class = one_closed_day()
  class.run("WITHDRAW ana; RENAME beto Zoe; RENAME dani DANI; ENROLL Ana 3 yes")
  expect class.ask("HISTORY ana").starts_with("  2027-01-11: with Caro, Zoe (took the lead)\n")
  expect class.ask("DAY 1").contains("  DANI: absent\n")
  class.run("AMEND 1 STRIKE ana caro; AMEND 1 STRIKE ana zoe; AMEND 1 WORKED caro ana")
  expect class.ask("HISTORY ana") == "  2027-01-11: with Caro\nOK Ana led on 0 of 1 day"
}

test "a renamed student doesn't get yesterday's partner again" {
  var class = with_no_minimum("Ana Beto Caro Dani")
  class.run("OPEN; HERE ana beto caro dani; PIN ana beto; PIN caro dani; PROPOSE; ANNOUNCE; CLOSE")
  class.run("RENAME ana Zoe")
  class.now += 24h
  class.run("OPEN; HERE zoe beto caro dani; PROPOSE")
  expect class.seating() is "Beto+Caro Dani+Zoe" | "Beto+Dani Caro+Zoe"
}

// ## An open day

test "a renamed student keeps their desk and their lead, and their minutes carry on" {
  var class = Classroom("Ana Beto")
  class.run("OPEN; HERE ana beto; PROPOSE; ANNOUNCE")
  class.now += 10m
  expect class.ask("RENAME ana Zoe") == "OK renamed Ana to Zoe"
  expect class.ask("BOARD") == "  desk 1: Zoe (lead) + Beto\nOK groups for 2027-01-11"
  class.now += 10m
  expect class.ask("CLOSE")
    == "  Beto + Zoe (lead): 20 min, counts\nOK closed 2027-01-11, and recorded 1 partnership"
  expect class.ask("DAY 1").contains("  Zoe: present, with Beto (took the lead)\n")
}

test "LEAD still covers the time from before a new name" {
  var class = Classroom("Ana Beto")
  class.run("OPEN; HERE ana beto; PROPOSE; ANNOUNCE")
  class.now += 1h
  class.run("RENAME ana Zoe; LEAD beto")
  expect class.ask("REVIEW").starts_with("  Beto (lead) + Zoe: 60 min, counts\n")
}

test "of two who led equally long, the earlier is still the lead" {
  var class = Classroom("Ana Beto")
  class.run("OPEN; HERE ana beto; PROPOSE; ANNOUNCE")
  class.now += 10m
  class.run("LEFT beto; HERE beto; LEAD beto")
  class.now += 10m
  class.run("LEFT beto; RENAME ana Zoe")
  expect class.ask("REVIEW").starts_with("  Beto + Zoe (lead): 20 min, counts\n")
}

test "someone who has left takes their mark and their corrections to the new name" {
  var class = Classroom("Ana Beto Caro Dani")
  class.run("OPEN; HERE beto caro; PROPOSE; ANNOUNCE; HERE ana")
  class.now += 1h
  class.run("LEFT ana; STRIKE ana beto; WORKED ana caro; RENAME ana Zoe; ENROLL Ana 3 yes")
  expect class.refusal("WORKED ana beto") == "absent"
  class.run("HERE dani; WORKED dani zoe; CLOSE")
  expect class.ask("DAY 1") == """
      Beto: present, with Caro (took the lead)
      Caro: present, with Beto, Zoe
      Dani: late, with Zoe (took the lead)
      Zoe: late, with Caro, Dani (took the lead)
    OK day 1, 2027-01-11
    """
}

test "a trio still gives up whoever joined it last" {
  var class = Classroom("Ana Beto Caro Dani")
  class.run("OPEN; HERE ana beto; PROPOSE; ANNOUNCE; HERE caro; LEAD caro")
  class.run("RENAME caro Abel; HERE dani")
  expect class.seating() == "Abel+Dani Ana+Beto"
}

test "a flagged student stays flagged, and no repair follows" {
  var class = Classroom("Ana Beto Caro Dani")
  class.run("APART ana dani; OPEN; HERE ana beto caro dani; PIN beto caro; PROPOSE; ANNOUNCE")
  expect class.ask("RENAME ana Zoe") == "OK renamed Ana to Zoe"
  expect class.ask("BOARD").contains("  please see the instructor: Dani, Zoe\n")
}

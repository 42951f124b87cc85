// Puts closed days right with AMEND.
import ./console { Classroom, one_closed_day }

test "a struck partnership is gone for both, and they keep their marks" {
  var class = one_closed_day()
  expect class.ask(each("AMEND 1 STRIKE ana beto", "amend 1 strike BETO Ana")) == """
      Ana: present, with Caro (took the lead)
      Beto: present, with Caro
    OK amended day 1
    """
  expect class.refusal("AMEND 1 STRIKE ana beto") == "never-together"

  class.run("WITHDRAW caro")
  expect class.ask("AMEND 1 STRIKE ana caro")
    == "  Ana: present\n  Caro: late, with Beto\nOK amended day 1"
  expect class.ask("HISTORY ana") == "OK Ana led on 0 of 0 days"
}

test "a student keeps the lead only through a partnership that they led" {
  var class = Classroom("Ana Beto Caro")
  class.run("OPEN; HERE ana beto caro; PROPOSE; ANNOUNCE; WORKED ana beto; WORKED caro ana; CLOSE")
  expect class.ask("AMEND 1 STRIKE ana beto")
    == "  Ana: present, with Caro\n  Beto: present\nOK amended day 1"
}

test "someone who wasn't there loses their partnerships for good" {
  mark = each("absent", "excused")
  var class = one_closed_day()
  expect class.ask("AMEND 1 MARK ana {mark}") == """
      Ana: {mark}
      Beto: present, with Caro
      Caro: late, with Beto
    OK amended day 1
    """
  expect class.ask("HISTORY ana") == "OK Ana led on 0 of 0 days"
  expect class.ask("AMEND 1 MARK ana present") == "  Ana: present\nOK amended day 1"
}

test "a mark can be changed, repeated, or given to someone who had none" {
  var class = one_closed_day()
  expect class.ask("AMEND 1 MARK ana LATE")
    == "  Ana: late, with Beto, Caro (took the lead)\nOK amended day 1"
  expect class.ask("AMEND 1 MARK ana late") == "OK amended day 1"
  expect class.ask("AMEND 1 MARK eva excused") == "  Eva: excused\nOK amended day 1"
  expect class.ask("DAYS")
    .starts_with("  day 1, 2027-01-11: 1 present, 2 late, 1 excused, 1 absent")
  expect class.ask("REGISTER").contains("  Eva: 0 present, 0 late, 1 excused, 0 absent\n")
}

test "an amendment has to be possible" {
  (request, refusal) = each(
    ("AMEND 0 STRIKE ana beto", "unknown-day"),
    ("AMEND 2 STRIKE ana beto", "unknown-day"),
    ("AMEND one STRIKE ana beto", "bad-value"),
    ("AMEND 1 STRIKE ana nobody", "unknown-student"),
    ("AMEND 1 STRIKE ana ana", "never-together"),
    ("AMEND 1 STRIKE ana dani", "never-together"),
    ("AMEND 1 STRIKE eva ana", "never-together"),
    ("AMEND 1 STRIKE ana", "usage"),
    ("AMEND 2 MARK ana late", "unknown-day"),
    ("AMEND 1 MARK ana sick", "bad-value"),
    ("AMEND 1 MARK nobody late", "unknown-student"),
    ("AMEND 1 MARK ana", "usage"),
    ("AMEND 1 SWAP ana beto", "usage"),
    ("AMEND 1", "usage"),
  )
  var class = one_closed_day()
  class.run("OPEN")
  expect class.refusal(request) == refusal
}

test "an amendment leaves an open day alone, and its reply has nothing of that day" {
  var class = one_closed_day()
  class.run("OPEN; HERE ana beto caro; PIN beto ana; PROPOSE; ANNOUNCE")
  class.now += 1h
  var untouched = copy class
  expect class.ask("AMEND 1 STRIKE beto caro")
    == "  Beto: present, with Ana\n  Caro: late, with Ana\nOK amended day 1"

  class.now += 1h
  untouched.now += 1h
  for request in ["PLAN", "BOARD", "LEAD ana", "CLOSE", "DAY 2"] {
    expect class.ask(request) == untouched.ask(request)
  }
}

import ./console { Classroom, with_no_minimum }

// Caro and Dani haven't come yet.
fn one_pair() -> Classroom {
  var class = Classroom("Ana Beto Caro Dani")
  class.run("OPEN; HERE ana beto; PROPOSE; ANNOUNCE")
  class
}

test "time in a draft isn't counted" {
  var class = Classroom("Ana Beto Caro Dani")
  class.run("OPEN; HERE ana beto caro dani; PROPOSE")
  class.now += 1h
  expect class.refusal("REVIEW") == "not-announced"
  class.run("SWAP beto dani; ANNOUNCE")
  class.now += 2h
  expect class.ask("REVIEW") == """
      Ana (lead) + Dani: 120 min, counts
      Beto + Caro (lead): 120 min, counts
    OK closing now would record 2 partnerships
    """
}

test "a partnership counts from 15 minutes on, even if it ends early" {
  var class = one_pair()
  (time, verdict) = each((15m - 1s, "14 min, too short to count"), (15m, "15 min, counts"))
  class.now += time
  class.run("LEFT beto")
  class.now += 3h
  expect class.ask("REVIEW").starts_with("  Ana (lead) + Beto: {verdict}\nOK")
}

test "time adds up across repairs, and the lead is whoever led longest" {
  var class = one_pair()
  for request in ["HERE caro", "LEFT ana", "HERE ana"] {
    class.now += 6m
    class.run(request)
  }

  class.now += 4m
  expect class.ask("REVIEW") == """
      Ana (lead) + Beto: 16 min, counts
      Ana (lead) + Caro: 10 min, too short to count
      Beto (lead) + Caro: 16 min, counts
    OK closing now would record 2 partnerships
    """
}

test "a clock that's set back takes away no time that was counted" {
  var class = one_pair()
  class.now += 20m
  class.run("SPARES 0")
  class.now -= 5h
  class.run("SPARES 0")
  class.now += 10m
  expect class.ask("REVIEW").contains(": 30 min")
}

test "naming the real lead covers the whole time of that group, and of no other" {
  var class = one_pair()
  class.now += 3h
  expect class.ask("LEAD beto") == "  desk 1: Beto (lead) + Ana\nOK Beto leads"
  class.run("HERE caro")
  class.now += 1h
  class.run("LEAD caro")
  expect class.ask("CLOSE") == """
      Ana + Beto (lead): 240 min, counts
      Ana + Caro (lead): 60 min, counts
      Beto + Caro (lead): 60 min, counts
    OK closed 2027-01-11, and recorded 3 partnerships
    """
}

test "students who traded partners by themselves are recorded as they really worked" {
  var class = one_pair()
  class.run("HERE caro dani")
  class.now += 1h
  class.run("LEFT caro dani; STRIKE beto ana; STRIKE caro dani; WORKED caro ana; WORKED beto dani")
  expect class.ask("CLOSE") == """
      Ana (lead) + Beto: 60 min, struck
      Ana + Caro (lead): 0 min, confirmed
      Beto (lead) + Dani: 0 min, confirmed
      Caro (lead) + Dani: 60 min, struck
    OK closed 2027-01-11, and recorded 2 partnerships
    """
  expect class.ask("HISTORY ana") == "  2027-01-11: with Caro\nOK Ana led on 0 of 1 day"
}

test "the latest correction wins" {
  var class = one_pair()
  class.run("WORKED ana beto; STRIKE ana beto")
  expect class.ask("REVIEW").ends_with(" 0 partnerships")
  class.run("WORKED ana beto")
  expect class.ask("REVIEW").ends_with(" 1 partnership")
}

test "a correction has to be possible" {
  var class = one_pair()
  expect class.refusal("WORKED ana caro") == "absent"
  expect class.refusal("WORKED ana beto ana") == "not-a-group"
  expect class.refusal("STRIKE ana caro") == "never-together"
  class.run("CANCEL; OPEN; HERE ana beto")
  expect class.refusal("WORKED ana beto") == "not-announced"
  expect class.refusal("LEAD ana") == "no-group"
}

// ## A lead who wouldn't be recorded

// Ana has led Beto and Caro since 08:00, and it's now 15:55.
fn trio_at_the_end_of_class() -> Classroom {
  var class = Classroom("Ana Beto Caro Dani")
  class.run("OPEN; HERE ana beto caro; PROPOSE; ANNOUNCE")
  class.now += 7h + 55m
  class
}

test "LEAD warns that whoever led longer is still recorded, and WORKED puts it right" {
  var class = trio_at_the_end_of_class()
  class.run("LEFT caro")
  expect class.ask("LEAD beto") == """
      desk 1: Beto (lead) + Ana
      still recorded: Ana (lead) + Beto: 475 min, counts
    OK Beto leads
    """
  class.run("WORKED beto ana; CLOSE")
  expect class.ask("DAY 1").contains("  Beto: present, with Ana, Caro (took the lead)\n")
}

test "LEAD warns of a partnership that would have no lead" {
  var class = trio_at_the_end_of_class()
  class.run("LEFT ana")
  expect class.ask("LEAD caro") == """
      desk 1: Caro (lead) + Beto
      still recorded: Beto + Caro: 475 min, counts
    OK Caro leads
    """
}

test "LEAD has no warning if it covers the whole day" {
  var class = trio_at_the_end_of_class()
  expect class.ask("LEAD beto") == "  desk 1: Beto (lead) + Ana + Caro\nOK Beto leads"
}

test "LEAD warns of an earlier WORKED each time, until it's struck" {
  var class = with_no_minimum("Ana Beto")
  class.run("OPEN; HERE ana beto; PROPOSE; ANNOUNCE; WORKED ana beto")
  warning = "  still recorded: Ana (lead) + Beto: 0 min, confirmed\nOK Beto leads"
  expect class.ask("LEAD beto") == "  desk 1: Beto (lead) + Ana\n{warning}"
  expect class.ask("LEAD beto") == warning
  class.run("STRIKE ana beto")
  expect class.ask("LEAD beto") == "OK Beto leads"
}

test "LEAD's warnings come between the desks and the flags" {
  var class = trio_at_the_end_of_class()
  class.run("PIN ana beto caro; HERE dani; WORKED ana beto caro")
  expect class.ask("LEAD caro") == """
      desk 1: Caro (lead) + Ana + Beto, pinned
      still recorded: Ana (lead) + Caro: 475 min, confirmed
      still recorded: Beto + Caro: 475 min, confirmed
      FLAGGED: Dani
    OK Caro leads
    """
}

test "a PIN that names another lead gives no warning, and WORKED's lead is recorded" {
  var class = with_no_minimum("Ana Beto")
  class.run("OPEN; HERE ana beto; PROPOSE; ANNOUNCE; WORKED ana beto")
  expect class.ask("PIN beto ana") == "  desk 1: Beto (lead) + Ana, pinned\nOK pinned"
  expect class.ask("CLOSE").starts_with("  Ana (lead) + Beto: 0 min, confirmed\n")
}

// ## A day that's left open

// Ana and Beto are announced at 08:00, and Caro joins them at 15:58. It's now 07:30 the next day.
fn left_open(class_ends: Str? = none) -> Classroom {
  var class = Classroom("Ana Beto Caro Dani")
  if class_ends is some(text) { class.end_class_at(text) }
  class.run("OPEN; HERE ana beto; PROPOSE; ANNOUNCE")
  class.now += 7h + 58m
  class.run("HERE caro")
  class.now += 15h + 32m
  class
}

test "a day that's left open stops counting at midnight" {
  var class = left_open()
  expect class.ask("CLOSE") == """
      Ana (lead) + Beto: 960 min, counts
      Ana (lead) + Caro: 482 min, counts
      Beto + Caro: 482 min, counts
    OK closed 2027-01-11, and recorded 3 partnerships
    """
}

test "a day that's left open stops counting when class ends" {
  var class = left_open(class_ends: "16:00")
  expect class.ask("CLOSE") == """
      Ana (lead) + Beto: 480 min, counts
      Ana (lead) + Caro: 2 min, too short to count
      Beto + Caro: 2 min, too short to count
    OK closed 2027-01-11, and recorded 1 partnership
    """
}

test "a day can be corrected after its clock has stopped, and the night counts for no lead" {
  var class = left_open(class_ends: "16:00")
  class.run("LEAD beto; WORKED caro ana")
  class.now += each(0h, 10h)
  expect class.ask("CLOSE") == """
      Ana (lead) + Beto: 480 min, counts
      Ana + Caro (lead): 2 min, confirmed
      Beto (lead) + Caro: 2 min, too short to count
    OK closed 2027-01-11, and recorded 2 partnerships
    """
}

test "a class that's announced once the usual one has ended counts until midnight" {
  (class_ends, minutes) =
    each(("16:00", 360), ("18:00", 360), ("00:00", 360), ("18:01", 1), ("23:59", 359))
  var class = Classroom("Ana Beto")
  class.end_class_at(class_ends)
  class.now += 10h
  class.run("OPEN; HERE ana beto; PROPOSE; ANNOUNCE")
  class.now += 14h
  expect class.ask("CLOSE").starts_with("  Ana (lead) + Beto: {minutes} min")
}

test "a day keeps the end of class that it was announced with" {
  var class = left_open(class_ends: "16:00")
  class.timing.class_ends = day.ClassEnd.read(each("12:00", "20:00", "none"))
  expect class.ask("CLOSE").starts_with("  Ana (lead) + Beto: 480 min")
}

test "a clock that has stopped isn't restarted by setting the machine's back" {
  var class = left_open()
  class.run("SPARES 0")
  class.now -= 12h
  class.run("SPARES 0")
  class.now += 1h
  expect class.ask("REVIEW").starts_with("  Ana (lead) + Beto: 960 min")
}

test "the clock stops at the first midnight after the announcement, whenever the day was opened" {
  var class = Classroom("Ana Beto")
  class.run("OPEN; HERE ana beto; PROPOSE")
  (delay, minutes) = each((15h + 59m, 1), (16h, 1440), (24h, 960))
  class.now += delay
  class.run("ANNOUNCE")
  class.now += 72h
  expect class.ask("REVIEW").starts_with("  Ana (lead) + Beto: {minutes} min")
}

fn as_an_earlier_version_saved_it(edit class: Classroom) {
  edit sheet = class.state.timesheet_to_edit()
  sheet.stops_at = none
}

test "a day that an earlier version left open stops too" {
  (class_ends, minutes) = each(("00:00", 960), ("16:00", 480), ("15:00", 478), ("07:00", 960))
  var class = left_open()
  as_an_earlier_version_saved_it(edit class)
  class.end_class_at(class_ends)
  class.run("SPARES 0")
  class.now += 48h
  expect class.ask("CLOSE").starts_with("  Ana (lead) + Beto: {minutes} min")
}

test "REVIEW stops an earlier version's day too, before any command has" {
  var class = left_open()
  as_an_earlier_version_saved_it(edit class)
  class.end_class_at("16:00")
  expect class.ask("REVIEW").starts_with("  Ana (lead) + Beto: 480 min")
}

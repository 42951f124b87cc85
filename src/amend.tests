// Puts closed days right with AMEND.
import random
import ./console { Classroom, one_closed_day, with_no_minimum }

test "a struck partnership is gone for both, and they keep their marks" {
  var class = one_closed_day()
  expect class.ask(each("AMEND 1 STRIKE ana beto", "amend 1 strike BETO Ana")) == """
      Ana: present, with Caro (took the lead)
      Beto: present, with Caro
    OK amended day 1
    """
  expect class.refusal("AMEND 1 STRIKE ana beto") == "never-together"

  class.run("WITHDRAW caro")
  expect class.ask("AMEND 1 STRIKE ana caro")
    == "  Ana: present\n  Caro: late, with Beto\nOK amended day 1"
  expect class.ask("HISTORY ana") == "OK Ana led on 0 of 0 days"
}

test "a student keeps the lead only through a partnership that they led" {
  var class = Classroom("Ana Beto Caro")
  class.run("OPEN; HERE ana beto caro; PROPOSE; ANNOUNCE; WORKED ana beto; WORKED caro ana; CLOSE")
  expect class.ask("AMEND 1 STRIKE ana beto")
    == "  Ana: present, with Caro\n  Beto: present\nOK amended day 1"
}

test "someone who wasn't there loses their partnerships for good" {
  mark = each("absent", "excused")
  var class = one_closed_day()
  expect class.ask("AMEND 1 MARK ana {mark}") == """
      Ana: {mark}
      Beto: present, with Caro
      Caro: late, with Beto
    OK amended day 1
    """
  expect class.ask("HISTORY ana") == "OK Ana led on 0 of 0 days"
  expect class.ask("AMEND 1 MARK ana present") == "  Ana: present\nOK amended day 1"
}

test "a mark can be changed, repeated, or given to someone who had none" {
  var class = one_closed_day()
  expect class.ask("AMEND 1 MARK ana LATE")
    == "  Ana: late, with Beto, Caro (took the lead)\nOK amended day 1"
  expect class.ask("AMEND 1 MARK ana late") == "OK amended day 1"
  expect class.ask("AMEND 1 MARK eva excused") == "  Eva: excused\nOK amended day 1"
  expect class.ask("DAYS")
    .starts_with("  day 1, 2027-01-11: 1 present, 2 late, 1 excused, 1 absent")
  expect class.ask("REGISTER").contains("  Eva: 0 present, 0 late, 1 excused, 0 absent\n")
}

test "two who were there can be given a partnership, even if they asked to stay apart" {
  var class = one_closed_day()
  class.run("AMEND 1 MARK ana absent; AMEND 1 MARK ana present; APART ana dani")
  class.run(each("REQUESTS", "AMEND 1 MARK dani excused"))
  expect class.ask("AMEND 1 WORKED dani ana")
    == "ERR absent: Dani isn't marked present or late that day"
  class.run("AMEND 1 MARK dani late")
  expect class.ask("AMEND 1 WORKED dani ana") == """
      Ana: present, with Dani
      Dani: late, with Ana (took the lead)
    OK amended day 1
    """
  expect class.ask("REQUESTS") == "  Ana and Dani\nOK 1 request"
}

test "a partnership's new lead replaces its old one" {
  var class = one_closed_day()
  class.run("AMEND 1 STRIKE ana beto")
  expect class.ask("AMEND 1 WORKED caro ana") == """
      Ana: present, with Caro
      Caro: late, with Ana, Beto (took the lead)
    OK amended day 1
    """

  // In a trio, neither of the others leads.
  expect class.ask("AMEND 1 WORKED beto caro ana") == """
      Ana: present, with Beto, Caro
      Beto: present, with Ana, Caro (took the lead)
      Caro: late, with Ana, Beto
    OK amended day 1
    """
}

test "an amendment has to be possible" {
  (request, refusal) = each(
    ("AMEND 0 STRIKE ana beto", "unknown-day"),
    ("AMEND 2 STRIKE ana beto", "unknown-day"),
    ("AMEND one STRIKE ana beto", "bad-value"),
    ("AMEND 1 STRIKE ana nobody", "unknown-student"),
    ("AMEND 1 STRIKE ana ana", "never-together"),
    ("AMEND 1 STRIKE ana dani", "never-together"),
    ("AMEND 1 STRIKE eva ana", "never-together"),
    ("AMEND 1 STRIKE ana", "usage"),
    ("AMEND 2 MARK ana late", "unknown-day"),
    ("AMEND 1 MARK ana sick", "bad-value"),
    ("AMEND 1 MARK nobody late", "unknown-student"),
    ("AMEND 1 MARK ana", "usage"),
    ("AMEND 1 WORKED ana ana", "not-a-group"),
    ("AMEND 1 WORKED ana beto ANA", "not-a-group"),
    ("AMEND 1 WORKED ana dani", "absent"),
    ("AMEND 1 WORKED beto ana eva", "absent"),
    ("AMEND 1 WORKED ana nobody", "unknown-student"),
    ("AMEND 1 WORKED ana", "usage"),
    ("AMEND 1 WORKED ana beto caro dani", "usage"),
    ("AMEND 1 SWAP ana beto", "usage"),
    ("AMEND 1", "usage"),
  )
  var class = one_closed_day()
  class.run("OPEN")
  expect class.refusal(request) == refusal
}

test "an amendment leaves an open day alone, and its reply has nothing of that day" {
  var class = one_closed_day()
  class.run("OPEN; HERE ana beto caro; PIN beto ana; PROPOSE; ANNOUNCE")
  class.now += 1h
  var untouched = copy class
  expect class.ask("AMEND 1 STRIKE beto caro")
    == "  Beto: present, with Ana\n  Caro: late, with Ana\nOK amended day 1"

  class.now += 1h
  untouched.now += 1h
  for request in ["PLAN", "BOARD", "LEAD ana", "CLOSE", "DAY 2"] {
    expect class.ask(request) == untouched.ask(request)
  }
}

// ## Later days

test "the next proposal uses an amendment, and the draft waits for it" {
  var class = with_no_minimum("Ana Beto Caro Dani")
  class.run("APART beto caro; APART ana dani; OPEN; HERE ana beto caro dani")
  class.run("PIN ana beto; PIN caro dani; PROPOSE; ANNOUNCE; CLOSE")
  class.now += 24h
  class.run("OPEN; HERE ana beto caro dani; PROPOSE")
  expect class.seating() == "Ana+Caro Beto+Dani"

  plan = class.ask("PLAN")
  class.run("AMEND 1 STRIKE ana beto; AMEND 1 STRIKE caro dani")
  class.run("AMEND 1 WORKED ana caro; AMEND 1 WORKED dani beto")
  expect class.ask("PLAN") == plan
  expect class.ask("PROPOSE")
    .starts_with("  desk 1: Beto (lead) + Ana\n  desk 2: Caro (lead) + Dani\nOK")
}

test "an amended day keeps its age in a repair" {
  day = each(1, 2)
  var class = with_no_minimum("Ana Beto Caro Dani Eva Fede")
  for _ in 0..6 { class.run("OPEN; HERE eva fede; PROPOSE; ANNOUNCE; CLOSE") }
  class.run("AMEND {day} MARK caro present; AMEND {day} MARK dani present")
  class.run("AMEND {day} WORKED caro dani")
  class.run("OPEN; HERE ana beto; PROPOSE; ANNOUNCE; HERE caro; HERE dani")
  if day == 1 {
    expect class.seating() == "Ana+Beto Caro+Dani"
  } else {
    expect class.seating() is "Ana+Dani Beto+Caro" | "Ana+Caro Beto+Dani"
  }
}

// One class corrects each day before closing it. The other amends it the same way, once they're all
// closed, and gives out other marks too.
test "an amended day affects later ones as if it had been closed that way" (seed: u64) {
  everyone = "Ana Beto Caro Dani Eva Fer Gabi"
  var rng = random.new(seed), corrected = with_no_minimum(everyone), amended = copy corrected
  var order = everyone.words().map(word => Text(word)), amendments = List<Text>()
  for day in 1..=1 + rng.below(8) {
    rng.shuffle(edit order)
    morning = "OPEN; HERE {order[..6].join(" ")}; PIN {order[..3].join(" ")}"
      + "; PIN {order[3..6].join(" ")}; PROPOSE; ANNOUNCE"
    corrected.run(morning)
    amended.run("{morning}; CLOSE")
    amendments.push("AMEND {day} MARK {order[6]} {if day % 2 == 0 { "late" } else { "excused" }}")

    var here = copy order[..6]
    for _ in 0..rng.below(6) {
      rng.shuffle(edit here)
      verb = if rng.below(2) == 0 { "STRIKE" } else { "WORKED" }
      request = "{verb} {here[..if verb == "STRIKE" { 2 } else { 2 + rng.below(2) }].join(" ")}"
      _ = corrected.ask(request)  // It's refused if they never met, and then so is the amendment.
      amendments.push("AMEND {day} {request}")
    }

    if rng.below(2) == 0 {
      for other in here[1..] { _ = corrected.ask("STRIKE {here[0]} {other}") }
      amendments.push("AMEND {day} MARK {here[0]} absent")
    }

    corrected.run("CLOSE")
  }

  for request in amendments { expect amended.refusal(request) is "" | "never-together" }

  rng.shuffle(edit order)
  next_day = ["OPEN", "HERE {order[..4].join(" ")}", "PROPOSE", "ANNOUNCE"]
    + order[4..].map(name => "HERE {name}")
  for request in order.map(name => "HISTORY {name}") + next_day {
    expect amended.ask(request) == corrected.ask(request)
  }

  expect amended.state.preferences() == corrected.state.preferences()
}

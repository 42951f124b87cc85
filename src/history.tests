import random
import ./console { Classroom }

test "closing records the partners and the lead, and the lead rotates" {
  var class = Classroom("Ana Beto Caro")
  for _ in 0..3 { class.hold_class("ana beto caro") }
  expect class.ask("HISTORY beto") == """
      2027-01-11: with Ana, Caro
      2027-01-12: with Ana, Caro (took the lead)
      2027-01-13: with Ana, Caro
    OK Beto led on 1 of 3 days
    """
  expect class.refusal("CLOSE") == "no-day"
}

test "eight students all meet before any two repeat" {
  everyone = "Ana Beto Caro Dani Eva Fer Gabi Hugo"
  var class = Classroom(everyone)
  for _ in 0..7 { class.hold_class(everyone) }
  for name in everyone.words() {
    days = class.state.history.entries.all().under(Name(name)).values()
    expect Set.of(days.flat_map(entry => entry.partners)).size == 7
  }
}

// Each pair needs one of each kind. However they've been paired so far, that leaves a way to give
// everyone someone new, until they've met all 15.
test "thirty students who share fifteen laptops have no repeat in fifteen days" {
  var rng = random.new(each(0..6)), class = Classroom(""), everyone = ""
  for i in 0..30 {
    class.run("ENROLL s{i} {1 + rng.below(5)} {if i < 15 { "yes" } else { "no" }}")
    everyone.add(" s{i}")
  }

  for _ in 0..15 { class.hold_class(everyone) }
  for name in everyone.words() {
    days = class.state.history.entries.all().under(Name(name)).values()
    expect Set.of(days.flat_map(entry => entry.partners)).size == 15
  }
}

test "a skill gap is better than a repeat, and the oldest repeat comes first" {
  var class = Classroom("")
  class.run("ENROLL Ana 1 yes; ENROLL Beto 5 yes; ENROLL Caro 5 yes; ENROLL Dani 1 yes")
  for _ in 0..5 { class.hold_class("ana beto caro dani") }
  days = class.state.history.entries.all().under(Name("Ana")).values()
  expect names.join(days.flat_map(entry => entry.partners)) == "Dani, Beto, Caro, Dani, Beto"
}

test "of two old repeats, the older is proposed" {
  (first, second, proposal) =
    each(("caro", "beto", "Ana+Caro Beto+Dani"), ("beto", "caro", "Ana+Beto Caro+Dani"))
  var class = Classroom("Ana Beto Caro Dani Eva Fer")
  class.run("APART beto caro; APART ana dani")
  class.hold_class("ana {first}")
  class.hold_class("ana {second}")
  for _ in 0..each(39, 118) { class.hold_class("eva fer") }
  class.run("OPEN; HERE ana beto caro dani; PROPOSE")
  expect class.seating() == proposal
}

// In each four, requests leave A a choice of B or C. A has worked with both as often, and on the
// same days but for one, which is longer ago for C.
test "through a course of 120 days, the older of two repeats is proposed" (seed: u64) {
  var rng = random.new(seed), class = Classroom(""), everyone = List<Text>()
  var corrections = List.filled(120, List<Text>()), expected = List<Text>()
  for four in 0..1 + rng.below(4) {
    var members = ["p", "q", "r", "s"].map(letter => "{letter}{four}")
    everyone.extend(members)
    for name in members { class.run("ENROLL {name} 3 yes") }
    rng.shuffle(edit members)
    [a, b, c, d] = members else panic("there are four")
    class.run("APART {a} {d}; APART {b} {c}")
    for other in everyone[..4 * four] {
      for name in members { class.run("APART {name} {other}") }
    }

    older = rng.below(119)
    newer = older + 1 + rng.below(min(3, 119 - older))
    corrections[older].push("WORKED {a} {c}")
    corrections[newer].push("WORKED {a} {b}")
    for _ in 0..rng.below(3) {
      day = rng.below(120)
      if day != older and day != newer { corrections[day].push("WORKED {a} {b}; WORKED {a} {c}") }
    }

    expected.append([[a, c].sorted().join("+"), [b, d].sorted().join("+")])
  }

  for requests in corrections {
    class.run("OPEN; PROPOSE; ANNOUNCE")
    for request in requests { class.run("HERE {everyone.join(" ")}; {request}") }
    class.run("CLOSE")
  }

  class.run("OPEN; HERE {everyone.join(" ")}; PROPOSE")
  expect class.seating() == expected.sorted().join(" ")
}

test "a partnership that didn't take place has no effect on the next day" {
  morning = "OPEN; HERE ana beto caro dani; PROPOSE"
  var class = Classroom("Ana Beto Caro Dani")
  class.run(morning)
  first_proposal = class.state.room.groups

  (before, time, after) = each(
    ("PLAN", 4h, "CANCEL"),
    ("ANNOUNCE", 4h, "CANCEL"),
    ("PLAN", 4h, "ANNOUNCE; CLOSE"),
    ("ANNOUNCE", 14m, "CLOSE"),
    ("ANNOUNCE; LEFT ana beto caro", 4h, "CLOSE"),
  )
  class.run(before)
  class.now += time
  class.run("{after}; {morning}")
  expect class.state.room.groups == first_proposal
  expect class.state.history.entries.all().values().all(day => day.partners.is_empty())
  expect class.ask("HISTORY {each("Ana", "Beto", "Caro", "Dani")}").ends_with(" 0 of 0 days")
}

test "a day that wasn't announced can't be closed" {
  var class = Classroom("Ana Beto")
  class.run("OPEN; HERE ana beto; PROPOSE")
  expect class.refusal("CLOSE") == "not-announced"
}

test "a repair avoids repeats too" {
  var class = Classroom("Ana Beto Caro Dani Eva Fer")
  class.hold_class("ana eva fer")
  class.run("OPEN; HERE ana beto caro dani; PROPOSE; ANNOUNCE; HERE eva")
  expect class.seating() == "Ana+Beto Caro+Dani+Eva"
  class.run("HERE fer")
  expect class.seating() == "Ana+Beto Caro+Eva Dani+Fer"
}

test "a day on which an earlier version recorded nobody is undated" {
  var class = Classroom("Ana Beto")
  class.state.history.days_closed = 1
  class.hold_class("ana")
  expect class.ask("DAYS") == """
      day 1, undated: 0 present, 0 late, 0 excused, 0 absent
      day 2, 2027-01-11: 1 present, 0 late, 0 excused, 1 absent
    OK 2 days
    """
  class.run("AMEND 1 MARK ana present; AMEND 1 MARK beto late; AMEND 1 WORKED beto ana")
  expect class.ask("HISTORY ana") == "  undated: with Beto\nOK Ana led on 0 of 1 day"
}

test "closing records who led each partnership" {
  var class = Classroom("Ana Beto Caro")
  class.run("OPEN; HERE ana beto caro; PROPOSE; ANNOUNCE; WORKED ana beto; WORKED caro ana; CLOSE")
  entries = class.state.history.entries.all().values()
  expect entries.map(entry => names.join(entry.followers)) == ["Beto", "", "Ana"]
}

test "whoever took the lead on an earlier version's day led all of their partners" {
  led = each(false, true)
  partners: List<Name> = [Name("Beto"), Name("Caro")]
  date = time.Date { year: 2027, month: 1, day: 11 }
  expect Entry.upgrade(EntryV1 { date, partners, led })
    == Entry { date, mark: :present, partners, followers: if led { partners } else { [] } }
}

import ./console { Classroom }

// Caro and Dani haven't come yet.
fn one_pair() -> Classroom {
  var class = Classroom("Ana Beto Caro Dani")
  class.run("OPEN; HERE ana beto; PROPOSE; ANNOUNCE")
  class
}

test "time in a draft isn't counted" {
  var class = Classroom("Ana Beto Caro Dani")
  class.run("OPEN; HERE ana beto caro dani; PROPOSE")
  class.now += 1h
  expect class.refusal("REVIEW") == "not-announced"
  class.run("SWAP beto dani; ANNOUNCE")
  class.now += 2h
  expect class.ask("REVIEW") == """
      Ana (lead) + Dani: 120 min, counts
      Beto + Caro (lead): 120 min, counts
    OK closing now would record 2 partnerships
    """
}

test "a partnership counts from 15 minutes on, even if it ends early" {
  var class = one_pair()
  (time, verdict) = each((15m - 1s, "14 min, too short to count"), (15m, "15 min, counts"))
  class.now += time
  class.run("LEFT beto")
  class.now += 3h
  expect class.ask("REVIEW").starts_with("  Ana (lead) + Beto: {verdict}\nOK")
}

test "time adds up across repairs, and the lead is whoever led longest" {
  var class = one_pair()
  for request in ["HERE caro", "LEFT ana", "HERE ana"] {
    class.now += 6m
    class.run(request)
  }

  class.now += 4m
  expect class.ask("REVIEW") == """
      Ana (lead) + Beto: 16 min, counts
      Ana (lead) + Caro: 10 min, too short to count
      Beto (lead) + Caro: 16 min, counts
    OK closing now would record 2 partnerships
    """
}

test "a clock that's set back takes away no time that was counted" {
  var class = one_pair()
  class.now += 20m
  class.run("SPARES 0")
  class.now -= 5h
  class.run("SPARES 0")
  class.now += 10m
  expect class.ask("REVIEW").contains(": 30 min")
}

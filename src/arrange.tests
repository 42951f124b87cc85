import ./console { Classroom, three_pairs, with_no_minimum }

test "a pin pairs up the partners it leaves, and outlasts a new proposal" {
  var class = three_pairs()
  expect class.ask("PIN fer ana") == """
      desk 1: Beto (lead) + Eva
      desk 3: Fer (lead) + Ana, pinned
    OK pinned
    """
  expect class.ask("PROPOSE").contains("desk 3: Fer (lead) + Ana, pinned")
  class.run("UNPIN ana; PROPOSE")
  expect class.seating() == "Ana+Beto Caro+Dani Eva+Fer"
}

test "a pin during the roll call groups nobody else, and no latecomer joins it" {
  var class = Classroom("Ana Beto Caro Dani")
  class.run("OPEN; HERE ana beto caro dani; PIN ana dani")
  expect class.seating() == "Ana+Dani Beto Caro"
  class.run("LEFT beto caro; PROPOSE; HERE caro")
  expect class.seating() == "Ana+Dani Caro"
  class.run("PIN ana dani caro")
  expect class.seating() == "Ana+Caro+Dani"
}

test "a pin takes a spare from a group that isn't pinned" {
  var class = three_pairs()
  class.run("SPARES 1; LAPTOP eva no; PIN beto dani")
  expect class.seating() == "Ana+Eva Beto+Dani Caro+Fer"
  expect class.refusal("PIN eva fer") == "no-laptop"
}

test "a swap changes just those two places" {
  var class = three_pairs()
  expect class.ask("SWAP beto fer") == """
      desk 1: Ana (lead) + Fer
      desk 3: Eva (lead) + Beto
    OK swapped
    """
}

test "a swap hands over the lead and the pin, and a new proposal keeps only the pinned side" {
  var class = with_no_minimum("Ana Beto Caro Dani")
  class.run("OPEN; HERE ana beto caro dani; PIN ana beto; PROPOSE")
  expect class.ask("SWAP ana dani") == """
      desk 1: Dani (lead) + Beto, pinned
      desk 2: Caro (lead) + Ana
    OK swapped
    """
  expect class.ask("PROPOSE")
    .starts_with("  desk 1: Dani (lead) + Beto, pinned\n  desk 2: Ana (lead) + Caro\nOK draft")
}

test "a flagged student can be swapped in" {
  var class = three_pairs()
  class.run("APART gabi ana; APART gabi caro; APART gabi eva; HERE gabi; SWAP gabi ana")
  expect class.seating() == "Ana+Caro+Dani Beto+Gabi Eva+Fer"
}

test "not even the instructor can break a rule" {
  var class = three_pairs()
  class.run("APART ana dani")
  (request, refusal) = each(
    ("PIN ana dani", "kept-apart"),
    ("PIN dani eva ana", "kept-apart"),
    ("SWAP beto dani", "kept-apart"),
    ("PIN beto fer", "no-laptop"),
    ("SWAP ana fer", "no-laptop"),
    ("PIN ana gabi", "absent"),
    ("SWAP ana gabi", "absent"),
    ("PIN ana ana", "not-a-group"),
    ("PIN ana beto caro eva", "usage"),
    ("SWAP ana beto", "nothing-to-swap"),
  )
  expect class.refusal(request) == refusal
}

import random
import ./console { Classroom, three_pairs, with_no_minimum }
import ./names
import ./seating

test "a latecomer joins the pair that suits them, until another comes" {
  var class = three_pairs()
  expect class.ask("HERE gabi") == "  desk 2: Caro (lead) + Dani + Gabi\nOK 7 here"
  expect class.ask("HERE hugo") == """
      desk 2: Caro (lead) + Dani
      desk 4: Gabi (lead) + Hugo
    OK 8 here
    """
}

test "two who come together disturb nobody" {
  var class = three_pairs()
  expect class.ask("HERE gabi hugo") == "  desk 4: Gabi (lead) + Hugo\nOK 8 here"
}

test "someone whose partner leaves joins a pair" {
  var class = three_pairs()
  expect class.ask("LEFT ana") == """
      desk 2: Caro (lead) + Dani + Beto
      desk 1 is free
    OK 5 here
    """
}

test "two who lose their partners pair up only if they have a laptop" {
  var class = three_pairs()
  (requests, seating) = each(
    ("LEFT ana fer", "Beto+Eva Caro+Dani"),
    ("LEFT ana eva", "Beto+Caro+Dani Fer"),
    ("SPARES 1; LEFT ana eva", "Beto+Fer Caro+Dani"),
    ("LEFT ana eva; SPARES 1", "Beto+Fer Caro+Dani"),
  )
  class.run(requests)
  expect class.seating() == seating
}

test "a latecomer who fits nowhere is flagged, and seated as soon as there's a way" {
  var class = three_pairs()
  class.run("APART gabi ana; APART gabi caro; APART gabi eva")
  expect class.ask("HERE gabi") == "  FLAGGED: Gabi\nOK 7 here"
  (request, seating) = each(
    ("HERE hugo", "Ana+Beto Caro+Dani Eva+Fer Gabi+Hugo"),
    ("LEFT eva", "Ana+Beto Caro+Dani Fer+Gabi"),
    ("ALLOW ana gabi", "Ana+Beto+Gabi Caro+Dani Eva+Fer"),
  )
  class.run(request)
  expect class.seating() == seating
}

test "a pair who ask to stay apart trade partners with one other pair" {
  var class = three_pairs()
  class.run("APART caro dani")
  expect class.seating() == "Ana+Dani Beto+Caro Eva+Fer"
}

test "a pair whose only laptop dies join other pairs" {
  var class = three_pairs()
  class.run("LAPTOP caro no")
  expect class.seating() == "Ana+Beto+Caro Dani+Eva+Fer"
}

test "SPARES takes a spare back from the highest desk, and from a pinned group last" {
  var class = with_no_minimum("")
  for name in "Ana Beto Caro Dani Eva Fede".words() { class.run("ENROLL {name} 3 no") }
  class.run("SPARES 3; OPEN; HERE ana beto caro dani eva fede")
  class.run("PIN ana beto; PIN caro dani; PIN eva fede; PROPOSE; UNPIN ana; UNPIN caro; ANNOUNCE")
  expect class.ask("SPARES 2") == """
      desk 1: Ana (lead) + Beto + Caro, on a spare laptop
      desk 2 is free
      FLAGGED: Dani
    OK 2 spare laptops
    """
  expect class.ask("SPARES 1") == """
      desk 1 is free
      FLAGGED: Ana, Beto, Caro, Dani
    OK 1 spare laptop
    """
}

test "a new request moves whoever is named second, even from a pinned trio" {
  var class = with_no_minimum("Ana Beto Caro Dani Eva")
  class.run("OPEN; HERE ana beto caro dani eva; PIN ana beto caro; PROPOSE; ANNOUNCE")
  expect class.ask("APART caro ana") == """
      desk 1: Beto (lead) + Caro, pinned
      desk 2: Dani (lead) + Eva + Ana
    OK they'll stay apart
    """
}

test "a trio gives up its latecomer, though the lead has changed since they came" {
  var class = three_pairs()
  class.run("ANNOUNCE; HERE gabi; LEAD gabi; LEAD caro; HERE hugo")
  expect class.seating() == "Ana+Beto Caro+Dani Eva+Fer Gabi+Hugo"
}

test "whatever happens to a trio in between, it gives up whoever joined it last" (seed: u64) {
  var rng = random.new(seed), class = Classroom("A B C D E F")
  for _ in 0..rng.below(3) { class.hold_class("A B") }
  class.run("OPEN; HERE A B E F; PIN E F; PROPOSE; ANNOUNCE; SPARES 2; HERE C")
  for _ in 0..rng.below(6) {
    var order = ["A", "B", "C"]
    rng.shuffle(edit order)
    name = order[0]
    requests: List<Text> = [
      "LEAD {name}",
      "PIN {order.join(" ")}; UNPIN {name}",
      "LAPTOP {name} no",
      "UPDATE {name} {1 + rng.below(5)} yes",
      "LEFT C; HERE C",
      "LEFT C; PIN A B; HERE C; PIN {order.join(" ")}; UNPIN {name}",
      "SWAP {name} E; SWAP {name} E",
    ]
    class.run(requests[rng.below(requests.size)])
  }

  class.run("HERE D")
  expect class.seating() == "A+B C+D E+F"
}

test "the rest of a trio get the spare that another group frees, whoever is named first" {
  var class = Classroom("Ana Fer")
  for name in "Beto Caro Dani Eva Gabi".words() { class.run("ENROLL {name} 3 no") }
  class.run("SPARES 1; OPEN; HERE ana beto caro dani eva fer gabi; PIN ana beto caro; PIN dani eva")
  class.run("PROPOSE; ANNOUNCE")
  class.run(each("LEFT dani ana", "LEFT ana dani", "PIN dani ana", "PIN ana dani"))
  expect class.ask("PLAN").contains("desk 1: Beto (lead) + Caro, on a spare laptop, pinned\n")
}

test "in a room that's short of laptops, the order of a LEFT's names never matters" (seed: u64) {
  var rng = random.new(seed), class = Classroom(""), everyone = copy seating.students
  for name in everyone {
    class.run("ENROLL {name} 3 {if name < "D" { "yes" } else { "no" }}")
  }

  class.run("SPARES 1; OPEN; HERE {everyone.join(" ")}; PROPOSE; ANNOUNCE")
  for group in copy class.state.room.groups {
    if rng.below(2) == 0 { class.run("PIN {names.join(group.members, " ")}") }
  }

  rng.shuffle(edit everyone)
  leavers = everyone[..2 + rng.below(4)]
  var twin = copy class
  expect class.ask("LEFT {leavers.join(" ")}") == twin.ask("LEFT {leavers.reversed().join(" ")}")
}

// ## Whom a trio gives up

test "a latecomer leaves the morning's pair together, though they're a repeat" {
  var class = Classroom("Ana Beto Caro Dani")
  class.hold_class("ana beto")
  class.run("OPEN; HERE ana beto; PROPOSE; ANNOUNCE; HERE caro")
  expect class.ask("HERE dani") == """
      desk 1: Beto (lead) + Ana
      desk 2: Caro (lead) + Dani
    OK 4 here
    """
}

test "the morning's pair is parted if the latecomers have asked to stay apart" {
  var class = Classroom("Ana Beto Caro Dani")
  class.hold_class("ana beto")
  class.run("APART caro dani; OPEN; HERE ana beto; PROPOSE; ANNOUNCE; HERE caro; HERE dani")
  expect class.seating() == "Ana+Dani Beto+Caro"
}

test "two latecomers aren't paired again within five closed days" {
  (days_since, first_desk) =
    each((0, "Ana (lead) + Caro"), (4, "Ana (lead) + Caro"), (5, "Ana (lead) + Beto"))
  var class = Classroom("Ana Beto Caro Dani")
  class.hold_class("caro dani")
  for _ in 0..days_since { class.hold_class() }
  class.run("OPEN; HERE ana beto; PROPOSE; ANNOUNCE; HERE caro")
  expect class.ask("HERE dani").starts_with("  desk 1: {first_desk}\n")
}

test "if every partner is a recent one, the morning's pair stays together" {
  var class = Classroom("Ana Beto Caro Dani")
  for present in ["ana beto dani", "caro dani", "caro dani"] { class.hold_class(present) }
  class.run("OPEN; HERE ana beto; PROPOSE; ANNOUNCE; HERE caro; HERE dani")
  expect class.seating() == "Ana+Beto Caro+Dani"
}

test "a trio that began together gives up whoever ends a repeat" {
  var class = Classroom("Ana Beto Caro Dani")
  class.hold_class("ana beto")
  class.run("OPEN; HERE ana beto caro; PROPOSE; ANNOUNCE; HERE dani")
  expect class.seating() == "Ana+Dani Beto+Caro"
}

test "a partner comes from another trio, if that parts no pair" {
  var class = Classroom("A B C D E F G")
  class.hold_class("A B")
  class.run("APART C G; OPEN; HERE A B D E F; PIN D E F; PROPOSE; ANNOUNCE; HERE C; UNPIN D")
  class.run("HERE G")
  expect class.seating() == "A+B+C D+E F+G"
}

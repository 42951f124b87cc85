import ./console { Classroom, three_pairs }

test "a draft isn't on the board, and nor is a day that has ended" {
  var class = three_pairs()
  expect class.ask("BOARD") == "OK no groups are announced"
  class.run("ANNOUNCE; CANCEL")
  expect class.ask("BOARD") == "OK no groups are announced"
}

test "the board follows repairs, and shows no pins or reasons" {
  var class = three_pairs()
  class.run("PIN fer eva; APART gabi ana; APART gabi caro")
  expect class.ask("ANNOUNCE") == class.ask("BOARD")
  class.run("HERE gabi")
  expect class.ask("BOARD") == """
      desk 1: Ana (lead) + Beto
      desk 2: Caro (lead) + Dani
      desk 3: Fer (lead) + Eva
      please see the instructor: Gabi
    OK groups for 2027-01-11
    """
  class.run("HERE hugo")
  expect class.ask("BOARD").ends_with("desk 4: Gabi (lead) + Hugo\nOK groups for 2027-01-11")
}

test "the reply to ANNOUNCE is just the board, whatever the reason for a flag" {
  var class = Classroom("A B C")
  reason = each("APART A C", "APART C A; APART C B", "PIN A B")
  class.run("OPEN; HERE A B C; {reason}; PROPOSE")
  expect class.ask("ANNOUNCE") == """
      desk 1: A (lead) + B
      please see the instructor: C
    OK groups for 2027-01-11
    """
}

test "the announcement comes after a proposal, and rules out another" {
  var class = three_pairs()
  class.run("ANNOUNCE")
  expect class.refusal(each("PROPOSE", "ANNOUNCE")) == "announced"
  class.run("CANCEL; OPEN; HERE ana beto")
  expect class.refusal("ANNOUNCE") == "no-proposal"
}

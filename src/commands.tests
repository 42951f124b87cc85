import ./console { Classroom }

// ## Roll call

test "the roll call shows who is here and who has no laptop" {
  var class = Classroom("Ana Beto Caro Dani")
  expect class.refusal("HERE ana") == "no-day"
  expect class.ask("OPEN") == "OK roll call for 2027-01-11"
  expect class.refusal("OPEN") == "still-open"
  expect class.ask("HERE caro ANA beto ana") == "OK 3 here"
  expect class.ask("LEFT beto") == "OK 2 here"
  expect class.refusal("LAPTOP beto no") == "absent"
  class.run("LAPTOP caro no; HERE caro")
  expect class.ask("PLAN") == """
      here: Ana, Caro
      no laptop: Caro
      absent: Beto, Dani
    OK roll call for 2027-01-11: 2 here, 0 of 0 spares free
    """
}

test "one misspelled name refuses the whole line" {
  var class = Classroom("Ana Beto")
  class.run("OPEN")
  expect class.ask("HERE ana veto") == "ERR unknown-student: veto isn't on the roster"
  expect class.ask("HERE \u{1b}[2J") == "ERR bad-value: expected a name"
  expect class.state.room.present.is_empty()
}

test "requests and spares outlast the day, but attendance and a forgotten laptop don't" {
  var class = Classroom("Ana Beto")
  class.run("OPEN; HERE ana beto; LAPTOP ana no; APART beto ana; APART ana beto; SPARES 2")
  class.run("CANCEL; OPEN; HERE ana")
  expect class.ask("PLAN") == """
      here: Ana
      absent: Beto
    OK roll call for 2027-01-11: 1 here, 2 of 2 spares free
    """
  expect class.ask("REQUESTS") == "  Beto and Ana\nOK 1 request"
  class.run("ALLOW ana beto")
  expect class.ask("REQUESTS") == "OK 0 requests"
  expect class.refusal("APART ana ANA") == "not-a-group"
  expect class.refusal("SPARES -1") == "bad-value"
}

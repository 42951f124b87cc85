// Each test takes from an open day what an earlier version wouldn't have saved. The stop's test is
// in timesheet.tests, which alone can clear it, and test/upgrade.sh has real folders.
import ./console { Classroom }
import ./day { Day }

test "on a day that an earlier version left open, those who had come are present" {
  var class = Classroom("Ana Beto Caro Dani")
  class.run("OPEN; HERE ana; PROPOSE; ANNOUNCE; HERE beto; LEFT ana")
  class.state.today = class.state.today.map(today => Day { ..today, roll: none })
  class.run("HERE caro; ENROLL Eva 3 yes; CLOSE")
  expect class.ask("DAY 1") == """
      Ana: present
      Beto: present
      Caro: late
      Dani: absent
    OK day 1, 2027-01-11
    """
}

test "on such a day, only someone who is here and differs from the roster has had a LAPTOP" {
  var class = Classroom("Ana Beto Caro")
  class.run("OPEN; HERE ana beto caro; LAPTOP ana no; LAPTOP beto no; LEFT beto")
  class.state.today = class.state.today.map(today => Day { ..today, laptops: none })
  class.run("LEFT ana; HERE ana beto")
  expect class.ask("PLAN").contains("  no laptop: Ana\n")
}

// These tests break each rule in `State.rules` on purpose, which the commands never do.
import ./console { Classroom }

fn is_allowed(before: State, after: State) -> Bool {
  var tx = saved_state.fake_tx("", Moment.epoch())
  saved_state.run_rules(before, after, edit tx)
  tx.broken_rule is none
}

test "the history keeps its days, and gains one only as an announced day ends" {
  var class = Classroom("Ana Beto")
  class.run("OPEN; HERE ana beto; PROPOSE")
  draft = copy class.state
  class.run("ANNOUNCE")
  announced = copy class.state
  class.now += 1h
  class.run("CLOSE")
  closed = copy class.state

  expect is_allowed(announced, closed)
  expect not is_allowed(draft, closed)
  expect not is_allowed(announced, State { ..copy announced, history: copy closed.history })
  expect not is_allowed(closed, State { ..copy closed, history: History() })

  class.run("AMEND 1 STRIKE ana beto")
  expect is_allowed(closed, class.state)
}

test "a closed day loses a name only as the roster changes it for the one that takes its place" {
  var closed = Classroom("Ana Beto")
  closed.run("OPEN; HERE ana beto; PROPOSE; ANNOUNCE; CLOSE; ENROLL Eva 3 yes")
  var renamed = copy closed
  renamed.run("RENAME ana Zoe")
  expect is_allowed(closed.state, renamed.state)

  // Each of these gives Ana's day to another name, but doesn't rename her.
  (requests, heir) = each(("ROSTER", "Zoe"), ("ENROLL Zoe 3 yes", "Zoe"), ("WITHDRAW ana", "Eva"))
  var moved = copy closed
  moved.run(requests)
  moved.state.history.rename(Renaming { former: Name("Ana"), current: Name(heir) })
  expect not is_allowed(closed.state, moved.state)
}

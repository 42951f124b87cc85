// These tests break each rule in `State.rules` on purpose, which the commands never do.
import ./console { Classroom }

fn is_allowed(before: State, after: State) -> Bool {
  var tx = saved_state.fake_tx("", Moment.epoch())
  saved_state.run_rules(before, after, edit tx)
  tx.broken_rule is none
}

test "the history keeps its days, and gains one only as an announced day ends" {
  var class = Classroom("Ana Beto")
  class.run("OPEN; HERE ana beto; PROPOSE")
  draft = copy class.state
  class.run("ANNOUNCE")
  announced = copy class.state
  class.now += 1h
  class.run("CLOSE")
  closed = copy class.state

  expect is_allowed(announced, closed)
  expect not is_allowed(draft, closed)
  expect not is_allowed(announced, State { ..copy announced, history: copy closed.history })
  expect not is_allowed(closed, State { ..copy closed, history: History() })

  class.run("AMEND 1 STRIKE ana beto")
  expect is_allowed(closed, class.state)
}

// The announcement, which anyone may read.
import ./names
import ./reply { Reply }
import ./state { State }

// It gives no reason for a flag, since that could reveal a request to stay apart.
pub fn announcement(state: State) -> Reply {
  // Once the day is announced, it has a line for each group, and one more if anyone is flagged.
  spec is_announced = state.today?.is_announced() == true
  claim if is_announced {
    every group in state.room.groups { result.lines.has(group.line()) }
  }

  claim result.lines.size
    == if is_announced { state.room.groups.size + min(state.room.unseated().size, 1) } else { 0 }

  if state.today is some(today) and today.is_announced() {
    var lines = state.room.groups_by_desk().map(group => group.line())
    flagged = state.room.unseated()
    if not flagged.is_empty() {
      lines.push("please see the instructor: {names.join(flagged)}")
    }

    return Reply { lines, summary: "groups for {today.date}" }
  }

  Reply { summary: "no groups are announced" }
}

// The same seating is announced in the same words, whatever requests or skills lie behind it.
pub proof fn announcement_hides_requests(a: State, b: State) {
  require identical(a.today, b.today)
  require identical(a.room.present, b.room.present), a.room.groups == b.room.groups

  claim announcement(a) == announcement(b)
}

// The instructor's commands. Each edits a draft of the State, which is discarded if the command is
// refused, so a command doesn't have to undo its earlier edits.
import ./protocol { Command }
import ./reply { Reply }
import ./state { State }

pub fn run(edit state: State, command: Command) -> Reply {
  match command {
    :enroll(student) => {
      state.roster.enroll(student)
      Reply { summary: "enrolled {student.name}" }
    }
  }
}

// Why a request was refused. A refused request changes nothing.
import ./names { Name }

pub type Refusal =
  | unknown_command
  | usage(Text)
  | bad_value(expected: Text)
  | full(limit: Int, things: Text)
  | already_enrolled(Name)

// The reply has a fixed word for scripts, and then a sentence for people.
pub fn Refusal.reply(self) -> Text {
  explanation: Text = match self {
    :unknown_command => "unknown-command: try HELP"
    :usage(usage) => "usage: {usage}"
    :bad_value(expected) => "bad-value: expected {expected}"
    :full(limit, things) => "full: there's only room for {limit} {things}"
    :already_enrolled(name) => "already-enrolled: {name} is on the roster"
  }

  "ERR {explanation}\n"
}

// Why a request was refused. A refused request changes nothing.
import time
import ./names { Name }

pub type Refusal =
  | unknown_command
  | usage(Text)
  | bad_value(expected: Text)
  | not_signed_in
  | wrong_token
  | too_many_tries
  | full(limit: Int, things: Text)
  | already_enrolled(Name)
  | absent(Name)
  | not_a_group
  | kept_apart
  | no_request
  | no_laptop
  | unknown_student(Name)
  | no_day
  | still_open(time.Date)
  | no_group(Name)
  | nothing_to_swap
  | no_proposal
  | announced
  | not_announced
  | never_together
  | unknown_day(number: Int)
  | not_partners
  | not_attended(Name)
  | name_taken(Name)

// The reply has a fixed word for scripts, and then a sentence for people.
pub fn Refusal.reply(self) -> Text {
  explanation: Text = match self {
    :unknown_command => "unknown-command: try HELP"
    :usage(usage) => "usage: {usage}"
    :bad_value(expected) => "bad-value: expected {expected}"
    :not_signed_in => "not-signed-in: only the instructor may do that, so LOGIN first"
    :wrong_token => "wrong-token: that isn't the instructor's token"
    :too_many_tries => "too-many-tries: wait a while before you LOGIN again"
    :full(limit, things) => "full: there's only room for {limit} {things}"
    :already_enrolled(name) => "already-enrolled: {name} is on the roster"
    :absent(name) => "absent: {name} isn't here"
    :not_a_group => "not-a-group: name each student only once"
    :kept_apart => "kept-apart: that would go against a request to stay apart"
    :no_request => "no-request: those two haven't asked to stay apart"
    :no_laptop => "no-laptop: that would leave a group without a laptop"
    :unknown_student(name) => "unknown-student: {name} isn't on the roster"
    :no_day => "no-day: OPEN the day first"
    :still_open(date) => "still-open: CLOSE or CANCEL {date} first"
    :no_group(name) => "no-group: {name} isn't in a group"
    :nothing_to_swap => "nothing-to-swap: they're in the same group, or neither is in one"
    :no_proposal => "no-proposal: PROPOSE the groups first"
    :announced => "announced: the groups are announced, but you can still PIN or SWAP"
    :not_announced => "not-announced: ANNOUNCE the groups first, or CANCEL the day"
    :never_together => "never-together: those two haven't shared a group today"
    :unknown_day(number) => "unknown-day: there's no closed day {number}"
    :not_partners => "never-together: that day has no partnership of those two"
    :not_attended(name) => "absent: {name} isn't marked present or late that day"
    :name_taken(name) => "name-taken: another student, enrolled or withdrawn, is called {name}"
  }

  "ERR {explanation}\n"
}

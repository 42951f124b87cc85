// Helpers that run the instructor's requests on a State, with no server.
import time
import ./board
import ./commands
import ./day { ClassEnd, Timing }
import ./names
import ./protocol
import ./queries
import ./state { State }

pub data Classroom {
  state: State = State {},
  now: Moment = time.Date { year: 2027, month: 1, day: 11 }.start_of_day() + 13h,
  timing: Timing = Timing { min_time: 15m, class_ends: none },
}

// Enrolls students who have the same skill and bring a laptop.
pub fn Classroom.new(students: Str) -> Classroom {
  var class = Classroom {}
  for name in students.words() { class.run("ENROLL {name} 3 yes") }
  class
}

// The same, as if the server were started with `--min-minutes 0`.
pub fn with_no_minimum(students: Str) -> Classroom {
  var class = Classroom(students)
  class.timing.min_time = 0s
  class
}

// Day 1 is closed. Ana led Beto, and Caro who came late. Dani left before the announcement, and Eva
// was enrolled after it.
pub fn one_closed_day() -> Classroom {
  var class = with_no_minimum("Ana Beto Caro Dani")
  class.run("OPEN; HERE ana beto dani; LEFT dani; PROPOSE; ANNOUNCE; HERE caro")
  class.run("ENROLL Eva 3 yes; CLOSE")
  class
}

// As if the server were started with `--class-ends`.
pub fn Classroom.end_class_at(edit self, text: Str) {
  @timing.class_ends = ClassEnd.read(text) else panic("it's a time of day")
}

// Returns the reply.
pub fn Classroom.ask(edit self, request: Str) -> Text {
  reply = {
    match protocol.parse(request) {
      :board => board.announcement(@state).render()
      :query(query) => queries.run(@state, query, @now, @timing).render()
      :command(command) => {
        var draft = copy @state
        accepted = commands.run(edit draft, command, @now, @timing)
        @state = draft
        accepted.render()
      }
      :help => protocol.help().render()
      // These only affect a connection, so main.tests covers them.
      :quit | :login(_) => "OK there's no connection"
    }
  } catch refusal {
    refusal.reply()
  }

  reply.trim_end()
}

// Runs requests that are separated by semicolons, and expects each to succeed.
pub fn Classroom.run(edit self, requests: Str) {
  for request in requests.split(';') { expect @refusal(request) == "" }
}

// Closes a day on which just these students, if any, worked together, and waits for the next.
pub fn Classroom.hold_class(edit self, present: Str = "") {
  @run(if present.is_empty() { "OPEN" } else { "OPEN; HERE {present}" })
  @run("PROPOSE; ANNOUNCE")
  @now += 4h
  @run("CLOSE")
  @now += 20h
}

// Returns the word that a request is refused with, or "" if it succeeds.
pub fn Classroom.refusal(edit self, request: Str) -> Text { refusal_in(@ask(request)) }

pub fn refusal_in(reply: Str) -> Text { (reply.strip_prefix("ERR ") else "").cut(':').0 }

// Returns the groups and the flagged students in alphabetical order, as in "Ana+Beto Caro".
pub fn Classroom.seating(self) -> Text {
  groups = @state.room.groups.map(group => names.join(group.members.sorted(), "+"))
  (groups + @state.room.unseated().map(name => Text(name))).sorted().join(" ")
}

// Gabi and Hugo haven't come yet.
pub fn three_pairs() -> Classroom {
  var class = Classroom("Gabi Hugo")
  class.run("ENROLL Ana 1 yes; ENROLL Beto 1 no; ENROLL Caro 3 yes; ENROLL Dani 3 no")
  class.run("ENROLL Eva 5 yes; ENROLL Fer 5 no; OPEN; HERE ana beto caro dani eva fer; PROPOSE")
  expect class.seating() == "Ana+Beto Caro+Dani Eva+Fer"
  class
}

// Handles one connection. A command gets its reply only once it's safely on disk.
import error
import net
import server/auth_throttle
import server/config
import server/listener
import server/rules
import server/saved_state
import ./board
import ./commands
import ./day { Timing }
import ./protocol
import ./queries
import ./refusal { Refusal }
import ./reply { Reply }
import ./state { State, database }

// One line can name every student of the largest class.
const max_line_size = 16_384

// The instructor's console stays open all day.
const instructor_idle_timeout = 12h

pub const options: listener.Options = listener.Options {
  request_read_timeout: 5m,
  shutdown_timeout: 4s,
  files_per_connection: 0,
  memory_per_connection: 128 << 10,
}

pub data Settings { tokens: config.Tokens, timing: Timing }

type Session { is_instructor: Bool = false, is_over: Bool = false }

pub fn handle_connection(edit connection: listener.Connection, settings: Settings) {
  var session = Session {}
  while not session.is_over {
    connection.mark_idle()  // A shutdown doesn't wait for a connection that is between requests.
    line = connection.read_line(max_line_size)
    if line.trim().is_empty() { continue }
    reply = session.respond(line, connection.socket, settings)
    connection.send(reply)
    if session.is_instructor { connection.idle_timeout = instructor_idle_timeout }
  }
}

fn Session.respond(edit self, line: [u8], socket: net.Conn, settings: Settings) -> Text {
  @run(protocol.parse(line), socket, settings).render() catch e {
    match e {
      Refusal(refusal) => {
        // A stranger may be guessing tokens, or speaking some other protocol.
        if not @is_instructor { @is_over = true }
        refusal.reply()
      }
      error.Error(failure) => report_failed_save(failure)
    }
  }
}

fn Session.run(
  edit self,
  request: protocol.Request,
  socket: net.Conn,
  settings: Settings,
) -> Reply {
  // Whoever hasn't signed in can't see the instructor's views, or change anything.
  claim if not old @is_instructor { queries.run never called and save never called }

  // All that they're told of the class is the announcement.
  claim if not old @is_instructor and request is not :board {
    saved_state.Database.state never called
  }

  claim if succeeds and request is :board {
    any saved_state.Database<State>.state(_) returned saved { result == board.announcement(saved) }
  }

  // The only way to sign in is with a valid token.
  claim if @is_instructor and not old @is_instructor {
    auth_throttle.verify_token_text returned :valid(_)
  }

  match request {
    :help => protocol.help()
    :quit => {
      @is_over = true
      Reply { summary: "bye" }
    }
    :board => board.announcement(database.state())
    :login(token) => {
      match auth_throttle.verify_token_text(socket, token, settings.tokens) {
        :valid(_) => @is_instructor = true
        :invalid => fail Refusal.wrong_token
        :try_later => fail Refusal.too_many_tries
      }

      Reply { summary: "signed in" }
    }
    :query(_) | :command(_) if not @is_instructor => fail Refusal.not_signed_in
    :query(query) => queries.run(database.state(), query, Clock.now(), settings.timing)
    :command(command) => save(command, settings.timing)
  }
}

fn save(command: protocol.Command, timing: Timing) -> Reply {
  database.change(
    rules.no_caller(),
    (state, tx) => commands.run(edit state, command, tx.now, timing),
  )
}

fn report_failed_save(failure: error.Error) -> Text {
  Log.line("can't save a change: {failure}")
  if failure.had_no_effect() { return "ERR not-saved: nothing changed, so try again\n" }
  "ERR maybe-saved: check whether that took effect before you send it again\n"
}

pub fn send_goodbye(socket: net.Conn, reason: listener.EndReason) {
  match reason {
    :full => _ = Net.write(socket, "ERR busy: too many connections\n")
    :too_long => _ = Net.write(socket, "ERR too-long: a line may have {max_line_size} bytes\n")
    :draining | :idle | :stopped(_) | :closed | :aborted => {}
  }
}

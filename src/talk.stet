// Handles one connection. A command gets its reply only once it's safely on disk.
import error
import net
import server/listener
import server/rules
import ./commands
import ./protocol
import ./queries
import ./refusal { Refusal }
import ./reply { Reply }
import ./state { database }

// One line can name every student of the largest class.
const max_line_size = 16_384

pub const options: listener.Options = listener.Options {
  idle_timeout: 12h,  // The instructor's console stays open all day.
  request_read_timeout: 5m,
  shutdown_timeout: 4s,
  files_per_connection: 0,
  memory_per_connection: 128 << 10,
}

type Session { is_over: Bool = false }

pub fn handle_connection(edit connection: listener.Connection) {
  var session = Session {}
  while not session.is_over {
    connection.mark_idle()  // A shutdown doesn't wait for a connection that is between requests.
    line = connection.read_line(max_line_size)
    if line.trim().is_empty() { continue }
    connection.send(session.respond(line))
  }
}

fn Session.respond(edit self, line: [u8]) -> Text {
  @run(protocol.parse(line)).render() catch e {
    match e {
      Refusal(refusal) => refusal.reply()
      error.Error(failure) => report_failed_save(failure)
    }
  }
}

fn Session.run(edit self, request: protocol.Request) -> Reply {
  match request {
    :help => protocol.help()
    :quit => {
      @is_over = true
      Reply { summary: "bye" }
    }
    :query(query) => queries.run(database.state(), query)
    :command(command) =>
      database.change(rules.no_caller(), (state, _) => commands.run(edit state, command))
  }
}

fn report_failed_save(failure: error.Error) -> Text {
  Log.line("can't save a change: {failure}")
  if failure.had_no_effect() { return "ERR not-saved: nothing changed, so try again\n" }
  "ERR maybe-saved: check whether that took effect before you send it again\n"
}

pub fn send_goodbye(socket: net.Conn, reason: listener.EndReason) {
  match reason {
    :full => _ = Net.write(socket, "ERR busy: too many connections\n")
    :too_long => _ = Net.write(socket, "ERR too-long: a line may have {max_line_size} bytes\n")
    :draining | :idle | :stopped(_) | :closed | :aborted => {}
  }
}

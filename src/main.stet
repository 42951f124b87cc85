// INSTRUCTOR_TOKEN=… rollcall --listen HOST:PORT [--data DIR] [--min-minutes N]
//   [--class-ends HH:MM]
//
// A console that pairs a class's students each morning. README.md lists the commands.
import cli
import net
import system
import tasks
import server/config
import server/listener
import server/saved_state
import ./day { ClassEnd, Timing }
import ./state { database }
import ./talk

// Every change goes through `talk.save`, which runs one command. A change that was made anywhere
// else would escape the claims on `commands.run`.
claim never uses saved_state.Database.change except [talk.save]
claim never uses saved_state.Database.write

data Options is cli.Cli {
  listen: net.Address,    // where clients connect
  data: cli.File?,        // the folder that holds the class's records (data by default)
  min_minutes: u16 = 15,  // how long two students have to share a group for it to count
  class_ends: ClassEnd?,  // HH:MM in Bogotá, when the day's clock stops (midnight by default)
}

fn serve(address: net.Address, settings: talk.Settings) {
  has_listened = listener.serve(
    address.host,
    address.port,
    talk.options,
    port => Console.line("listening on {address.line_with_port(port)}"),
    connection => talk.handle_connection(edit connection, settings),
    talk.send_goodbye,
  )
  if not has_listened { tasks.quit(1) }
}

fn main() {
  system.private_file_modes()  // so that this machine's other users can't read what it saves
  options = cli.read<Options>("rollcall")
  settings = talk.Settings {
    tokens: config.token_from_env("INSTRUCTOR_TOKEN", "instructor"),
    timing: Timing { min_time: 1m * options.min_minutes, class_ends: options.class_ends },
  }

  data: Path = options.data?.path() else "data"
  with saved_state.Store = database.open_in(data) {
    database.upkeep().run(() => serve(options.listen, settings))
  }
}

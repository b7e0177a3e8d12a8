// One bus's headcount server. README.md says how to run it.
import cli
import io
import net
import system
import tasks
import server/config
import server/listener
import server/saved_state
import ./names { Bus }
import ./roster
import ./setup { Setup }
import ./state { database }
import ./talk

// Keeps one bus's headcount, and reconciles it with the other buses on the trip.
data Options is cli.Cli {
  trip: Text,         // a name for this count, the same on every bus
  bus: Bus,           // this bus's name
  roster: cli.File,   // a CSV file with the columns id and name
  data: cli.File,     // the folder where this bus keeps its records
  control: net.Port,  // where the chaperone connects, on this machine
}

fn read_setup(options: Options) -> Setup {
  students = roster.parse(io.read_text(options.roster.path())) catch e {
    fail config.exit_error(2, "can't use the roster: {e}")
  }

  Setup { trip_name: options.trip, roster: students, bus: options.bus, peers: [] }
}

fn serve(options: Options, setup: Setup) {
  has_listened = listener.serve(
    "127.0.0.1",
    options.control,
    talk.options,
    port => Console.line("{setup.bus} takes commands on port {port}"),
    connection => talk.handle_connection(edit connection, setup),
    talk.send_goodbye,
  )
  if not has_listened { tasks.quit(1) }
}

// The exit code is 2 for a bad setting, 3 if the data is in use, 4 if it's damaged, and 1 for any
// other failure.
fn main() {
  system.private_file_modes()
  options = cli.read<Options>("headcount")
  setup = read_setup(options)
  with saved_state.Store = database.open_in(options.data.path()) {
    database.upkeep().run(() => serve(options, setup))
  }
}

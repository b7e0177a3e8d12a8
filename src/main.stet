// One bus's headcount server. README.md says how to run it.
import cli
import io
import keys
import net
import settings
import system
import tasks
import server/config
import server/listener
import server/rules
import server/saved_state
import ./commands
import ./contacts { Contacts, Logbook }
import ./exchange
import ./inbox { Inbox, Tray }
import ./link { Link }
import ./names { Bus }
import ./roster
import ./setup { max_buses, Setup }
import ./state { database, Owner, recover_lost_folder, State }
import ./talk

const min_key_size = 16

// Events are only recorded by the three steps that network.stet's proofs cover.
claim never uses State.record except [commands.run, exchange.absorb, State.advance_recovery]

// Only a chaperone's line runs a command, so no timer or message can answer an offer for them.
claim never uses commands.run except [talk.handle_connection]

// Nor can one lift the hold on a bus that lost its records.
claim never uses State.note_fresh_close except [commands.run]

// A recovery only moves on where that's proved to follow from a report.
claim never uses State.set_goal except [State.advance_recovery]
claim never uses State.stop_waiting_for except [State.advance_recovery]

// The saved disputes only ever follow what the other buses were heard to say.
claim never uses State.update_disputes except [contacts.save_disputes]

// News is only made where it's proved to come from the saved state.
claim never uses exchange.news_for except [Link.handle_envelope]

// It's only taken in where its sender's fingerprint is proved to match, and saved from the inbox.
claim never uses Inbox.add except [Link.handle_envelope]
claim never uses exchange.absorb except [inbox.keep_trying]

// It only leaves the inbox where it's proved to be saved or disputed.
claim never uses Inbox.remove except [inbox.keep_trying]

// Keeps one bus's headcount, and reconciles it with the other buses on the trip.
data Options {
  trip: Text,                         // a name for this count, the same on every bus
  bus: Bus,                           // this bus's name
  roster: cli.File,                   // a CSV file with the columns id, name and perhaps bus
  data: cli.File,                     // the folder where this bus keeps its records
  control: net.Port,                  // where the chaperone connects, on this machine
  listen: net.Address,                // where the other buses send their datagrams
  peers: List<(Bus, settings.Peer)>,  // another bus and its address, once for each
  recover: Bool = false,              // the data folder was lost, so check with every bus first
}

Options is cli.Cli { peers as "--peer BUS=ADDRESS" }

fn read_setup(options: Options) -> Setup {
  peers = options.peers.map(((bus, _)) => bus)
  students = roster.parse(io.read_text(options.roster.path()), peers + [options.bus]) catch e {
    fail config.exit_error(2, "can't use the roster: {e}")
  }

  if peers.has(options.bus) or Set.of(peers).size < peers.size {
    fail config.exit_error(2, "each bus needs a name of its own")
  }

  if peers.size >= max_buses {
    fail config.exit_error(2, "a trip has at most {max_buses} buses")
  }

  Setup { trip_name: options.trip, roster: students, bus: options.bus, peers }
}

fn read_key() -> keys.Key {
  key = config.key("TRIP_KEY")
  if not keys.has_min_size(key, min_key_size) {
    fail config.exit_error(2, "TRIP_KEY needs at least {min_key_size} bytes")
  }

  key
}

// Another count's records could clear this bus with students who boarded yesterday.
fn claim_records(owner: Owner) {
  if database.state().owner is none {
    database.change(rules.no_caller(), (state, _) => state.owner = owner)
  }

  if database.state().owner != owner {
    fail config.exit_error(2, "the data folder is for another bus, trip, roster or list of buses")
  }
}

fn exchange_with_peers(link: Link) {
  tasks.cancel_when(
    () => link.receive_all(),
    () => _ = tasks.all(() => link.poll_all(), () => inbox.save_all(link)),
  )
  if not tasks.is_canceled() {
    Log.line("the socket for the other buses failed")
    tasks.quit(1)
  }
}

fn serve(options: Options, link: Link) {
  setup = link.setup
  has_listened = listener.serve(
    "127.0.0.1",
    options.control,
    talk.options,
    port => Console.line("taking commands on port {port}"),
    connection => talk.handle_connection(edit connection, setup),
    talk.send_goodbye,
    background: () => exchange_with_peers(link),
  )
  if not has_listened { tasks.quit(1) }
}

// The exit code is 2 for a bad setting, 3 if the data is in use, 4 if it's damaged, and 1 for any
// other failure.
fn main() {
  system.private_file_modes()
  options = cli.read<Options>("headcount")
  setup = read_setup(options)
  link = Link {
    setup,
    fingerprint: setup.fingerprint(),
    addresses: Map.of_pairs(options.peers),
    key: read_key(),
    socket: net.listen_udp(options.listen.host, options.listen.port),
  }

  with saved_state.Store = database.open_in(options.data.path()) {
    claim_records(Owner { bus: setup.bus, fingerprint: setup.folder_fingerprint() })
    if options.recover { recover_lost_folder(setup) }
    with Contacts = Logbook(database.state().disputes), Inbox = Tray() {
      database.upkeep().run(() => serve(options, link))
    }
  }
}

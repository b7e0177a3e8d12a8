// Handles a chaperone's connection. A command is confirmed only once it's on disk, and a query sees
// only what's on disk.
import error
import net
import tasks
import server/listener
import server/rules
import server/saved_state
import ./commands { Refusal }
import ./contacts { Contacts }
import ./controls { Command, Query }
import ./departure
import ./inbox { Inbox }
import ./replies { Reply }
import ./setup { Setup }
import ./state { database, State }

const max_line_size = 1_024

// While `leave` waits for news to be saved, this is how often it looks for a hold.
const hold_check_interval = 250ms

pub const options: listener.Options = listener.Options {
  idle_timeout: 12h,  // A chaperone may keep one connection open all day.
  shutdown_timeout: 4s,
}

pub fn handle_connection(edit connection: listener.Connection, setup: Setup) {
  // A chaperone is told CLEARED only if the saved state, as last read, has no holds.
  claim before listener.Connection.send(_, text) {
    if replies.is_clearance(text) {
      last saved_state.Database<State>.state(_) returned saved and departure.may_leave(setup, saved)
    }
  }

  // Nor while another bus is known to have a different record of the trip, saved or not.
  claim before listener.Connection.send(_, text) {
    if replies.is_clearance(text) {
      last Contacts.disputes() returned known and known.about.is_empty()
    }
  }

  // Nor while there's news that hasn't been saved.
  claim before listener.Connection.send(_, text) {
    if replies.is_clearance(text) { last Inbox.is_empty() returned true }
  }

  loop {
    connection.mark_idle()
    line = connection.read_line(max_line_size)
    if line.trim().is_empty() { continue }

    // The client may be speaking another protocol, so its later lines mustn't run as commands.
    request = controls.parse(line)
      else return connection.send("ERR unknown_command: connect again, and try help\n\n")
    reply = match request {
      :command(command) => run(setup, command)
      :query(query) => answer(setup, query)
    }

    connection.send(reply.lines())
  }
}

pub fn send_goodbye(socket: net.Conn, reason: listener.EndReason) {
  match reason {
    :full => _ = Net.write(socket, "ERR busy: there are too many connections\n\n")
    :too_long => _ = Net.write(socket, "ERR too_long: that line isn't a command\n\n")
    :draining | :idle | :stopped(_) | :closed | :aborted => {}
  }
}

fn answer(setup: Setup, query: Query) -> Reply {
  // Only a known dispute or unsaved news withholds a clearance that the saved state allows.
  claim last saved_state.Database<State>.state(_) returned saved
    and last Contacts.disputes() returned known
    and last Inbox.is_empty() returned has_saved_all
    and replies.is_clearance(result.headline)
      == (query is :leave
        and departure.may_leave(setup, saved)
        and known.about.is_empty()
        and has_saved_all)

  if query is :leave | :count { contacts.save_disputes() }
  if query is :leave { wait_for_news(setup) }

  // News goes from the inbox to the state or the disputes, so the inbox has to be read first.
  has_saved_news = Inbox.is_empty()
  state = database.state()
  known = Contacts.disputes()

  // What isn't saved rules out CLEARED, but a HOLD for it wouldn't outlast a restart.
  is_behind = not has_saved_news or not known.about.is_empty()
  if query is :leave and is_behind and departure.holds(setup, state).is_empty() {
    return Reply { headline: "ERR not_saved: don't leave or restart this server, and try again" }
  }

  replies.answer(setup, state, Contacts.as_of(Clock.monotonic()), query)
}

// Waits until the news is saved or a fresh try fails, unless the bus is held whatever the news may
// say.
fn wait_for_news(setup: Setup) {
  failures = Inbox.failure_count()
  while Inbox.is_saving(failures) and departure.holds(setup, database.state()).is_empty() {
    inbox.retry_wanted.wake_all()
    _ = inbox.settled.wait_until(hold_check_interval, () => not Inbox.is_saving(failures))
    if tasks.is_canceled() { return }
    contacts.save_disputes()
  }
}

fn run(setup: Setup, command: Command) -> Reply {
  claim not replies.is_clearance(result.headline)

  database.change(rules.no_caller(), (state, _) => {
    before = copy state
    event = commands.run(setup, edit state, command)
    replies.done(setup, before, state.trip, event)
  }) catch e {
    match e {
      Refusal(refusal) => replies.refused(refusal)
      error.Error(failure) => {
        Log.line("can't save a command: {failure}")
        if failure.had_no_effect() { return Reply { headline: "ERR not_saved: try again" } }
        Reply { headline: "ERR unsure: that may not have been saved, so check" }
      }
    }
  }
}

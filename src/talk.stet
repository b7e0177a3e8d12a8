// Handles a chaperone's connection. A command is confirmed only once it's on disk, and a query sees
// only what's on disk.
import error
import net
import server/listener
import server/rules
import server/saved_state
import ./commands { Refusal }
import ./contacts { Contacts }
import ./controls { Command, Query }
import ./departure
import ./inbox { Inbox }
import ./replies { Reply }
import ./setup { Setup }
import ./state { database, State }

const max_line_size = 1_024

pub const options: listener.Options = listener.Options {
  idle_timeout: 12h,  // A chaperone may keep one connection open all day.
  shutdown_timeout: 4s,
}

pub fn handle_connection(edit connection: listener.Connection, setup: Setup) {
  // A chaperone is told CLEARED only if the saved state, as last read, has no holds.
  claim before listener.Connection.send(_, text) {
    if replies.is_clearance(text) {
      last saved_state.Database<State>.state(_) returned saved and departure.may_leave(setup, saved)
    }
  }

  // Nor while another bus is known to have a different record of the trip, saved or not.
  claim before listener.Connection.send(_, text) {
    if replies.is_clearance(text) {
      last Contacts.disputes() returned known and known.about.is_empty()
    }
  }

  // Nor while there's news that hasn't been saved.
  claim before listener.Connection.send(_, text) {
    if replies.is_clearance(text) { last Inbox.is_empty() returned true }
  }

  loop {
    connection.mark_idle()
    line = connection.read_line(max_line_size)
    if line.trim().is_empty() { continue }

    // The client may be speaking another protocol, so its later lines mustn't run as commands.
    request = controls.parse(line)
      else return connection.send("ERR unknown_command: connect again, and try help\n\n")
    reply = match request {
      :command(command) => run(setup, command)
      :query(:leave) => answer_leave(setup)
      :query(query) => answer(setup, query)
    }

    connection.send(reply.lines())
  }
}

pub fn send_goodbye(socket: net.Conn, reason: listener.EndReason) {
  match reason {
    :full => _ = Net.write(socket, "ERR busy: there are too many connections\n\n")
    :too_long => _ = Net.write(socket, "ERR too_long: that line isn't a command\n\n")
    :draining | :idle | :stopped(_) | :closed | :aborted => {}
  }
}

fn answer(setup: Setup, query: Query) -> Reply {
  proved require query is not :leave

  claim not replies.is_clearance(result.headline)

  if query is :count { contacts.save_disputes() }  // It only shows a dispute that's saved.
  replies.answer(setup, database.state(), Contacts.as_of(Clock.monotonic()), query)
}

// This is the one query that also goes by what the server has yet to save.
fn answer_leave(setup: Setup) -> Reply {
  // Only a known dispute or unsaved news withholds a clearance that the saved state allows.
  claim last saved_state.Database<State>.state(_) returned saved
    and last Contacts.disputes() returned known
    and last Inbox.is_empty() returned has_saved_all
    and replies.is_clearance(result.headline)
      == (departure.may_leave(setup, saved) and known.about.is_empty() and has_saved_all)

  contacts.save_disputes()

  // A bus that's held anyway needn't wait to hear what the news says.
  inbox.wait_until_saved(is_needed: () => departure.holds(setup, database.state()).is_empty())

  // News goes from the inbox to the state or the disputes, so the inbox has to be read first.
  has_unsaved_news = not Inbox.is_empty()
  state = database.state()
  has_dispute = not Contacts.disputes().about.is_empty()

  // A saved dispute would be among the holds. What isn't saved rules out CLEARED, but a HOLD for it
  // wouldn't outlast a restart.
  if (has_unsaved_news or has_dispute) and departure.holds(setup, state).is_empty() {
    return Reply { headline: "ERR not_saved: don't leave or restart this server, and try again" }
  }

  replies.answer(setup, state, Contacts.as_of(Clock.monotonic()), :leave)
}

fn run(setup: Setup, command: Command) -> Reply {
  claim not replies.is_clearance(result.headline)

  database.change(rules.no_caller(), (state, _) => {
    before = copy state
    event = commands.run(setup, edit state, command)
    replies.done(setup, before, state.trip, event)
  }) catch e {
    match e {
      Refusal(refusal) => replies.refused(refusal)
      error.Error(failure) => {
        Log.line("can't save a command: {failure}")
        if failure.had_no_effect() { return Reply { headline: "ERR not_saved: try again" } }
        Reply { headline: "ERR unsure: that may not have been saved, so check" }
      }
    }
  }
}

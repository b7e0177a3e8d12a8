// How two servers reconcile their journals. Each keeps polling the others with what it has, and is
// sent some of what it lacks. So a poll is also the acknowledgment, the request to resend and the
// way to catch up after a restart, and any message can be lost, repeated or late.
import bytes { Bytes }
import ./journal { Entry, Mark }
import ./names { Bus }
import ./setup { Setup }
import ./state { State }

// Sealed in its envelope, news of this size still fits in an unfragmented datagram.
const max_news_size = 880

// More than this many never fit in a message.
const max_entries = 128

// Marks are in the order of `Setup.buses`.
pub type Message =
  | poll(marks: List<Mark>)  // the events that the sender has
  | news(News)
  | dispute(Dispute)

// Some of the events that follow the marks of a poll.
pub data News is Bytes {
  after: List<Mark>,
  entries: List<Entry> = [],
  yours: Size = 0,  // how many of the polling bus's own events the sender has
}

// Two servers have different events from this bus under the same number.
pub data Dispute { bus: Bus }

pub Message is Bytes

pub fn poll(setup: Setup, state: State) -> Message {
  :poll(setup.buses().map(bus => state.journal.mark(bus)))
}

// Returns none if the server that polled lacks nothing.
pub fn news_for(setup: Setup, state: State, peer: Bus, marks: [Mark]) -> News? fails Dispute {
  var news = News { after: marks, yours: state.journal.count(peer) }
  for entry in state.journal.entries_after(check_marks(setup, state, marks), max_entries) {
    news.entries.push(entry)
    if bytes.encode(news).size > max_news_size {
      _ = news.entries.pop()
      break
    }
  }

  if news.entries.is_empty() { none } else { news }
}

// Records the events that are new to this server, and returns whether there were any. If this
// fails, discard the state.
pub fn absorb(setup: Setup, edit state: State, news: News) -> Bool fails Dispute {
  // News that was meant for this server before it lost its disk would leave a gap.
  after = check_marks(setup, state, news.after)
  if after.any((bus, mark) => mark.count > state.journal.count(bus)) { return false }

  if state.recovering_from.is_empty() and news.yours > state.journal.count(setup.bus) {
    state.recovering_from = setup.peers
  }

  var has_learned = false
  for entry in news.entries {
    if state.journal.event(entry.bus, entry.number) is some(known) {
      if known != entry.event { fail Dispute { bus: entry.bus } }
    } else {
      if entry.number != state.journal.count(entry.bus) + 1 { panic("news has no gaps") }
      state.record(entry.bus, entry.event)
      has_learned = true
    }
  }

  acknowledge_doors(setup, edit state)
  has_learned
}

// Stops waiting for a peer if its poll shows that it has no more of this bus's events.
pub fn advance_recovery(setup: Setup, edit state: State, peer: Bus, marks: [Mark]) fails Dispute {
  if check_marks(setup, state, marks)[setup.bus].count > state.journal.count(setup.bus) { return }
  state.recovering_from.retain(bus => bus != peer)
  acknowledge_doors(setup, edit state)
}

// An acknowledgment is an event, so whoever has it also has every offer that this bus made before.
fn acknowledge_doors(setup: Setup, edit state: State) {
  if not state.recovering_from.is_empty() { return }
  for peer in setup.peers {
    if not state.trip.doors.has_seen(setup.bus, peer) {
      state.record(setup.bus, :saw_doors(peer, state.trip.doors.of(peer).turn))
    }
  }
}

// Pairs each bus with its mark.
fn check_marks(setup: Setup, state: State, marks: [Mark]) -> Map<Bus, Mark> fails Dispute {
  var by_bus = Map<Bus, Mark>()
  for index, bus in setup.buses() {
    if state.journal.contradicts(bus, marks[index]) { fail Dispute { bus } }
    by_bus[bus] = marks[index]
  }

  by_bus
}

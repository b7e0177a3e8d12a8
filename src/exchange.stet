// How two servers reconcile their journals. Each keeps polling the others with what it has, and is
// sent some of what it lacks. So a poll is also the acknowledgment, the request to resend and the
// way to catch up after a restart, and any message can be lost, repeated or late.
import bytes { Bytes }
import ./journal { Entry, Journal, Mark }
import ./names { Bus }
import ./setup { Setup }
import ./state { State }

// Sealed in its envelope, news of this size still fits in an unfragmented datagram.
const max_news_size = 880

// More than this many never fit in a message.
const max_entries = 128

// Marks are in the order of `Setup.buses`.
pub type Message =
  | poll(marks: List<Mark>)  // the events that the sender has
  | news(News)
  | dispute(Dispute)

// Some of the events that follow the marks of a poll.
pub data News is Bytes {
  after: List<Mark>,
  entries: List<Entry> = [],
  yours: Size = 0,  // how many of the polling bus's own events the sender has
}

// Two servers have different events from this bus under the same number.
pub data Dispute { bus: Bus }

pub Message is Bytes

pub fn poll(setup: Setup, state: State) -> Message {
  :poll(setup.buses().map(bus => state.journal.mark(bus)))
}

// Returns none if the server that polled lacks nothing.
pub fn news_for(setup: Setup, state: State, peer: Bus, marks: [Mark]) -> News? fails Dispute {
  // A server passes on only what it has, in the order that it learned it.
  claim if succeeds and result is some(news) and state.is_consistent() {
    is_from(state.journal, setup.buses(), news)
  }

  var news = News { after: marks, yours: state.journal.count(peer) }
  lacking = state.journal.entries_after(check_marks(setup, state, marks), max_entries)
  for done, entry in lacking {
    invariant news.entries == lacking[..done] and news.after == marks

    news.entries.push(entry)
    if bytes.encode(news).size > max_news_size {
      _ = news.entries.pop()
      break
    }
  }

  prove news.entries.is_prefix_of(lacking)
  prove every index in 0..news.entries.size { news.entries[..index] == lacking[..index] }
  if news.entries.is_empty() { none } else { news }
}

pub spec fn is_from(source: Journal, buses: [Bus], news: News) -> Bool {
  every entry in news.entries { source.has(entry) }
    and if has_no_repeats(buses) {
      every index, bus in buses {
        news.after.get(index) is some(mark) and source.skips_none(news.entries, bus, mark.count)
      }
    }
}

pub spec fn has_no_repeats(buses: [Bus]) -> Bool {
  every index in 0..buses.size {
    every earlier in 0..index { buses[earlier] != buses[index] }
  }
}

// Records the events that are new to this server, and returns whether there were any. If this
// fails, discard the state.
pub fn absorb(setup: Setup, edit state: State, news: News) -> Bool fails Dispute {
  // No news takes an event away, or changes one.
  claim state.journal.extends(old state.journal)
  claim if (old state).is_consistent() { state.is_consistent() }

  // All that's added is the news's own entries, and this bus's acknowledgments.
  claim adds_only(news.entries, setup.bus, old state, state)

  // News that's repeated or late changes nothing.
  claim if is_stale(setup, old state, news)
      and has_acknowledged(setup, old state)
      and (old state).is_consistent() {
    identical(state, old state) and (fails or not result)
  }

  claim if succeeds and has_acknowledged(setup, old state) { has_acknowledged(setup, state) }

  // If anything is learned, then all of it is.
  claim if succeeds and result and (old state).is_consistent() {
    every entry in news.entries { state.journal.has(entry) }
  }

  // News that was meant for this server before it lost its disk would leave a gap.
  after = check_marks(setup, state, news.after)
  if after.any((bus, mark) => mark.count > state.journal.count(bus)) { return false }

  if state.recovering_from.is_empty() and news.yours > state.journal.count(setup.bus) {
    state.recovering_from = setup.peers
  }

  var has_learned = false
  for done, entry in news.entries {
    invariant adds_only(news.entries, setup.bus, old state, state)
    invariant if (old state).is_consistent() {
      state.is_consistent() and every earlier in news.entries[..done] { state.journal.has(earlier) }
    }

    if state.journal.event(entry.bus, entry.number) is some(known) {
      if known != entry.event { fail Dispute { bus: entry.bus } }
    } else {
      if entry.number != state.journal.count(entry.bus) + 1 { panic("news has no gaps") }
      state.record(entry.bus, entry.event)
      has_learned = true
    }
  }

  acknowledge_doors(setup, edit state)
  has_learned
}

// Whether each new event is one of the entries, or `own` acknowledging doors that it has heard of.
pub spec fn adds_only(entries: [Entry], own: Bus, was: State, now: State) -> Bool {
  every bus: Bus {
    every at in was.journal.history(bus).size..now.journal.history(bus).size {
      event = now.journal.history(bus)[at]
      entries.any(entry => entry.bus == bus and entry.number == at + 1 and entry.event == event)
        or (bus == own
          and event is :saw_doors(other, turn)
          and turn <= now.trip.doors.of(other).turn)
    }
  }
}

spec fn is_stale(setup: Setup, state: State, news: News) -> Bool {
  news.yours <= state.journal.history(setup.bus).size
    and every entry in news.entries { state.journal.has(entry) }
}

pub spec fn has_acknowledged(setup: Setup, state: State) -> Bool {
  not state.recovering_from.is_empty()
    or every peer in setup.peers { state.trip.doors.has_seen(setup.bus, peer) }
}

// Stops waiting for a peer if its poll shows that it has no more of this bus's events.
pub fn advance_recovery(setup: Setup, edit state: State, peer: Bus, marks: [Mark]) fails Dispute {
  claim state.journal.extends(old state.journal) and adds_only([], setup.bus, old state, state)
  claim if (old state).is_consistent() { state.is_consistent() }
  claim if has_acknowledged(setup, old state) { has_acknowledged(setup, state) }

  if check_marks(setup, state, marks)[setup.bus].count > state.journal.count(setup.bus) { return }
  state.recovering_from.retain(bus => bus != peer)
  acknowledge_doors(setup, edit state)
}

// An acknowledgment is an event, so whoever has it also has every offer that this bus made before.
fn acknowledge_doors(setup: Setup, edit state: State) {
  claim has_acknowledged(setup, state)
  claim if (old state).is_consistent() { state.is_consistent() }
  claim if has_acknowledged(setup, old state) { identical(state, old state) }
  claim state.journal.extends(old state.journal)
  claim adds_only([], setup.bus, old state, state)

  if not state.recovering_from.is_empty() { return }
  for peer in setup.peers {
    if not state.trip.doors.has_seen(setup.bus, peer) {
      state.record(setup.bus, :saw_doors(peer, state.trip.doors.of(peer).turn))
    }
  }
}

// Pairs each bus with its mark.
fn check_marks(setup: Setup, state: State, marks: [Mark]) -> Map<Bus, Mark> fails Dispute {
  claim if succeeds and has_no_repeats(setup.buses()) {
    every index, bus in setup.buses() { index < marks.size and result.get(bus) == marks[index] }
  }

  var by_bus = Map<Bus, Mark>()
  for index, bus in setup.buses() {
    if state.journal.contradicts(bus, marks[index]) { fail Dispute { bus } }
    by_bus[bus] = marks[index]
  }

  by_bus
}

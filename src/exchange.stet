// How two servers reconcile their journals. Each keeps polling the others with what it has, and is
// sent some of what it lacks. So a poll is also the acknowledgment, the request to resend and the
// way to catch up after a restart, and any message can be lost, repeated or late.
import bytes { Bytes }
import ./journal { Entry, Journal, Mark }
import ./names { Bus }
import ./setup { Setup }
import ./state { State }

// Sealed in its envelope, news of this size still fits in an unfragmented datagram.
const max_news_size = 880

// More than this many never fit in a message.
const max_entries = 128

// Marks are in the order of `Setup.buses`.
pub type Message =
  | poll(marks: List<Mark>)  // the events that the sender has
  | news(News)
  | dispute(Dispute)
  // A poll may be of any age, so a recovery or a dispute only ends on marks that were asked for.
  | inquiry(token: Int)
  | report(token: Int, marks: List<Mark>)

// Some of the events that a polling server lacks.
pub data News is Bytes {
  after: List<Mark>,  // the events that both servers have
  entries: List<Entry> = [],
  yours: Size = 0,  // how many of the polling bus's own events the sender has
}

// Two servers have different events from this bus under the same number.
pub data Dispute { bus: Bus }

pub Message is Bytes

pub fn marks_of(setup: Setup, state: State) -> List<Mark> {
  setup.buses().map(bus => state.journal.mark(bus))
}

// Returns none if the server that polled lacks nothing.
pub fn news_for(setup: Setup, state: State, peer: Bus, marks: [Mark]) -> News? fails Dispute {
  // A server passes on only what it has, in the order that it learned it.
  claim if succeeds and result is some(news) and state.is_consistent() {
    is_from(state.journal, setup.buses(), news) and news.yours == state.journal.history(peer).size
  }

  // The news follows from events that this server has, which `absorb` requires of its reader too.
  claim if succeeds and result is some(news) and state.is_consistent() {
    vouches_for(state.journal, setup.buses(), news.after)
  }

  after = common_marks(setup, state, marks)
  var news = News { after, yours: state.journal.count(peer) }
  lacking = state.journal.entries_after(check_marks(setup, state, after), max_entries)
  for done, entry in lacking {
    invariant news.entries == lacking[..done]
      and news.after == after
      and news.yours == state.journal.history(peer).size

    news.entries.push(entry)
    if bytes.encode(news).size > max_news_size {
      _ = news.entries.pop()
      break
    }
  }

  prove news.entries.is_prefix_of(lacking)
  prove every index in 0..news.entries.size { news.entries[..index] == lacking[..index] }
  if news.entries.is_empty() { none } else { news }
}

// The shorter of the two servers' marks for each bus. A mark can only be checked by a server that
// has that many events, so where this one has fewer, it leaves the check to the other.
fn common_marks(setup: Setup, state: State, marks: [Mark]) -> List<Mark> {
  claim every index, bus in setup.buses() {
    result.get(index) is some(mark)
      and marks.get(index) is some(theirs)
      and mark.count == min(theirs.count, state.journal.history(bus).size)
  }

  var common = List<Mark>()
  for index, bus in setup.buses() {
    own = state.journal.mark(bus)
    common.push(if own.count < marks[index].count { own } else { marks[index] })
  }

  common
}

// Whether the news has anything for `absorb` to record or to dispute.
pub fn is_new(setup: Setup, state: State, news: News) -> Bool fails Dispute {
  claim if succeeds and state.is_consistent() { result == not is_stale(setup, state, news) }

  _ = check_marks(setup, state, news.after)
  state.has_lost_events(setup, news.yours)
    or news.entries.any(entry => state.journal.event(entry.bus, entry.number) != entry.event)
}

// Records the events that are new to this server, and returns whether there were any. If this
// fails, discard the state.
pub fn absorb(setup: Setup, edit state: State, news: News) -> Bool fails Dispute {
  // No news takes an event away, or changes one.
  claim state.journal.extends(old state.journal)

  // All that's added is the news's own entries, and this bus's acknowledgments.
  claim adds_only(news.entries, setup.bus, old state, state)
  claim if succeeds and not result { adds_only([], setup.bus, old state, state) }

  // News that's repeated or late changes nothing.
  claim if is_stale(setup, old state, news)
      and has_acknowledged(setup, old state)
      and (old state).is_consistent() {
    identical(state, old state) and (fails or not result)
  }

  // If anything is learned, then all of it is, and this server had all that it follows.
  claim if succeeds and result and (old state).is_consistent() {
    every entry in news.entries { state.journal.has(entry) }
      and reaches(old state.journal, setup.buses(), news.after)
  }

  // News that follows from what this server has is all recorded, unless it's disputed.
  claim if succeeds
      and (old state).is_consistent()
      and has_no_repeats(setup.buses())
      and reaches(old state.journal, setup.buses(), news.after) {
    every entry in news.entries { state.journal.has(entry) }
  }

  // An answer or an acknowledgment is about the same offer or closing here as at its sender.
  claim if succeeds and result { vouches_for(old state.journal, setup.buses(), news.after) }

  // News starts a recovery exactly when it shows a loss, and never ends one.
  claim if succeeds {
    state.awaited_buses()
      == if not (old state).is_recovering()
          and news.yours > (old state.journal).history(setup.bus).size {
            setup.peers
          } else {
            (old state).awaited_buses()
          }
  }

  claim if succeeds and has_acknowledged(setup, old state) { has_acknowledged(setup, state) }
  claim if succeeds and (old state).is_consistent() {
    state.is_consistent()
      and is_recorded_in_order(news.entries, setup.bus, old state.journal, state.journal)
  }

  can_follow = has_all(setup, state, news.after)
  state.notice_loss(setup, news.yours)

  // News that was meant for this server before it lost its disk would leave a gap.
  if not can_follow { return false }

  prove (old state).is_consistent() == state.is_consistent()
  prove reaches(old state.journal, setup.buses(), news.after)
  has_learned = record_new_entries(edit state, news.entries)
  spec recorded = state
  acknowledge_doors(setup, edit state)
  proof order_lasts(news.entries, setup.bus, old state.journal, recorded.journal, state.journal)
  has_learned
}

// Returns whether there were any.
fn record_new_entries(edit state: State, entries: [Entry]) -> Bool fails Dispute {
  claim state.journal.extends(old state.journal)
    and comes_from(entries, old state.journal, state.journal)
  claim if succeeds and not result { identical(state, old state) }
  claim state.awaited_buses() == (old state).awaited_buses()
  claim if (old state).is_consistent()
      and every entry in entries { (old state.journal).has(entry) } {
    succeeds and not result
  }

  claim if succeeds and (old state).is_consistent() {
    state.is_consistent()
      and every entry in entries { state.journal.has(entry) }
      and every own: Bus {
        is_recorded_in_order(entries, own, old state.journal, state.journal)
      }
  }

  var has_learned = false
  for done, entry in entries {
    invariant if (old state).is_consistent() {
      state.is_consistent()
        and every earlier in entries[..done] { state.journal.has(earlier) }
        and every own: Bus {
          is_recorded_in_order(entries, own, old state.journal, state.journal)
        }
    }

    if state.journal.event(entry.bus, entry.number) is some(known) {
      if known != entry.event { fail Dispute { bus: entry.bus } }
    } else {
      if entry.number != state.journal.count(entry.bus) + 1 { panic("news has no gaps") }
      spec before = state.journal
      state.record(entry.bus, entry.event)
      prove every own: Bus {
        if (old state).is_consistent() {
          is_recorded_in_order(entries, own, old state.journal, state.journal)
        }
      } by {
        prove state.journal.has_all_before(
          entries[..done],
          state.journal.position(entry.bus, entry.number - 1),
        )
        prove is_recorded_in_order(entries, own, before, state.journal)
        order_lasts(entries, own, old state.journal, before, state.journal)
      }

      has_learned = true
    }
  }

  has_learned
}

// Whether this server has every event that the marks stand for.
pub fn has_all(setup: Setup, state: State, marks: [Mark]) -> Bool fails Dispute {
  check_marks(setup, state, marks).all((bus, mark) => mark.count <= state.journal.count(bus))
}

// An acknowledgment is an event, so whoever has it also has every offer that this bus made before.
pub fn acknowledge_doors(setup: Setup, edit state: State) {
  claim has_acknowledged(setup, state)
  claim if (old state).is_consistent() {
    state.is_consistent() and state.journal.continues(old state.journal)
  }

  claim if has_acknowledged(setup, old state) { identical(state, old state) }
  claim state.journal.extends(old state.journal)
  claim adds_only([], setup.bus, old state, state)
  claim every bus: Bus {
    bus == setup.bus or state.journal.history(bus) == (old state.journal).history(bus)
  }

  if state.is_recovering() { return }
  for peer in setup.peers {
    if not state.trip.doors.has_seen(setup.bus, peer) {
      state.record(setup.bus, :saw_doors(peer, state.trip.doors.of(peer).turn))
    }
  }
}

// Pairs each bus with its mark.
pub fn check_marks(setup: Setup, state: State, marks: [Mark]) -> Map<Bus, Mark> fails Dispute {
  claim if succeeds and has_no_repeats(setup.buses()) {
    every index, bus in setup.buses() { index < marks.size and result.get(bus) == marks[index] }
  }

  claim if succeeds {
    every index, bus in setup.buses() {
      marks.get(index) is some(mark) and not state.journal.contradicts(bus, mark)
    }
  }

  claim if succeeds {
    every bus, _ in result { setup.buses().has(bus) }
  }

  var by_bus = Map<Bus, Mark>()
  for index, bus in setup.buses() {
    if state.journal.contradicts(bus, marks[index]) { fail Dispute { bus } }
    by_bus[bus] = marks[index]
  }

  by_bus
}

// The rest of this file defines the terms that the claims use.

// Whether the news has only the source's events, and skips none that follow its marks.
pub spec fn is_from(source: Journal, buses: [Bus], news: News) -> Bool {
  every entry in news.entries { source.has(entry) }
    and if has_no_repeats(buses) {
      every index, bus in buses {
        news.after.get(index) is some(mark) and source.skips_none(news.entries, bus, mark.count)
      }
    }
}

pub fn has_no_repeats(buses: [Bus]) -> Bool {
  every index in 0..buses.size {
    every earlier in 0..index { buses[earlier] != buses[index] }
  }
}

// Whether the journal has as many of each bus's events as the marks stand for.
pub spec fn reaches(journal: Journal, buses: [Bus], marks: [Mark]) -> Bool {
  if has_no_repeats(buses) {
    every index, bus in buses {
      marks.get(index) is some(mark) and mark.count <= journal.history(bus).size
    }
  } else {
    true
  }
}

// Whether the journal has the very events that the marks stand for, going by their digests.
spec fn vouches_for(journal: Journal, buses: [Bus], marks: [Mark]) -> Bool {
  reaches(journal, buses, marks) and every index, bus in buses {
    marks.get(index) is some(mark) and not journal.contradicts(bus, mark)
  }
}

// Whether this server already has all that the news carries or mentions.
spec fn is_stale(setup: Setup, state: State, news: News) -> Bool {
  news.yours <= state.journal.history(setup.bus).size
    and every entry in news.entries { state.journal.has(entry) }
}

// Whether this bus owes no acknowledgment. A server that's recovering makes none.
pub spec fn has_acknowledged(setup: Setup, state: State) -> Bool {
  state.is_recovering() or every peer in setup.peers { state.trip.doors.has_seen(setup.bus, peer) }
}

// Whether each new event is one of the entries.
spec fn comes_from(entries: [Entry], was: Journal, now: Journal) -> Bool {
  every bus: Bus {
    every at in was.history(bus).size..now.history(bus).size {
      entries.any(
        entry => entry.bus == bus and entry.number == at + 1 and entry.event == now.history(bus)[at]
      )
    }
  }
}

// Whether each new event is one of the entries, or `own` acknowledging doors that it has heard of.
pub spec fn adds_only(entries: [Entry], own: Bus, was: State, now: State) -> Bool {
  every bus: Bus {
    every at in was.journal.history(bus).size..now.journal.history(bus).size {
      event = now.journal.history(bus)[at]
      entries.any(entry => entry.bus == bus and entry.number == at + 1 and entry.event == event)
        or (bus == own
          and event is :saw_doors(other, turn)
          and turn <= now.trip.doors.of(other).turn)
    }
  }
}

// Whether each new event of another bus was learned after all of the entries before it.
pub spec fn is_recorded_in_order(entries: [Entry], own: Bus, was: Journal, now: Journal) -> Bool {
  now.continues(was) and every bus: Bus {
    every at in was.history(bus).size..now.history(bus).size {
      bus == own or is_learned_after_the_rest(entries, now, bus, at)
    }
  }
}

pub spec fn is_learned_after_the_rest(
  entries: [Entry],
  journal: Journal,
  bus: Bus,
  at: Int,
) -> Bool {
  any index, entry in entries {
    entry.bus == bus
      and entry.number == at + 1
      and journal.has_all_before(entries[..index], journal.position(bus, at))
  }
}

proof fn order_lasts(entries: [Entry], own: Bus, first: Journal, second: Journal, third: Journal) {
  claim if is_recorded_in_order(entries, own, first, second)
      and is_recorded_in_order(entries, own, second, third) {
    is_recorded_in_order(entries, own, first, third)
  } by {
    prove third.continues(first)
    prove every bus: Bus {
      every at in 0..second.history(bus).size {
        if is_learned_after_the_rest(entries, second, bus, at) {
          is_learned_after_the_rest(entries, third, bus, at)
        }
      }
    } by {
      prove every index in 0..entries.size {
        if second.has_all_before(entries[..index], second.position(bus, at)) {
          third.has_all_before(entries[..index], third.position(bus, at))
        }
      }
    }
  }
}

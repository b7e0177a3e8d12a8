// What a server keeps on disk.
part recovery

import error
import server/rules
import server/saved_state
import server/store
import ./exchange { adds_only, Dispute, has_acknowledged, has_no_repeats }
import ./history { doors_follow, have_same_events, transfers_follow }
import ./journal { Journal, Mark }
import ./names { Bus, Student }
import ./seats {
  effect_at, is_in_order, place_in, same_effects_give_same_place, seats_follow,
  seats_keep_following,
}
import ./setup { Setup }
import ./transfer { TransferId }
import ./trip { Event, Trip }
import ./undo

// The bus and the trip whose records these are.
pub data Owner { bus: Bus, fingerprint: u64 }

// The buses whose records differ from this server's.
pub data Disputes {
  about: Map<Bus, Bus> = Map(),  // for each of them, the bus whose events it has another record of
  revision: Int = 0,             // how many times that has changed
}

pub type State {
  pub owner: Owner? = none,
  pub readonly journal: Journal = Journal(),
  pub readonly trip: Trip = Trip(),  // what the journal's events add up to
  pub readonly disputes: Disputes = Disputes {},
  // Only recovery.stet uses these. They're two fields because that's how folders have saved them.
  recovering_from: List<Bus> = [],
  recovery: Recovery = Recovery {},
}

pub State is store.Tables

pub State is saved_state.Stored {
  fn rules(before: State, after: State, edit tx: saved_state.Tx) {
    tx.guard_rule(
      "an event is never changed or removed",
      after.journal.only_adds_to(before.journal),
    )

    // No change, now or added later, can lose an event, or set the trip apart from the events.
    proved require after.journal.extends(before.journal)
    proved require if before.is_consistent() { after.is_consistent() }

    // Once records are lost, it takes a new closing to make up for it, after the recovery.
    proved require keeps_recovery_hold(before, after)
  }
}

pub const database = saved_state.Database<State>.new()

pub fn State.new() -> State { State {} }

// Whether the doors, the transfers, the seats and the groups are just what the journal's events add
// up to.
pub spec fn State.is_consistent(self) -> Bool {
  @journal.is_numbered()
    and doors_follow(@trip, @journal)
    and transfers_follow(@trip, @journal)
    and if is_in_order(@trip, @journal) { seats_follow(@trip, @journal) }
}

pub proof fn new_state_is_consistent() { claim State().is_consistent() }

// Servers with the same events agree on doors and transfers, in whatever order they learned them.
pub proof fn same_events_give_same_transfers(one: State, other: State) {
  require one.is_consistent(), other.is_consistent(), have_same_events(one.journal, other.journal)

  claim every id: TransferId { one.trip.transfers.row(id) == other.trip.transfers.row(id) }
  claim every bus: Bus { one.trip.doors.of(bus) == other.trip.doors.of(bus) }
}

// They have the same seats, groups and excusals too, if each learned its answers in time.
pub proof fn same_events_give_same_seats(one: State, other: State) {
  require one.is_consistent(), other.is_consistent(), have_same_events(one.journal, other.journal)
  require is_in_order(one.trip, one.journal), is_in_order(other.trip, other.journal)

  claim every student: Student, bus: Bus {
    place_in(one.trip, student, bus) == place_in(other.trip, student, bus)
  } by {
    same_events_give_same_transfers(one, other)
    count = one.journal.history(bus).size

    // Each event has the same effect on both servers.
    prove every at in 0..count {
      effect_at(one.trip, one.journal, bus, at, student)
        == effect_at(other.trip, other.journal, bus, at, student)
    }

    // A place is just what those effects add up to.
    same_effects_give_same_place(
      one.trip, one.journal, other.trip, other.journal, bus, count, student,
    )
  }
}

// Saves that overlap may run in either order, so an earlier revision mustn't replace a later one.
pub fn State.update_disputes(edit self, known: Disputes) {
  if known.revision > @disputes.revision { @disputes = known }
}

// Adds a bus's next event.
pub fn State.record(edit self, bus: Bus, event: Event) {
  claim @journal.history(bus) == (old @journal).history(bus) + [event]
  claim every other: Bus {
    other == bus or @journal.history(other) == (old @journal).history(other)
  }

  claim if (old self).is_consistent() { @is_consistent() and @journal.continues(old @journal) }

  got_off: List<Student> = if event is :undid(:stop) {
    undo.got_off(@trip, @journal, bus)
  } else {
    []
  }

  @journal.append(bus, event)
  @trip.apply(bus, event, got_off)
  proof if (old self).is_consistent() {
    seats_keep_following(old @trip, old @journal, @trip, @journal, bus, event, got_off)
  }
}

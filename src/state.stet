// What a server keeps on disk.
import server/saved_state
import server/store
import ./journal { Journal }
import ./names { Bus }
import ./trip { Event, Trip }

// The bus and the trip whose records these are.
pub data Owner { bus: Bus, fingerprint: u64 }

pub type State {
  pub owner: Owner? = none,
  pub readonly journal: Journal = Journal(),
  pub readonly trip: Trip = Trip(),  // what the journal's events add up to
  // After this server loses its disk, the buses that may still hold events that it made. It makes
  // no more until there are none, or it could use a number twice.
  pub recovering_from: List<Bus> = [],
}

pub State is store.Tables

pub State is saved_state.Stored {
  fn rules(before: State, after: State, edit tx: saved_state.Tx) {
    tx.guard_rule(
      "an event is never changed or removed",
      after.journal.only_adds_to(before.journal),
    )

    // Every change keeps each bus's events, and their numbers.
    proved require after.journal.extends(before.journal)
    proved require if before.journal.has_no_gaps() { after.journal.has_no_gaps() }
  }
}

pub const database = saved_state.Database<State>.new()

pub fn State.new() -> State { State {} }

// Adds a bus's next event.
pub fn State.record(edit self, bus: Bus, event: Event) {
  claim @journal.history(bus) == (old @journal).history(bus) + [event]
  claim every other: Bus {
    other == bus or @journal.history(other) == (old @journal).history(other)
  }

  claim if (old @journal).has_no_gaps() { @journal.has_no_gaps() }

  @journal.append(bus, event)
  @trip.apply(bus, event)
}

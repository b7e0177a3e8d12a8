// Decides whether a bus may leave.
import ./headcount
import ./names { Bus, Student }
import ./roster { home_of }
import ./setup { Setup }
import ./state { State }
import ./transfer { Transfer, TransferId }
import ./trip { Trip }

// A reason to stay.
pub type Hold =
  | recovering_from(Bus)
  | needs_fresh_close
  | doors_open
  | unconfirmed(Bus)
  | transfer(Transfer)
  | conflict(Student)
  | dispute(peer: Bus, about: Bus)
  | due(Student)

// The bus is cleared if there are none. Only what's saved matters here, so neither waiting nor a
// restart can clear a bus.
pub fn holds(setup: Setup, state: State) -> List<Hold> {
  // Each of a cleared bus's transfers was accepted, or called off by both sides.
  claim if result.is_empty() {
    every id: TransferId {
      if state.trip.transfers.row(id) is some(offer)
          and (offer.from == setup.bus or offer.to == setup.bus) {
        offer.answer is :accepted or (offer.answer is :declined and offer.is_canceled)
      }
    }
  }

  // It leaves no member of its group behind, unless it has excused them.
  claim if result.is_empty() {
    every student, listing in setup.roster {
      if state.trip.groups.is_member(student, listing.home, setup.bus) {
        state.trip.is_aboard(student, setup.bus) or state.trip.groups.is_excused(student, setup.bus)
      }
    }
  }

  claim result.is_empty() == may_leave(setup, state)

  trip = state.trip
  var found = state.awaited_buses().map(peer => Hold.recovering_from(peer))
  if state.needs_fresh_close() { found.push(:needs_fresh_close) }
  if trip.doors.of(setup.bus).is_closed {
    unconfirmed = setup.peers.filter(peer => not trip.doors.has_all_offers(peer, setup.bus))
    found.append(unconfirmed.map(peer => Hold.unconfirmed(peer)))
  } else {
    found.push(:doors_open)
  }

  found.append(trip.unsettled_transfers(setup.bus).map(offer => Hold.transfer(offer)))
  found.append(conflicts_aboard(setup, trip).map(student => Hold.conflict(student)))

  // The record that this server is ignoring may have an offer in it.
  found.append(state.disputes.about.map((peer, about) => Hold.dispute(peer, about)))
  found.append(headcount.due(setup.roster, trip, setup.bus).map(student => Hold.due(student)))
  found
}

// The doors were closed since any loss of records, no offer can be on its way, nothing about this
// bus is left to settle, and nobody is due on it.
pub spec fn may_leave(setup: Setup, state: State) -> Bool {
  trip = state.trip
  not state.is_recovering()
    and not state.needs_fresh_close()
    and state.disputes.about.is_empty()
    and trip.doors.of(setup.bus).is_closed
    and every peer in setup.peers { trip.doors.has_all_offers(peer, setup.bus) }
    and trip.has_settled_all(setup.bus)
    and every student: Student {
      if setup.roster.has(student) and trip.is_aboard(student, setup.bus) {
        trip.buses_of(student).size == 1
      }
    }
    and every student: Student {
      if setup.roster.has(student) {
        not trip.is_due(student, home_of(setup.roster, student), setup.bus)
      }
    }
}

fn conflicts_aboard(setup: Setup, trip: Trip) -> List<Student> {
  headcount.conflicts(setup.roster, trip).filter(student => trip.is_aboard(student, setup.bus))
}

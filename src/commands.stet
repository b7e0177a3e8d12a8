// Decides whether a chaperone's command is allowed, and which event it makes.
import ./controls { Command }
import ./exchange { has_acknowledged }
import ./names { Bus, Student }
import ./roster { home_of }
import ./setup { Setup }
import ./state { State }
import ./transfer { Transfer, TransferId }
import ./trip { Event, Offer, Trip }
import ./undo { latest_slip, slip_to_undo }
import ./journal { Journal }

pub table Refusal | advice: Str {
  unknown_student | "that identifier isn't on the roster"
  already_aboard  | "that student is already signed in on this bus"
  not_aboard      | "that student isn't signed in on this bus"
  not_due         | "this bus isn't waiting for that student, so see due"
  unknown_bus     | "that isn't one of the other buses"
  in_transfer     | "this bus's offer of that student has to be settled first"
  no_offer        | "no such offer is open, so see transfers"
  canceled        | "the other bus has canceled that offer, so decline it to confirm"
  already_off     | "this bus has called that off, and the other has yet to confirm"
  unsettled       | "this bus has a transfer to settle first, so see transfers"
  doors_closed    | "this bus's doors are closed, and only open can change that"
  doors_open      | "this bus's doors are already open"
  bus_closed      | "that bus has closed its doors"
  out_of_touch    | "that bus hasn't yet heard that this one reopened, so try again"
  cannot_undo     | "only the latest command can be undone, if it was in, out, excuse or unload"
  recovering      | "this server is fetching its lost records from the other buses, so see leave"
}

// Returns the event that it recorded.
pub fn run(setup: Setup, edit state: State, command: Command) -> Event fails Refusal {
  claim if fails {
    identical(state, old state)
  } else {
    means(setup, old state.trip, command, result)
      and is_allowed(setup, old state.trip, old state.journal, result)
      and state.journal.history(setup.bus) == (old state.journal).history(setup.bus) + [result]
      and every other: Bus {
        other == setup.bus or state.journal.history(other) == (old state.journal).history(other)
      }
  }

  claim every event: Event {
    if not (old state).is_recovering()
        and means(setup, old state.trip, command, event)
        and is_allowed(setup, old state.trip, old state.journal, event)
        and is_unambiguous(setup, old state.trip, event) {
      succeeds
    }
  }

  claim if (old state).is_consistent() {
    state.is_consistent() and state.journal.continues(old state.journal)
  }

  claim if has_acknowledged(setup, old state) and not setup.peers.has(setup.bus) {
    has_acknowledged(setup, state)
  }

  // The hold for lost records ends at the first closing after the recovery, and at nothing else.
  claim if succeeds {
    not (old state).is_recovering()
      and not state.is_recovering()
      and state.needs_fresh_close()
        == ((old state).needs_fresh_close() and command is not :close_doors)
  }

  if state.is_recovering() { fail :recovering }
  event = decide(setup, state.trip, state.journal, command)
  state.record(setup.bus, event)
  if event is :closed_doors { state.note_fresh_close() }
  event
}

fn decide(setup: Setup, trip: Trip, journal: Journal, command: Command) -> Event fails Refusal {
  claim if succeeds {
    means(setup, trip, command, result) and is_allowed(setup, trip, journal, result)
  }

  // Whatever is allowed isn't refused.
  claim every event: Event {
    if means(setup, trip, command, event)
        and is_allowed(setup, trip, journal, event)
        and is_unambiguous(setup, trip, event) {
      succeeds
    }
  }

  if trip.doors.of(setup.bus).is_closed and command is not :open_doors { fail :doors_closed }
  match command {
    :sign_in(id) => {
      student = find_student(setup, id)
      if trip.is_aboard(student, setup.bus) { fail :already_aboard }
      check_not_offered(setup, trip, student)
      :signed_in(student)
    }
    :sign_out(id) => {
      student = find_student(setup, id)
      if not trip.is_aboard(student, setup.bus) { fail :not_aboard }
      check_not_offered(setup, trip, student)
      :signed_out(student)
    }
    :excuse(id) => {
      student = find_student(setup, id)
      if not is_due(setup, trip, student) { fail :not_due }
      check_not_offered(setup, trip, student)
      :excused(student)
    }
    :offer(id, name) => {
      student = find_student(setup, id)
      to = find_peer(setup, name)
      if not (trip.is_aboard(student, setup.bus) or is_due(setup, trip, student)) {
        fail :not_aboard
      }

      check_not_offered(setup, trip, student)
      if not trip.doors.can_offer(setup.bus, to) {
        fail if trip.doors.of(to).is_closed { :bus_closed } else { :out_of_touch }
      }

      Offer { student, to, is_member: is_member(setup, trip, student) }.event()
    }
    :accept(id, name) => {
      student = find_student(setup, id)
      (transfer_id, offer) = unanswered_offer(setup, trip, student, find_peer(setup, name))
      if offer.is_canceled { fail :canceled }
      check_not_offered(setup, trip, student)
      :accepted(transfer_id)
    }
    :decline(id, name) => {
      student = find_student(setup, id)
      (transfer_id, _) = unanswered_offer(setup, trip, student, find_peer(setup, name))
      :called_off(transfer_id)
    }
    :cancel(id) => {
      (transfer_id, offer) = trip.open_offer(find_student(setup, id), setup.bus) else fail :no_offer
      if offer.is_canceled { fail :already_off }
      :called_off(transfer_id)
    }
    :unload => {
      if not trip.unsettled_transfers(setup.bus).is_empty() { fail :unsettled }
      :unloaded
    }
    :undo => :undid(latest_slip(trip, journal, setup.bus) else fail :cannot_undo)
    :close_doors => {
      // Other buses don't wait for a closed one, so it mustn't still need an answer from them.
      if not trip.unsettled_transfers(setup.bus).is_empty() { fail :unsettled }
      :closed_doors
    }
    :open_doors => {
      if not trip.doors.of(setup.bus).is_closed { fail :doors_open }
      :opened_doors
    }
  }
}

// Whether the event is what the chaperone asked for.
spec fn means(setup: Setup, trip: Trip, command: Command, event: Event) -> Bool {
  match (command, event) {
    (:sign_in(typed), :signed_in(student)) | (:sign_out(typed), :signed_out(student)) =>
      student == typed
    (:excuse(typed), :excused(student)) => student == typed
    (:offer(typed, name), _) =>
      event.offer() is some(offer) and offer.student == typed and offer.to == name
    (:accept(typed, name), :accepted(id)) | (:decline(typed, name), :called_off(id)) => id.0 == name
      and setup.peers.has(id.0)
      and trip.transfers.row(id) is some(offer)
      and offer.student == typed
      and offer.to == setup.bus
      and offer.answer is :awaited
    (:cancel(typed), :called_off(id)) => id.0 == setup.bus
      and trip.transfers.row(id) is some(offer)
      and offer.student == typed
      and not offer.is_canceled
    (:undo, :undid(_)) => true
    (:unload, :unloaded) | (:close_doors, :closed_doors) | (:open_doors, :opened_doors) => true
    else => false
  }
}

// Whether a chaperone may do this, going by what their server knows.
pub spec fn is_allowed(setup: Setup, trip: Trip, journal: Journal, event: Event) -> Bool {
  bus = setup.bus
  if trip.doors.of(bus).is_closed { return event is :opened_doors }
  match event {
    :signed_in(student) => can_change(setup, trip, student) and not trip.is_aboard(student, bus)
    :signed_out(student) => can_change(setup, trip, student) and trip.is_aboard(student, bus)
    :excused(student) => can_change(setup, trip, student) and is_due(setup, trip, student)
    :accepted(_) => trip.completed_by(bus, event) is some(offer)
      and not offer.is_canceled
      and not trip.is_on_offer(offer.student, bus)
    :called_off(id) => trip.transfers.row(id) is some(offer) and not offer.is_settled()
    :unloaded | :closed_doors => trip.has_settled_all(bus)
    :undid(slip) => slip_to_undo(trip, journal, bus) == slip
    :opened_doors | :saw_doors(_, _) => false
    else => event.offer() is some(offer)
      and can_change(setup, trip, offer.student)
      and (trip.is_aboard(offer.student, bus) or is_due(setup, trip, offer.student))
      and offer.is_member == is_member(setup, trip, offer.student)
      and setup.peers.has(offer.to)
      and trip.doors.can_offer(bus, offer.to)
  }
}

// A command names a transfer by a student on the roster, whom its bus has on offer just once.
spec fn is_unambiguous(setup: Setup, trip: Trip, event: Event) -> Bool {
  if event is :accepted(id) | :called_off(id) and trip.transfers.row(id) is some(offer) {
    setup.roster.has(offer.student) and every other: TransferId {
      if other.0 == id.0 and trip.is_open(other, offer.student) { other == id }
    }
  } else {
    true
  }
}

spec fn can_change(setup: Setup, trip: Trip, student: Student) -> Bool {
  setup.roster.has(student) and not trip.is_on_offer(student, setup.bus)
}

fn is_member(setup: Setup, trip: Trip, student: Student) -> Bool {
  trip.groups.is_member(student, home_of(setup.roster, student), setup.bus)
}

fn is_due(setup: Setup, trip: Trip, student: Student) -> Bool {
  trip.is_due(student, home_of(setup.roster, student), setup.bus)
}

// While a student is on offer, only the other bus's acceptance may change their seat or their group
// here. If this bus could too, servers that heard of the two changes in different orders would
// disagree.
fn check_not_offered(setup: Setup, trip: Trip, student: Student) fails Refusal {
  if trip.open_offer(student, setup.bus) is not none { fail :in_transfer }
}

fn unanswered_offer(setup: Setup, trip: Trip, student: Student, from: Bus) -> (TransferId, Transfer)
    fails Refusal {
  (id, offer) = trip.open_offer(student, from) else fail :no_offer
  if offer.to != setup.bus { fail :no_offer }
  if offer.answer is :declined { fail :already_off }
  (id, offer)
}

fn find_peer(setup: Setup, name: Str) -> Bus fails Refusal {
  setup.peers.first_where(peer => peer == name) else fail :unknown_bus
}

fn find_student(setup: Setup, id: Str) -> Student fails Refusal {
  student = Student.of(id) else fail :unknown_student
  if not setup.roster.has(student) { fail :unknown_student }
  student
}

// What each bus's events add up to, for proofs. Nothing here depends on the order in which a server
// learned the events of different buses.
import ./journal { Journal }
import ./names { Bus }
import ./transfer { Answer, Transfer, TransferId }
import ./trip { Event, Offer, Trip }

pub spec fn door_turns(events: [Event]) -> Int {
  events.count(event => event is :closed_doors | :opened_doors)
}

pub spec fn ends_closed(events: [Event]) -> Bool {
  last = events.last() else return false
  match last {
    :closed_doors => true
    :opened_doors => false
    else => ends_closed(events[..events.size - 1])
  }
}

// The turn of the other bus's doors that these events acknowledge last.
pub spec fn turn_seen(events: [Event], other: Bus) -> Int {
  last = events.last() else return 0
  if last is :saw_doors(bus, turn) and bus == other { return turn }
  turn_seen(events[..events.size - 1], other)
}

// The index of the last event that a chaperone made, or -1 if there is none.
pub spec fn latest_command_at(events: [Event]) -> Int {
  claim result == -1 or (0 <= result < events.size and events[result] is not :saw_doors(_, _))
  claim every at in result + 1..events.size { events[at] is :saw_doors(_, _) }

  if events.last() is not some(:saw_doors(_, _)) { return events.size - 1 }
  latest_command_at(events[..events.size - 1])
}

pub spec fn offers(events: [Event]) -> [Event] { events.filter(event => event.is_offer()) }

// The event that makes this offer.
pub spec fn event_of(offer: Transfer) -> Event {
  Offer { student: offer.student, to: offer.to, is_member: offer.is_member }.event()
}

// The first thing that the receiving bus said about a transfer.
pub spec fn answer_in(events: [Event], id: TransferId) -> Answer {
  claim (result is :awaited) == not (events.has(:accepted(id)) or events.has(:called_off(id)))
  claim if result is :accepted { events.has(:accepted(id)) }
  claim if result is :declined { events.has(:called_off(id)) }

  last = events.last() else return :awaited
  earlier = answer_in(events[..events.size - 1], id)
  if earlier is not :awaited { return earlier }
  if last == :accepted(id) {
    :accepted
  } else if last == :called_off(id) {
    :declined
  } else {
    :awaited
  }
}

pub spec fn doors_follow(trip: Trip, journal: Journal) -> Bool {
  every bus: Bus {
    trip.doors.of(bus).turn == door_turns(journal.history(bus))
      and trip.doors.of(bus).is_closed == ends_closed(journal.history(bus))
  }
    and every bus: Bus, other: Bus {
      trip.doors.turn_seen(bus, other) == turn_seen(journal.history(bus), other)
    }
}

// There's a transfer for each offer, and it stands as its two buses have left it.
pub spec fn transfers_follow(trip: Trip, journal: Journal) -> Bool {
  every bus: Bus { trip.offer_count(bus) == offers(journal.history(bus)).size }
    and every id: TransferId {
      made = offers(journal.history(id.0))
      if trip.transfers.row(id) is some(offer) {
        1 <= id.1 <= made.size
          and made[id.1 - 1] == event_of(offer)
          and offer.from == id.0
          and offer.answer == answer_in(journal.history(offer.to), id)
          and offer.is_canceled == journal.history(offer.from).has(:called_off(id))
      } else {
        not (1 <= id.1 <= made.size)
      }
    }
    and every bus: Bus, id: TransferId {
      if journal.history(bus).has(:accepted(id)) or journal.history(bus).has(:called_off(id)) {
        trip.transfers.row(id) is not none
      }
    }
}

pub spec fn have_same_events(one: Journal, other: Journal) -> Bool {
  every bus: Bus { one.history(bus) == other.history(bus) }
}

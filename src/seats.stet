// Who is aboard, worked out from each bus's events, for proofs. Order matters in just one case: if
// a bus offers a student and later takes them back, a server that heard of the return before the
// acceptance would unseat them. `is_in_order` rules that out.
import ./history { answer_in, offers, transfers_follow }
import ./journal { Journal }
import ./names { Bus, Student }
import ./transfer { Answer, TransferId }
import ./trip { Event, Trip }

// Whether the event at this index of a bus's history put the student on that bus.
pub spec fn boards(trip: Trip, journal: Journal, bus: Bus, at: Int, student: Student) -> Bool {
  events = journal.history(bus)
  if not (0 <= at < events.size) { return false }
  match events[at] {
    :signed_in(signed) => signed == student
    :accepted(id) => trip.transfers.row(id) is some(offer)
      and offer.student == student
      and offer.to == bus
      and answer_in(events[..at], id) is :awaited
    else => false
  }
}

// Whether the bus had made this offer before the event at this index.
pub spec fn is_offered_before(journal: Journal, id: TransferId, at: Int) -> Bool {
  events = journal.history(id.0)
  0 <= at <= events.size and id.1 <= offers(events[..at]).size
}

// Whether the student has since been neither signed out nor handed over.
pub spec fn stays(trip: Trip, journal: Journal, bus: Bus, at: Int, student: Student) -> Bool {
  events = journal.history(bus)
  every later in 0..events.size {
    if later > at { events[later] != :signed_out(student) }
  }
    and every id: TransferId {
      if id.0 == bus
          and trip.transfers.row(id) is some(offer)
          and offer.student == student
          and offer.answer is :accepted {
        is_offered_before(journal, id, at)
      }
    }
}

pub spec fn is_seated(trip: Trip, journal: Journal, bus: Bus, student: Student) -> Bool {
  any at in 0..journal.history(bus).size {
    boards(trip, journal, bus, at, student) and stays(trip, journal, bus, at, student)
  }
}

pub spec fn seats_follow(trip: Trip, journal: Journal) -> Bool {
  every student: Student, bus: Bus {
    trip.is_aboard(student, bus) == is_seated(trip, journal, bus, student)
  }
}

// Whether the answer to each offer was learned before its student next boarded the offering bus.
pub spec fn is_in_order(trip: Trip, journal: Journal) -> Bool {
  every bus: Bus {
    every at in 0..journal.history(bus).size { waits_for_answers(trip, journal, bus, at) }
  }
}

pub spec fn waits_for_answers(trip: Trip, journal: Journal, bus: Bus, at: Int) -> Bool {
  every id: TransferId {
    if id.0 == bus
        and trip.transfers.row(id) is some(offer)
        and boards(trip, journal, bus, at, offer.student)
        and is_offered_before(journal, id, at) {
      is_answered_before(journal, id, offer.to, journal.position(bus, at))
    }
  }
}

pub spec fn is_answered_before(journal: Journal, id: TransferId, to: Bus, position: Int) -> Bool {
  any at, event in journal.history(to) {
    (event == :accepted(id) or event == :called_off(id)) and journal.position(to, at) < position
  }
}

// More events change nothing about what the earlier ones meant.
pub proof fn the_past_stands(was: Trip, earlier: Journal, now: Trip, later: Journal) {
  require transfers_follow(was, earlier), transfers_follow(now, later), later.extends(earlier)

  claim every id: TransferId {
    if was.transfers.row(id) is some(offer) {
      now.transfers.row(id) is some(same)
        and same.student == offer.student
        and same.to == offer.to
        and (offer.answer is :awaited or same.answer == offer.answer)
    }
  } by {
    if was.transfers.row(id) is some(offer) {
      answer_stands(earlier.history(offer.to), later.history(offer.to), id)
    }
  }

  claim every bus: Bus, student: Student {
    every at in 0..earlier.history(bus).size {
      boards(now, later, bus, at, student) == boards(was, earlier, bus, at, student)
    }
  }

  claim every id: TransferId {
    every at in 0..earlier.history(id.0).size {
      is_offered_before(later, id, at) == is_offered_before(earlier, id, at)
        and if is_offered_before(earlier, id, at) and now.transfers.row(id) is not none {
          was.transfers.row(id) is not none
        }
    }
  }
}

pub proof fn offers_grow(earlier: [Event], later: [Event]) {
  require earlier.is_prefix_of(later)

  claim offers(earlier).is_prefix_of(offers(later))
}

proof fn answer_stands(earlier: [Event], later: [Event], id: TransferId) {
  require earlier.is_prefix_of(later)

  claim answer_in(earlier, id) is :awaited or answer_in(later, id) == answer_in(earlier, id)
}

// One more event seats its student, unseats them, or leaves a seat alone.
pub proof fn seats_keep_following(
  was: Trip,
  earlier: Journal,
  now: Trip,
  later: Journal,
  bus: Bus,
  event: Event,
) {
  require transfers_follow(was, earlier), transfers_follow(now, later), later.continues(earlier)
  require later.history(bus) == earlier.history(bus) + [event]
  require every other: Bus {
    other == bus or later.history(other) == earlier.history(other)
  }

  require now.has_moved_by(was, bus, event)
  require if is_in_order(was, earlier) { seats_follow(was, earlier) }

  claim if is_in_order(now, later) { seats_follow(now, later) }

  the_past_stands(was, earlier, now, later)
  if is_in_order(now, later) {
    prove is_in_order(was, earlier)
    prove every id: TransferId {
      if now.transfers.row(id) is some(offer) and offer.answer is :accepted {
        was.transfers.row(id) is some(before)
          and (before.answer is :accepted
            or (event == :accepted(id) and was.completed_by(bus, event) == before))
      }
    }

    prove every student: Student, seat: Bus {
      now.is_aboard(student, seat) == is_seated(now, later, seat, student)
    } by {
      count = earlier.history(seat).size
      moved = was.completed_by(bus, event)
      comes = seat == bus and (event == :signed_in(student) or moved?.student == student)
      goes = (seat == bus and event == :signed_out(student))
        or (moved?.student == student and moved?.from == seat)
      prove boards(now, later, seat, count, student) == comes
      if comes {
        prove stays(now, later, seat, count, student)
      } else if goes {
        prove every at in 0..count {
          if boards(was, earlier, seat, at, student) { not stays(now, later, seat, at, student) }
        } by {
          if event is :accepted(id) {
            prove now.transfers.row(id)?.answer == Answer.accepted
            prove not is_answered_before(earlier, id, bus, earlier.position(seat, at))
          }
        }
      } else {
        prove every at in 0..count {
          if stays(now, later, seat, at, student) { stays(was, earlier, seat, at, student) }
        }

        prove every at in 0..count {
          if stays(was, earlier, seat, at, student) { stays(now, later, seat, at, student) }
        }
      }
    }
  }
}

// Who is aboard, in a group or excused, worked out from each bus's events, for proofs. The order of
// two buses' events matters in just one case: if a bus offers a student, a server has to hear the
// answer before it hears that the bus has taken them back or unloaded. `is_in_order` says so.
import ./history { answer_in, offers, transfers_follow }
import ./journal { Journal }
import ./names { Bus, Student }
import ./transfer { Answer, Transfer, TransferId }
import ./trip { Event, Slip, Trip }

// How one student stands with one bus. `is_member` is none while it's as the roster has it.
pub data Place {
  is_aboard: Bool = false,
  is_member: Bool? = none,
  is_excused: Bool = false,
  got_off: Bool = false,  // at the latest stop, which only the events show, and not a Trip
}

// What one of a bus's events does to a student's place there.
pub type Effect =
  | nothing
  | boards(joins: Bool)
  | gets_off
  | stop
  | excusal
  | moves(leaves: Bool)
  | undoes(Slip)

pub spec fn place_in(trip: Trip, student: Student, bus: Bus) -> Place {
  Place {
    is_aboard: trip.is_aboard(student, bus),
    is_member: trip.groups.change(student, bus),
    is_excused: trip.groups.is_excused(student, bus),
  }
}

pub spec fn Place.after(self, effect: Effect) -> Place {
  match effect {
    :nothing => self
    :boards(joins) => Place {
      ..self,
      is_aboard: true,
      is_member: if joins { true } else { @is_member },
      is_excused: false,
    }
    :gets_off => Place { ..self, is_aboard: false }
    :stop => Place {
      ..self,
      is_aboard: false,
      is_member: if @is_aboard { true } else { @is_member },
      got_off: @is_aboard,
    }
    :excusal => Place { ..self, is_excused: true }
    :moves(leaves) => Place {
      ..self,
      is_aboard: false,
      is_member: if leaves { false } else { @is_member },
    }
    :undoes(:sign_in(_, was_excused)) => Place {
      ..self,
      is_aboard: false,
      is_excused: @is_excused or was_excused,
    }
    :undoes(:sign_out(_)) => Place { ..self, is_aboard: true }
    :undoes(:excusal(_)) => Place { ..self, is_excused: false }
    :undoes(:stop) => Place { ..self, is_aboard: @is_aboard or @got_off, got_off: false }
  }
}

// Whether the event at this index of a bus's history put the student on that bus.
pub spec fn boards(trip: Trip, journal: Journal, bus: Bus, at: Int, student: Student) -> Bool {
  events = journal.history(bus)
  if not (0 <= at < events.size) { return false }
  match events[at] {
    :signed_in(signed) => signed == student
    :accepted(id) => trip.transfers.row(id) is some(offer)
      and offer.student == student
      and offer.to == bus
      and answer_in(events[..at], id) is :awaited
    else => false
  }
}

pub spec fn concerns(slip: Slip, student: Student) -> Bool {
  match slip {
    :sign_in(named, _) | :sign_out(named) | :excusal(named) => named == student
    :stop => true
  }
}

// Whether the bus had made this offer before the event at this index.
pub spec fn is_offered_before(journal: Journal, id: TransferId, at: Int) -> Bool {
  events = journal.history(id.0)
  0 <= at <= events.size and id.1 <= offers(events[..at]).size
}

// The transfer that an offer at this index of a bus's history makes.
pub spec fn offer_at(trip: Trip, journal: Journal, bus: Bus, at: Int) -> Transfer? {
  events = journal.history(bus)
  if not (0 <= at < events.size) { return none }
  number = offers(events[..at]).size + 1
  if number <= Int.max_value() { trip.transfers.row((bus, number)) } else { none }
}

// An offer that's ever accepted counts from where it was made, so that no other bus's event has to
// be fitted in among this one's.
pub spec fn effect_at(trip: Trip, journal: Journal, bus: Bus, at: Int, student: Student) -> Effect {
  events = journal.history(bus)
  if not (0 <= at < events.size) { return :nothing }
  if boards(trip, journal, bus, at, student) {
    return :boards(events[at] is :accepted(id) and trip.transfers.row(id)?.is_member == true)
  }

  match events[at] {
    :signed_out(named) if named == student => :gets_off
    :excused(named) if named == student => :excusal
    :unloaded => :stop
    :undid(slip) if concerns(slip, student) => :undoes(slip)
    event if event.is_offer() => {
      offer = offer_at(trip, journal, bus, at) else return :nothing
      if offer.student == student and offer.answer is :accepted {
        :moves(offer.is_member)
      } else {
        :nothing
      }
    }
    else => :nothing
  }
}

// The student's place after the bus's first `count` events.
pub spec fn place_after(
  trip: Trip,
  journal: Journal,
  bus: Bus,
  count: Int,
  student: Student,
) -> Place {
  claim if result.is_excused {
    journal.history(bus).has(:excused(student))
      or journal.history(bus).has(:undid(:sign_in(student, true)))
  }

  if count <= 0 { return Place {} }
  place_after(trip, journal, bus, count - 1, student)
    .after(effect_at(trip, journal, bus, count - 1, student))
}

pub spec fn are_those_who_got_off(
  students: [Student],
  trip: Trip,
  journal: Journal,
  bus: Bus,
) -> Bool {
  every student: Student {
    students.has(student)
      == place_after(trip, journal, bus, journal.history(bus).size, student).got_off
  }
}

pub spec fn seats_follow(trip: Trip, journal: Journal) -> Bool {
  every student: Student, bus: Bus {
    place = place_after(trip, journal, bus, journal.history(bus).size, student)
    place_in(trip, student, bus) == Place { ..place, got_off: false }
  }
}

// Whether the event at this index would mean something else if it overtook an acceptance.
pub spec fn needs_answers(
  trip: Trip,
  journal: Journal,
  bus: Bus,
  at: Int,
  student: Student,
) -> Bool {
  boards(trip, journal, bus, at, student)
    or journal.history(bus).get(at) is some(:unloaded)
    or (journal.history(bus).get(at) is some(:undid(slip)) and concerns(slip, student))
}

// Whether the answer to each offer was learned before the offering bus next unloaded, or its
// student next boarded it.
pub spec fn is_in_order(trip: Trip, journal: Journal) -> Bool {
  every bus: Bus {
    every at in 0..journal.history(bus).size { waits_for_answers(trip, journal, bus, at) }
  }
}

pub spec fn waits_for_answers(trip: Trip, journal: Journal, bus: Bus, at: Int) -> Bool {
  every id: TransferId {
    if id.0 == bus
        and trip.transfers.row(id) is some(offer)
        and needs_answers(trip, journal, bus, at, offer.student)
        and is_offered_before(journal, id, at) {
      is_answered_before(journal, id, offer.to, journal.position(bus, at))
    }
  }
}

pub spec fn is_answered_before(journal: Journal, id: TransferId, to: Bus, position: Int) -> Bool {
  any at, event in journal.history(to) {
    (event == :accepted(id) or event == :called_off(id)) and journal.position(to, at) < position
  }
}

// More events change nothing about what the earlier ones meant.
pub proof fn the_past_stands(was: Trip, earlier: Journal, now: Trip, later: Journal) {
  require transfers_follow(was, earlier), transfers_follow(now, later), later.extends(earlier)

  claim every id: TransferId {
    if was.transfers.row(id) is some(offer) {
      now.transfers.row(id) is some(same)
        and same.student == offer.student
        and same.to == offer.to
        and same.is_member == offer.is_member
        and (offer.answer is :awaited or same.answer == offer.answer)
    }
  } by {
    if was.transfers.row(id) is some(offer) {
      answer_stands(earlier.history(offer.to), later.history(offer.to), id)
    }
  }

  claim every bus: Bus, student: Student {
    every at in 0..earlier.history(bus).size {
      boards(now, later, bus, at, student) == boards(was, earlier, bus, at, student)
    }
  }

  claim every id: TransferId {
    every at in 0..earlier.history(id.0).size {
      is_offered_before(later, id, at) == is_offered_before(earlier, id, at)
        and if is_offered_before(earlier, id, at) and now.transfers.row(id) is not none {
          was.transfers.row(id) is not none
        }
    }
  }
}

pub proof fn offers_grow(earlier: [Event], later: [Event]) {
  require earlier.is_prefix_of(later)

  claim offers(earlier).is_prefix_of(offers(later))
}

proof fn answer_stands(earlier: [Event], later: [Event], id: TransferId) {
  require earlier.is_prefix_of(later)

  claim answer_in(earlier, id) is :awaited or answer_in(later, id) == answer_in(earlier, id)
}

// Two servers agree on a place if they agree on each effect, even if the second has more events.
pub proof fn same_effects_give_same_place(
  was: Trip,
  earlier: Journal,
  now: Trip,
  later: Journal,
  bus: Bus,
  count: Int,
  student: Student,
) {
  require every at in 0..count {
    effect_at(now, later, bus, at, student) == effect_at(was, earlier, bus, at, student)
  }

  claim place_after(now, later, bus, count, student)
    == place_after(was, earlier, bus, min(count, earlier.history(bus).size), student)

  if count > 0 {
    same_effects_give_same_place(was, earlier, now, later, bus, count - 1, student)
  }
}

// An earlier event only comes to have another effect if it's an offer that has since been accepted.
pub proof fn effect_stands(
  was: Trip,
  earlier: Journal,
  now: Trip,
  later: Journal,
  bus: Bus,
  at: Int,
  student: Student,
) {
  require transfers_follow(was, earlier), transfers_follow(now, later), later.extends(earlier)
  require 0 <= at < earlier.history(bus).size

  claim if earlier.history(bus)[at].is_offer()
      and offer_at(was, earlier, bus, at) is some(offer)
      and offer.student == student
      and offer.answer is :awaited
      and offer_at(now, later, bus, at)?.answer == Answer.accepted {
    effect_at(was, earlier, bus, at, student) is :nothing
      and effect_at(now, later, bus, at, student) == :moves(offer.is_member)
  } else {
    effect_at(now, later, bus, at, student) == effect_at(was, earlier, bus, at, student)
  }

  claim offer_at(now, later, bus, at) == offer_at(now, earlier, bus, at)

  the_past_stands(was, earlier, now, later)
  events = earlier.history(bus)
  offers_grow(events[..at + 1], events)
}

// An acceptance does the same now as it would have done straight after its offer.
proof fn acceptance_can_wait(
  was: Trip,
  earlier: Journal,
  now: Trip,
  later: Journal,
  id: TransferId,
  offer: Transfer,
  count: Int,
) {
  require transfers_follow(was, earlier), transfers_follow(now, later), later.extends(earlier)
  require was.transfers.row(id) == offer, offer.answer is :awaited
  require now.transfers.row(id)?.answer == Answer.accepted
  require every other: TransferId {
    if other != id and now.transfers.row(other)?.answer == Answer.accepted {
      was.transfers.row(other)?.answer == Answer.accepted
    }
  }

  require every at in 0..earlier.history(id.0).size {
    not (is_offered_before(earlier, id, at)
      and needs_answers(was, earlier, id.0, at, offer.student))
  }

  require 0 <= count <= earlier.history(id.0).size

  claim place_after(now, later, id.0, count, offer.student)
    == place_after(was, earlier, id.0, count, offer.student)
      .after(if is_offered_before(earlier, id, count) { :moves(offer.is_member) } else { :nothing })

  if count > 0 {
    acceptance_can_wait(was, earlier, now, later, id, offer, count - 1)
    effect_stands(was, earlier, now, later, id.0, count - 1, offer.student)
  }
}

// One more event has its own effect, and an acceptance also gives its offer one.
pub proof fn seats_keep_following(
  was: Trip,
  earlier: Journal,
  now: Trip,
  later: Journal,
  bus: Bus,
  event: Event,
  got_off: [Student],
) {
  require transfers_follow(was, earlier), transfers_follow(now, later), later.continues(earlier)
  require later.history(bus) == earlier.history(bus) + [event]
  require every other: Bus {
    other == bus or later.history(other) == earlier.history(other)
  }

  require if event is :undid(:stop) { are_those_who_got_off(got_off, was, earlier, bus) }
  require now.has_moved_by(was, bus, event, got_off)
  require now.has_regrouped_by(was, bus, event), now.has_excused_by(was, bus, event)
  require if is_in_order(was, earlier) { seats_follow(was, earlier) }

  claim if is_in_order(now, later) { seats_follow(now, later) }

  the_past_stands(was, earlier, now, later)
  if is_in_order(now, later) {
    prove is_in_order(was, earlier)
    prove every id: TransferId {
      if now.transfers.row(id) is some(offer) and offer.answer is :accepted {
        was.transfers.row(id) is some(before)
          and (before.answer is :accepted
            or (event == :accepted(id) and was.completed_by(bus, event) == before))
      }
    }

    prove every student: Student, seat: Bus {
      place = place_after(now, later, seat, later.history(seat).size, student)
      place_in(now, student, seat) == Place { ..place, got_off: false }
    } by {
      count = earlier.history(seat).size
      if event is :accepted(id)
          and was.completed_by(bus, event) is some(offer)
          and offer.student == student
          and offer.from == seat {
        prove now.transfers.row(id)?.answer == Answer.accepted
        prove every at in 0..count {
          not (is_offered_before(earlier, id, at)
            and needs_answers(was, earlier, seat, at, student))
        } by {
          prove not is_answered_before(earlier, id, bus, earlier.position(seat, at))
        }

        acceptance_can_wait(was, earlier, now, later, id, offer, count)
      } else {
        // No offer of this student by this bus was just accepted, so the past has the same effects.
        prove every at in 0..count {
          effect_at(now, later, seat, at, student) == effect_at(was, earlier, seat, at, student)
        } by {
          effect_stands(was, earlier, now, later, seat, at, student)
        }

        same_effects_give_same_place(was, earlier, now, later, seat, count, student)
      }

      moved = was.completed_by(bus, event)
      prove boards(now, later, seat, count, student)
        == (seat == bus and (event == :signed_in(student) or moved?.student == student))
      prove effect_at(now, later, seat, count, student) is not :moves(_)
    }
  }
}

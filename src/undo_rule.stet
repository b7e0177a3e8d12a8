// Why an undo is safe, whatever other buses have done since the slip. This is only for proofs.
import ./commands { is_allowed }
import ./history { latest_command_at, offers }
import ./names { Bus, Student }
import ./seat_order { has_acted_fairly, undo_spares_offers }
import ./seats {
  concerns, effect_at, effect_stands, is_in_order, place_after, place_in,
  same_effects_give_same_place, the_past_stands,
}
import ./setup { Setup }
import ./state { State }
import ./transfer { TransferId }
import ./trip { Event, Slip }
import ./undo { slip_to_undo }

// Whether each excusal that an undo brought back was one that the chaperone had given.
pub spec fn invents_no_excusal(events: [Event]) -> Bool {
  every student: Student {
    if events.has(:undid(:sign_in(student, true))) { events.has(:excused(student)) }
  }
}

pub proof fn excusals_stay_real(setup: Setup, was: State, now: State) {
  require now.journal.extends(was.journal), has_acted_fairly(setup, was, now)
  require invents_no_excusal(was.journal.history(setup.bus))

  claim invents_no_excusal(now.journal.history(setup.bus))
}

// A slip's students weren't on offer, and a later offer would be the latest command. So `undo`
// needn't check for one.
pub proof fn offers_stay_spared(setup: Setup, was: State, now: State) {
  require was.is_consistent(), now.is_consistent(), now.journal.extends(was.journal)
  require has_acted_fairly(setup, was, now), undo_spares_offers(was, setup.bus)

  claim undo_spares_offers(now, setup.bus)

  bus = setup.bus
  (before, after) = (was.journal.history(bus), now.journal.history(bus))
  if slip_to_undo(now.trip, now.journal, bus) is some(slip) {
    prove latest_command_at(after) == latest_command_at(before)
      or (latest_command_at(after) == before.size and after.size == before.size + 1)
    no_new_offer_awaits(was, now, bus)
    if latest_command_at(after) != latest_command_at(before) {
      prove is_allowed(setup, was.trip, was.journal, after[before.size])
    }
  }
}

proof fn no_new_offer_awaits(was: State, now: State, bus: Bus) {
  require was.is_consistent(), now.is_consistent(), now.journal.extends(was.journal)

  spec (before, after) = (was.journal.history(bus), now.journal.history(bus))

  require every at in before.size..after.size { not after[at].is_offer() }

  claim every id: TransferId {
    if id.0 == bus and now.trip.transfers.row(id) is some(offer) and offer.answer is :awaited {
      was.trip.transfers.row(id) is some(same)
        and same.student == offer.student
        and same.from == bus
        and same.answer is :awaited
    }
  }

  the_past_stands(was.trip, was.journal, now.trip, now.journal)
  prove offers(after[before.size..]).is_empty()
}

// An undo leaves each of its students aboard or excused just as they were before the slip, whatever
// the server has learned since. `first` is its state just before the slip, and `was` and `now` are
// those just before and after the undo.
pub proof fn undo_puts_back(
  setup: Setup,
  first: State,
  was: State,
  now: State,
  slip: Slip,
  student: Student,
) {
  spec bus = setup.bus
  spec (count, events) = (first.journal.history(bus).size, was.journal.history(bus))

  require first.is_consistent(), was.is_consistent(), now.is_consistent()
  require is_in_order(first.trip, first.journal), is_in_order(now.trip, now.journal)
  require was.journal.extends(first.journal), now.journal.extends(was.journal)
  require latest_command_at(events) == count,
    is_allowed(setup, first.trip, first.journal, events[count])
  require slip_to_undo(was.trip, was.journal, bus) == slip, concerns(slip, student)
  require now.journal.history(bus) == events + [:undid(slip)]

  claim now.trip.is_aboard(student, bus) == first.trip.is_aboard(student, bus)
  claim now.trip.groups.is_excused(student, bus) == first.trip.groups.is_excused(student, bus)

  // The slip was allowed, so no acceptance can have moved the student since.
  prove not first.trip.is_on_offer(student, bus)
  place_stands(first, was, bus, student)
  place_stands(first, now, bus, student)
  place = place_after(first.trip, first.journal, bus, count, student)
  prove place_in(first.trip, student, bus).is_aboard == place.is_aboard
    and place_in(first.trip, student, bus).is_excused == place.is_excused
  acknowledgments_move_nobody(now, bus, count + 1, events.size, student)
  undone = place.after(effect_at(now.trip, now.journal, bus, count, student)).after(:undoes(slip))
  prove place_after(now.trip, now.journal, bus, events.size + 1, student) == undone
  prove place_in(now.trip, student, bus).is_aboard == undone.is_aboard
    and place_in(now.trip, student, bus).is_excused == undone.is_excused
}

// Later news doesn't change how a student stood, if they weren't on offer.
proof fn place_stands(was: State, now: State, bus: Bus, student: Student) {
  require was.is_consistent(), now.is_consistent(), now.journal.extends(was.journal)
  require not was.trip.is_on_offer(student, bus)

  spec count = was.journal.history(bus).size

  claim place_after(now.trip, now.journal, bus, count, student)
    == place_after(was.trip, was.journal, bus, count, student)

  prove every at in 0..count {
    effect_at(now.trip, now.journal, bus, at, student)
      == effect_at(was.trip, was.journal, bus, at, student)
  } by {
    effect_stands(was.trip, was.journal, now.trip, now.journal, bus, at, student)
  }

  same_effects_give_same_place(was.trip, was.journal, now.trip, now.journal, bus, count, student)
}

proof fn acknowledgments_move_nobody(state: State, bus: Bus, from: Int, to: Int, student: Student) {
  require 0 <= from <= to <= state.journal.history(bus).size
  require every at in from..to { state.journal.history(bus)[at] is :saw_doors(_, _) }

  claim place_after(state.trip, state.journal, bus, to, student)
    == place_after(state.trip, state.journal, bus, from, student)

  if to > from {
    acknowledgments_move_nobody(state, bus, from, to - 1, student)
  }
}

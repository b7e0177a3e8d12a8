// Why every server learns an offer's answer before its student's return, or the next stop. The
// offering bus waits for the answer, and news keeps the sender's order. This is only for proofs.
import ./commands { is_allowed }
import ./exchange { has_no_repeats, is_from, is_learned_after_the_rest, News, reaches }
import ./history { event_of, offers }
import ./journal { Journal }
import ./names { Bus, Student }
import ./roster { home_of }
import ./seats {
  concerns, effect_at, effect_stands, is_answered_before, is_in_order, is_offered_before,
  needs_answers, offers_grow, place_in, same_effects_give_same_place, the_past_stands,
  waits_for_answers,
}
import ./setup { Setup }
import ./state { State }
import ./transfer { Transfer, TransferId }
import ./trip { Trip }
import ./undo { slip_to_undo }

// The student is aboard the offering bus or due on it, and the offer is right about their group.
spec fn is_current(setup: Setup, trip: Trip, offer: Transfer) -> Bool {
  home = home_of(setup.roster, offer.student)
  (trip.is_aboard(offer.student, setup.bus) or trip.is_due(offer.student, home, setup.bus))
    and offer.is_member == trip.groups.is_member(offer.student, home, setup.bus)
}

// Each offer that awaits an answer is current, and its student is on no other such offer.
pub spec fn keeps_offers_current(setup: Setup, trip: Trip) -> Bool {
  bus = setup.bus
  every id: TransferId {
    if id.0 == bus and trip.transfers.row(id) is some(offer) and offer.answer is :awaited {
      is_current(setup, trip, offer) and every other: TransferId {
        if other.0 == bus
            and trip.transfers.row(other) is some(second)
            and second.answer is :awaited
            and second.student == offer.student {
          other == id
        }
      }
    }
  }
}

// Whether an undo would leave alone each student whose offer by this bus awaits an answer.
pub spec fn undo_spares_offers(state: State, bus: Bus) -> Bool {
  slip = slip_to_undo(state.trip, state.journal, bus) else return true
  every id: TransferId {
    if id.0 == bus and state.trip.transfers.row(id) is some(offer) and offer.answer is :awaited {
      not concerns(slip, offer.student)
    }
  }
}

// Whether all that the bus itself has done since is one allowed command, or acknowledgments.
pub spec fn has_acted_fairly(setup: Setup, was: State, now: State) -> Bool {
  (before, after) = (was.journal.history(setup.bus), now.journal.history(setup.bus))
  every at in before.size..after.size {
    after[at] is :saw_doors(_, _)
      or (after.size == before.size + 1 and is_allowed(setup, was.trip, was.journal, after[at]))
  }
}

// A bus only takes a student back, or unloads, when each of its offers of them has been answered.
pub proof fn own_events_keep_order(setup: Setup, was: State, now: State) {
  require was.is_consistent(), now.is_consistent(), now.journal.continues(was.journal)
  require has_acted_fairly(setup, was, now), undo_spares_offers(was, setup.bus)

  claim every at in was.journal.history(setup.bus).size..now.journal.history(setup.bus).size {
    waits_for_answers(now.trip, now.journal, setup.bus, at)
  } by {
    bus = setup.bus
    the_past_stands(was.trip, was.journal, now.trip, now.journal)
    prove every id: TransferId {
      if id.0 == bus
          and now.trip.transfers.row(id) is some(offer)
          and needs_answers(now.trip, now.journal, bus, at, offer.student)
          and is_offered_before(now.journal, id, at) {
        is_answered_before(now.journal, id, offer.to, now.journal.position(bus, at))
      }
    } by {
      if now.trip.transfers.row(id) is some(offer) {
        prove is_allowed(setup, was.trip, was.journal, now.journal.history(bus)[at])
          and at == was.journal.history(bus).size
        prove now.journal.history(bus)[..at] == was.journal.history(bus)
        prove was.trip.transfers.row(id) is some(before)
          and before.student == offer.student
          and before.to == offer.to
        prove was.trip.transfers.row(id) is some(before) and before.answer is not :awaited
        prove any index, event in was.journal.history(offer.to) {
          event == :accepted(id) or event == :called_off(id)
        }

        prove every index, event in was.journal.history(offer.to) {
          now.journal.history(offer.to)[index] == event
            and now.journal.position(offer.to, index) < now.journal.position(bus, at)
        }
      }
    }
  }
}

// Whether two servers have the same event wherever both have one.
pub spec fn never_differ(one: Journal, other: Journal) -> Bool {
  every bus: Bus {
    one.history(bus).is_prefix_of(other.history(bus))
      or other.history(bus).is_prefix_of(one.history(bus))
  }
}

proof fn servers_agree_on_offers(one: State, other: State) {
  require one.is_consistent(), other.is_consistent(), never_differ(one.journal, other.journal)

  claim every id: TransferId {
    if one.trip.transfers.row(id) is some(offer) and other.trip.transfers.row(id) is some(same) {
      same.student == offer.student and same.to == offer.to
    }
  } by {
    (ours, theirs) = (one.journal.history(id.0), other.journal.history(id.0))
    if ours.is_prefix_of(theirs) { offers_grow(ours, theirs) } else { offers_grow(theirs, ours) }
  }
}

// An event that came in news was learned after all that its sender had learned before it.
proof fn news_keeps_order(
  source: Journal,
  was: Journal,
  now: Journal,
  buses: [Bus],
  news: News,
  bus: Bus,
  at: Int,
) {
  require has_no_repeats(buses), is_from(source, buses, news), reaches(was, buses, news.after)
  require every other: Bus { buses.has(other) or source.history(other).is_empty() }
  require now.continues(was), was.history(bus).size <= at < now.history(bus).size
  require is_learned_after_the_rest(news.entries, now, bus, at)

  claim at < source.history(bus).size
  claim every other: Bus {
    every earlier in 0..source.history(other).size {
      if source.position(other, earlier) < source.position(bus, at) {
        earlier < now.history(other).size and now.position(other, earlier) < now.position(bus, at)
      }
    }
  }
}

// A boarding or a stop that came after the answers at the sender comes after them here too.
pub proof fn others_events_keep_order(
  source: State,
  was: State,
  now: State,
  buses: [Bus],
  news: News,
  bus: Bus,
  at: Int,
) {
  require source.is_consistent(), is_in_order(source.trip, source.journal), now.is_consistent()
  require never_differ(source.journal, now.journal)
  require has_no_repeats(buses),
    is_from(source.journal, buses, news),
    reaches(was.journal, buses, news.after)
  require every other: Bus { buses.has(other) or source.journal.history(other).is_empty() }
  require now.journal.continues(was.journal),
    was.journal.history(bus).size <= at < now.journal.history(bus).size
  require is_learned_after_the_rest(news.entries, now.journal, bus, at)

  claim waits_for_answers(now.trip, now.journal, bus, at)

  news_keeps_order(source.journal, was.journal, now.journal, buses, news, bus, at)
  servers_agree_on_offers(source, now)
  (theirs, ours) = (source.journal.history(bus), now.journal.history(bus))
  prove theirs[..at] == ours[..at] and theirs[at] == ours[at]
  offers_grow(theirs[..at], theirs)
  prove waits_for_answers(source.trip, source.journal, bus, at)
  prove every student: Student {
    if needs_answers(now.trip, now.journal, bus, at, student) {
      needs_answers(source.trip, source.journal, bus, at, student)
    }
  }

  prove every id: TransferId {
    if id.0 == bus
        and now.trip.transfers.row(id) is some(offer)
        and needs_answers(now.trip, now.journal, bus, at, offer.student)
        and is_offered_before(now.journal, id, at) {
      is_answered_before(now.journal, id, offer.to, now.journal.position(bus, at))
    }
  }
}

// Only the new events need checking.
pub proof fn order_is_kept(was: State, now: State) {
  require was.is_consistent(), now.is_consistent(), now.journal.continues(was.journal)
  require is_in_order(was.trip, was.journal)
  require every bus: Bus {
    every at in was.journal.history(bus).size..now.journal.history(bus).size {
      waits_for_answers(now.trip, now.journal, bus, at)
    }
  }

  claim is_in_order(now.trip, now.journal)

  the_past_stands(was.trip, was.journal, now.trip, now.journal)
  prove every bus: Bus {
    every at in 0..was.journal.history(bus).size {
      waits_for_answers(now.trip, now.journal, bus, at)
    }
  } by {
    prove waits_for_answers(was.trip, was.journal, bus, at)
    prove every id: TransferId, to: Bus {
      if is_answered_before(was.journal, id, to, was.journal.position(bus, at)) {
        is_answered_before(now.journal, id, to, now.journal.position(bus, at))
      }
    }
  }
}

// An offer is current when it's made, and the bus can do nothing to its student until the answer.
pub proof fn offers_stay_current(setup: Setup, was: State, now: State) {
  require was.is_consistent(), now.is_consistent(), now.journal.continues(was.journal)
  require is_in_order(was.trip, was.journal), is_in_order(now.trip, now.journal)
  require keeps_offers_current(setup, was.trip), has_acted_fairly(setup, was, now)
  require undo_spares_offers(was, setup.bus)

  claim keeps_offers_current(setup, now.trip)

  // Until its answer, nothing about an offer's student changes on the offering bus.
  claim every id: TransferId {
    if id.0 == setup.bus
        and now.trip.transfers.row(id) is some(offer)
        and offer.answer is :awaited {
      place_in(now.trip, offer.student, setup.bus) == place_in(was.trip, offer.student, setup.bus)
    }
  }

  bus = setup.bus
  (before, after) = (was.journal.history(bus), now.journal.history(bus))
  the_past_stands(was.trip, was.journal, now.trip, now.journal)
  prove offers(after) == offers(before) + offers(after[before.size..])
  prove every id: TransferId {
    if id.0 == bus
        and now.trip.transfers.row(id) is some(offer)
        and was.trip.transfers.row(id) is none {
      after.size == before.size + 1
        and id.1 == offers(before).size + 1
        and after[before.size] == event_of(offer)
        and is_current(setup, was.trip, offer)
        and not was.trip.is_on_offer(offer.student, bus)
    }
  } by {
    if id.0 == bus
        and now.trip.transfers.row(id) is not none
        and was.trip.transfers.row(id) is none {
      prove not offers(after[before.size..]).is_empty()
      prove after.size == before.size + 1
    }
  }

  prove every id: TransferId {
    if id.0 == bus and now.trip.transfers.row(id) is some(offer) and offer.answer is :awaited {
      place_in(now.trip, offer.student, bus) == place_in(was.trip, offer.student, bus)
    }
  } by {
    if now.trip.transfers.row(id) is some(offer) {
      prove was.trip.transfers.row(id) is none or was.trip.is_on_offer(offer.student, bus)
      prove every other: TransferId {
        if other.0 == bus
            and now.trip.transfers.row(other) is some(done)
            and done.student == offer.student
            and done.answer is :accepted {
          was.trip.transfers.row(other) is some(same)
            and same.student == offer.student
            and same.answer is :accepted
        }
      }

      prove every at in 0..before.size {
        effect_at(now.trip, now.journal, bus, at, offer.student)
          == effect_at(was.trip, was.journal, bus, at, offer.student)
      } by {
        effect_stands(was.trip, was.journal, now.trip, now.journal, bus, at, offer.student)
      }

      prove every at in before.size..after.size {
        effect_at(now.trip, now.journal, bus, at, offer.student) is :nothing
      }

      same_effects_give_same_place(
        was.trip, was.journal, now.trip, now.journal, bus, after.size, offer.student,
      )
    }
  }
}

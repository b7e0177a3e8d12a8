// Why a bus that thinks it has all of another's offers really does. This is only for proofs. Every
// step keeps `keeps_door_rule`, `no_offer_is_on_its_way` follows from that, and network.stet's
// `cleared_bus_owes_nothing` concludes that no bus is cleared with a transfer pending.
import ./history { door_turns, ends_closed, turn_seen }
import ./journal { Journal }
import ./names { Bus }
import ./state { State }
import ./trip { Event }

pub spec fn highest_turn_seen(events: [Event], other: Bus) -> Int {
  claim result >= turn_seen(events, other) and result >= 0
  claim every event in events {
    if event is :saw_doors(bus, turn) and bus == other { turn <= result }
  }

  claim result == 0 or any event in events {
    event is :saw_doors(bus, turn) and bus == other and turn == result
  }

  last = events.last() else return 0
  earlier = highest_turn_seen(events[..events.size - 1], other)
  if last is :saw_doors(bus, turn) and bus == other { max(earlier, turn) } else { earlier }
}

spec fn last_open_turn(events: [Event]) -> Int {
  door_turns(events) - if ends_closed(events) { 1 } else { 0 }
}

// What a bus's own journal shows: it acknowledged only what it had heard, and made each offer with
// its doors open, their last turn acknowledged, and no word that the other bus had closed.
pub spec fn keeps_door_rule(journal: Journal, bus: Bus) -> Bool {
  own = journal.history(bus)
  every other: Bus {
    highest_turn_seen(own, other) <= door_turns(journal.history(other))
  }
    and every at, event in own {
      if event.offer() is some(offer) {
        was_free_to_offer(own[..at], journal.history(offer.to), bus, offer.to)
      }
    }
}

pub spec fn was_free_to_offer(before: [Event], theirs: [Event], bus: Bus, to: Bus) -> Bool {
  not ends_closed(before)
    and door_turns(before) <= highest_turn_seen(theirs, bus)
    and highest_turn_seen(before, to) <= last_open_turn(theirs)
}

pub proof fn doors_only_advance(earlier: [Event], later: [Event]) {
  require earlier.is_prefix_of(later)

  claim door_turns(earlier) <= door_turns(later)
  claim last_open_turn(earlier) <= last_open_turn(later)
  claim if door_turns(earlier) == door_turns(later) { ends_closed(earlier) == ends_closed(later) }
  claim every other: Bus {
    highest_turn_seen(earlier, other) <= highest_turn_seen(later, other)
  }
}

// Whether what one server has heard of a bus is the start of what that bus really did.
pub spec fn has_heard_truly(heard: Journal, own: Journal, bus: Bus) -> Bool {
  heard.history(bus).is_prefix_of(own.history(bus))
}

// However much of `from`'s history is still on its way, none of that is an offer to `to`.
pub proof fn no_offer_is_on_its_way(at_from: State, at_to: State, from: Bus, to: Bus) {
  require at_from.is_consistent(), keeps_door_rule(at_from.journal, from)
  require at_to.is_consistent(), keeps_door_rule(at_to.journal, to)
  require has_heard_truly(at_to.journal, at_from.journal, from)
  require has_heard_truly(at_from.journal, at_to.journal, to)
  require at_to.trip.doors.has_all_offers(from, to)

  claim every at, event in at_from.journal.history(from) {
    if event.is_offer_to(to) { at < at_to.journal.history(from).size }
  } by {
    doors_only_advance(at_from.journal.history(to), at_to.journal.history(to))
    if at >= at_to.journal.history(from).size {
      doors_only_advance(at_to.journal.history(from), at_from.journal.history(from)[..at])
    }
  }
}

// The rule still holds after more events, if each of the bus's own kept it when it was made.
pub proof fn door_rule_lasts(was: Journal, now: Journal, bus: Bus) {
  require keeps_door_rule(was, bus), now.extends(was)
  require every at in was.history(bus).size..now.history(bus).size {
    event = now.history(bus)[at]
    (if event is :saw_doors(other, turn) { turn <= door_turns(now.history(other)) })
      and (if event.offer() is some(offer) {
        was_free_to_offer(now.history(bus)[..at], was.history(offer.to), bus, offer.to)
      })
  }

  claim keeps_door_rule(now, bus)

  prove every other: Bus {
    door_turns(was.history(other)) <= door_turns(now.history(other))
      and last_open_turn(was.history(other)) <= last_open_turn(now.history(other))
      and highest_turn_seen(was.history(other), bus) <= highest_turn_seen(now.history(other), bus)
  } by {
    doors_only_advance(was.history(other), now.history(other))
  }
}

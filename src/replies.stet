// Words what a chaperone is told.
import ./commands { Refusal }
import ./contacts { Contact, has_dispute }
import ./controls { Query }
import ./departure
import ./headcount
import ./names { Bus, Student }
import ./setup { Setup }
import ./state { State }
import ./transfer { Transfer }
import ./trip { Event, Trip }

pub data Reply { headline: Text, details: List<Text> = [] }

// An empty line ends each reply.
pub fn Reply.lines(self) -> Text {
  claim is_clearance(result) == is_clearance(@headline)

  "{@headline}\n{@details.map(detail => "  {detail}\n").join("")}\n"
}

pub spec fn is_clearance(text: [u8]) -> Bool { text.starts_with("CLEARED") }

pub fn refused(refusal: Refusal) -> Reply {
  claim not is_clearance(result.headline)

  Reply { headline: "ERR {refusal.name}: {refusal.advice}" }
}

// The reply to the command that made this event, which `trip` includes.
pub fn done(setup: Setup, trip: Trip, event: Event) -> Reply {
  claim not is_clearance(result.headline)

  match event {
    :signed_in(student) => Reply { headline: "OK {label(setup, student)} is aboard" }
    :signed_out(student) => Reply { headline: "OK {label(setup, student)} is signed out" }
    :offered(student, to) => {
      Reply { headline: "OK {describe_transfer(setup, Transfer(student, setup.bus, to))}" }
    }
    :accepted(id) | :called_off(id) => {
      Reply { headline: "OK {describe_transfer(setup, trip.transfer(id))}" }
    }
    :closed_doors => Reply { headline: "OK the doors are closed, but ask leave before you go" }
    :opened_doors => Reply { headline: "OK the doors are open" }
    :saw_doors(_, _) => panic("no command acknowledges another bus's doors")
  }
}

pub fn answer(setup: Setup, state: State, heard: Map<Bus, Contact>, query: Query) -> Reply {
  claim is_clearance(result.headline)
    == (query is :leave and departure.may_leave(setup, state) and not has_dispute(heard))

  trip = state.trip
  match query {
    :aboard => {
      aboard = headcount.aboard(setup.roster, trip, setup.bus)
      Reply {
        headline: "OK {aboard.size} aboard {setup.bus}",
        details: aboard.map(student => label(setup, student)),
      }
    }
    :count => count(setup, trip, heard)
    :missing => {
      missing = headcount.missing(setup.roster, trip)
      Reply {
        headline: "OK {missing.size} missing",
        details: missing.map(student => label(setup, student)),
      }
    }
    :transfers => {
      ours = trip.transfers.all().values().filter(offer => offer.involves(setup.bus))
      Reply {
        headline: "OK {ours.count(offer => not offer.is_settled())} of {ours.size} unsettled",
        details: ours.map(offer => describe_transfer(setup, offer)),
      }
    }
    :leave => leave(setup, state, heard)
    :help => Reply { headline: "OK commands", details: controls.help.map(line => "{line}") }
  }
}

// A restart leaves a server with its saved state, and with nothing that it had heard.
pub proof fn restart_keeps_the_verdict(setup: Setup, saved: State, heard: Map<Bus, Contact>) {
  claim is_clearance(answer(setup, saved, heard, :leave).headline)
    == is_clearance(answer(setup, saved, Map(), :leave).headline)
}

fn count(setup: Setup, trip: Trip, heard: Map<Bus, Contact>) -> Reply {
  buses = setup.buses().map(bus => describe_bus(setup, trip, heard, bus))
  conflicts = headcount.conflicts(setup.roster, trip)
  Reply {
    headline: "OK {totals(setup, trip)}",
    details: buses + conflicts.map(student => describe_conflict(setup, trip, student)),
  }
}

fn leave(setup: Setup, state: State, heard: Map<Bus, Contact>) -> Reply {
  claim is_clearance(result.headline)
    == (departure.may_leave(setup, state) and not has_dispute(heard))

  trip = state.trip
  holds = departure.holds(setup, state, heard)
  if holds.is_empty() {
    aboard = headcount.aboard(setup.roster, trip, setup.bus)
    return Reply {
      headline: "CLEARED {setup.bus} may leave with {aboard.size} aboard",
      details: ["the trip has {totals(setup, trip)}"],
    }
  }

  Reply {
    headline: "HOLD {setup.bus} may not leave",
    details: holds.map(hold => describe_hold(setup, trip, heard, hold)),
  }
}

fn describe_hold(setup: Setup, trip: Trip, heard: Map<Bus, Contact>, hold: departure.Hold) -> Text {
  match hold {
    :recovering_from(bus) => {
      "this server lost its records, and {bus} may have more ({describe_contact(heard.get(bus))})"
    }
    :doors_open => "the doors are open"
    :unconfirmed(bus) => {
      contact = describe_contact(heard.get(bus))
      "{bus} has yet to confirm that it has no offer for this bus ({contact})"
    }
    :transfer(offer) => describe_transfer(setup, offer)
    :conflict(student) => describe_conflict(setup, trip, student)
    :dispute(peer, about) =>
      "{peer} has a different record of what {about} did, which may hide a transfer"
  }
}

fn totals(setup: Setup, trip: Trip) -> Text {
  total = headcount.total(setup.roster, trip)
  missing = headcount.missing(setup.roster, trip)
  conflicts = headcount.conflicts(setup.roster, trip)
  "{total} of {setup.roster.size} aboard, {missing.size} missing, {conflicts.size} in conflict"
}

fn describe_bus(setup: Setup, trip: Trip, heard: Map<Bus, Contact>, bus: Bus) -> Text {
  aboard = headcount.aboard(setup.roster, trip, bus)
  source: Text = if bus == setup.bus { "this bus" } else { describe_contact(heard.get(bus)) }
  doors = if trip.doors.of(bus).is_closed { ", doors closed" } else { "" }
  "{bus}: {aboard.size} aboard{doors} ({source})"
}

fn describe_contact(contact: Contact?) -> Text {
  latest = contact else return "not heard from"
  match latest.standing {
    :heard | :in_step => "heard {latest.age.seconds()}s ago"
    :other_trip => "ignored: its trip name, roster or list of buses differs from ours"
    :disputed(bus) => "ignored: its record of what {bus} did differs from ours"
  }
}

fn describe_conflict(setup: Setup, trip: Trip, student: Student) -> Text {
  buses = trip.buses_of(student).keys().sorted().join(" and ")
  "conflict: {label(setup, student)} is signed in on {buses}"
}

fn describe_transfer(setup: Setup, offer: Transfer) -> Text {
  progress: Text = match offer.stage() {
    :offered => "waiting for {offer.to} to accept or decline"
    :canceled => "canceled, waiting for {offer.to} to confirm with decline"
    :declined => "declined, waiting for {offer.from} to confirm with cancel"
    :off => "called off"
    :completed => "completed"
  }

  "{label(setup, offer.student)} from {offer.from} to {offer.to}: {progress}"
}

fn label(setup: Setup, student: Student) -> Text {
  name = setup.roster.get(student) else panic("events only name students on the roster")
  "{student} ({name})"
}

// Words what a chaperone is told.
import ./commands { Refusal }
import ./contacts { Contact }
import ./controls { Query }
import ./departure
import ./headcount
import ./names { Bus, Student }
import ./roster { home_of }
import ./setup { Setup }
import ./state { State }
import ./transfer { Transfer }
import ./trip { Event, Slip, Trip }

const check_aboard = "this server lost its records, so check aboard against the children"

pub data Reply { headline: Text, details: List<Text> = [] }

// An empty line ends each reply.
pub fn Reply.lines(self) -> Text {
  claim is_clearance(result) == is_clearance(@headline)

  "{@headline}\n{@details.map(detail => "  {detail}\n").join("")}\n"
}

pub spec fn is_clearance(text: [u8]) -> Bool { text.starts_with("CLEARED") }

pub fn refused(refusal: Refusal) -> Reply {
  claim not is_clearance(result.headline)

  Reply { headline: "ERR {refusal.name}: {refusal.advice}" }
}

// The reply to the command that made this event, which `trip` includes and `before` doesn't.
pub fn done(setup: Setup, before: State, trip: Trip, event: Event) -> Reply {
  claim not is_clearance(result.headline)

  match event {
    :signed_in(student) => {
      due_on = trip.due_on(student, home_of(setup.roster, student))
      Reply {
        headline: "OK {label(setup, student)} is aboard",
        details: if due_on.is_empty() { [] } else { ["due on {list_buses(due_on)}"] },
      }
    }
    :signed_out(student) => Reply { headline: "OK {label(setup, student)} is signed out" }
    :excused(student) => Reply { headline: "OK {label(setup, student)} is excused" }
    _ if event.offer() is some(offer) => {
      begun = Transfer(offer.student, setup.bus, offer.to, offer.is_member)
      Reply { headline: "OK {describe_transfer(setup, begun)}" }
    }
    :accepted(id) | :called_off(id) => {
      Reply { headline: "OK {describe_transfer(setup, trip.transfer(id))}" }
    }
    :unloaded => {
      got_off = headcount.aboard(setup.roster, before.trip, setup.bus)
      due = headcount.due(setup.roster, trip, setup.bus)
      Reply { headline: "OK {got_off.size} got off, {due.size} due on {setup.bus}" }
    }
    :undid(slip) => Reply { headline: "OK undone: {describe_slip(setup, trip, slip)}" }
    :closed_doors => Reply {
      headline: "OK the doors are closed, but ask leave before you go",
      details: if before.needs_fresh_close() { [check_aboard] } else { [] },
    }
    :opened_doors => Reply { headline: "OK the doors are open" }
    else => panic("no command makes any other event")
  }
}

pub fn answer(setup: Setup, state: State, heard: Map<Bus, Contact>, query: Query) -> Reply {
  // The verdict doesn't depend on `heard`, which a restart forgets.
  claim is_clearance(result.headline) == (query is :leave and departure.may_leave(setup, state))

  trip = state.trip
  match query {
    :aboard => {
      aboard = headcount.aboard(setup.roster, trip, setup.bus)
      Reply {
        headline: "OK {aboard.size} aboard {setup.bus}",
        details: aboard.map(student => label(setup, student)),
      }
    }
    :due => {
      due = headcount.due(setup.roster, trip, setup.bus)
      Reply {
        headline: "OK {due.size} due on {setup.bus}",
        details: due.map(student => describe_due(setup, trip, student)),
      }
    }
    :count => count(setup, state, heard)
    :missing => {
      missing = headcount.missing(setup.roster, trip)
      Reply {
        headline: "OK {missing.size} missing",
        details: missing.map(student => describe_missing(setup, trip, student)),
      }
    }
    :transfers => {
      ours = trip.transfers.all().values().filter(offer => offer.involves(setup.bus))
      Reply {
        headline: "OK {ours.count(offer => not offer.is_settled())} of {ours.size} unsettled",
        details: ours.map(offer => describe_transfer(setup, offer)),
      }
    }
    :leave => leave(setup, state, heard)
    :help => Reply { headline: "OK commands", details: controls.help.map(line => "{line}") }
  }
}

fn count(setup: Setup, state: State, heard: Map<Bus, Contact>) -> Reply {
  trip = state.trip
  buses = setup.buses().map(bus => describe_bus(setup, state, heard, bus))
  conflicts = headcount.conflicts(setup.roster, trip)
  Reply {
    headline: "OK {totals(setup, trip)}",
    details: buses + conflicts.map(student => describe_conflict(setup, trip, student)),
  }
}

fn leave(setup: Setup, state: State, heard: Map<Bus, Contact>) -> Reply {
  claim is_clearance(result.headline) == departure.may_leave(setup, state)

  trip = state.trip
  holds = departure.holds(setup, state)
  if holds.is_empty() {
    aboard = headcount.aboard(setup.roster, trip, setup.bus)
    return Reply {
      headline: "CLEARED {setup.bus} may leave with {aboard.size} aboard",
      details: ["the trip has {totals(setup, trip)}"],
    }
  }

  Reply {
    headline: "HOLD {setup.bus} may not leave",
    details: holds.map(hold => describe_hold(setup, state, heard, hold)),
  }
}

fn describe_hold(
  setup: Setup,
  state: State,
  heard: Map<Bus, Contact>,
  hold: departure.Hold,
) -> Text {
  match hold {
    :recovering_from(bus) => {
      contact = describe_contact(state, heard, bus)
      "this server lost its records, and {bus} may have more ({contact})"
    }
    :needs_fresh_close => "{check_aboard}, and close the doors afresh"
    :doors_open => "the doors are open"
    :unconfirmed(bus) => {
      contact = describe_contact(state, heard, bus)
      "{bus} has yet to confirm that it has no offer for this bus ({contact})"
    }
    :transfer(offer) => describe_transfer(setup, offer)
    :conflict(student) => describe_conflict(setup, state.trip, student)
    :dispute(peer, about) =>
      "{peer} has a different record of what {about} did, which may hide a transfer"
    :due(student) => "{label(setup, student)} is due on this bus"
  }
}

fn totals(setup: Setup, trip: Trip) -> Text {
  total = headcount.total(setup.roster, trip)
  missing = headcount.missing(setup.roster, trip)
  conflicts = headcount.conflicts(setup.roster, trip)
  "{total} of {setup.roster.size} aboard, {missing.size} missing, {conflicts.size} in conflict"
}

fn describe_bus(setup: Setup, state: State, heard: Map<Bus, Contact>, bus: Bus) -> Text {
  trip = state.trip
  aboard = headcount.aboard(setup.roster, trip, bus)
  due = headcount.due(setup.roster, trip, bus)
  awaited: Text = if due.is_empty() { "" } else { ", {due.size} due" }
  source: Text = if bus == setup.bus { "this bus" } else { describe_contact(state, heard, bus) }
  doors = if trip.doors.of(bus).is_closed { ", doors closed" } else { "" }
  "{bus}: {aboard.size} aboard{awaited}{doors} ({source})"
}

fn describe_contact(state: State, heard: Map<Bus, Contact>, bus: Bus) -> Text {
  if state.disputes.about.get(bus) is some(about) {
    return "ignored: its record of what {about} did differs from ours"
  }

  latest = heard.get(bus) else return "not heard from"
  if latest.is_other_trip {
    return "ignored: its trip name, roster or list of buses differs from ours"
  }

  "heard {latest.age.seconds()}s ago"
}

fn describe_conflict(setup: Setup, trip: Trip, student: Student) -> Text {
  "conflict: {label(setup, student)} is signed in on {list_buses(trip.buses_of(student).keys())}"
}

fn describe_due(setup: Setup, trip: Trip, student: Student) -> Text {
  buses = trip.buses_of(student).keys()
  if buses.is_empty() { return label(setup, student) }
  "{label(setup, student)}: signed in on {list_buses(buses)}"
}

fn describe_missing(setup: Setup, trip: Trip, student: Student) -> Text {
  due_on = trip.due_on(student, home_of(setup.roster, student))
  if not due_on.is_empty() {
    return "{label(setup, student)}: due on {list_buses(due_on)}"
  }

  excused_by = trip.groups.excused_by(student).keys()
  if excused_by.is_empty() { return label(setup, student) }
  "{label(setup, student)}: excused by {list_buses(excused_by)}"
}

// `trip` includes the undo.
fn describe_slip(setup: Setup, trip: Trip, slip: Slip) -> Text {
  match slip {
    :sign_in(student, _) => "in {label(setup, student)}"
    :sign_out(student) => "out {label(setup, student)}"
    :excusal(student) => "excuse {label(setup, student)}"
    :stop => "unload, {headcount.aboard(setup.roster, trip, setup.bus).size} back aboard"
  }
}

fn list_buses(buses: [Bus]) -> Text { buses.sorted().join(" and ") }

fn describe_transfer(setup: Setup, offer: Transfer) -> Text {
  progress: Text = match offer.stage() {
    :offered => "waiting for {offer.to} to accept or decline"
    :canceled => "canceled, waiting for {offer.to} to confirm with decline"
    :declined => "declined, waiting for {offer.from} to confirm with cancel"
    :off => "called off"
    :completed => "completed"
  }

  "{label(setup, offer.student)} from {offer.from} to {offer.to}: {progress}"
}

fn label(setup: Setup, student: Student) -> Text {
  listing = setup.roster.get(student) else panic("events only name students on the roster")
  "{student} ({listing.name})"
}

const first_offer: TransferId = ("red", 1)

fn trip_with_offer() -> Trip {
  var trip = Trip()
  trip.apply("red", :signed_in("s1"))
  trip.apply("red", :offered("s1", "blue"))
  trip
}

test "an acceptance and a cancellation that cross complete the transfer, in either order" {
  var trip = trip_with_offer()
  var events: List<(Bus, Event)> = [
    ("blue", :accepted(first_offer)),
    ("red", :called_off(first_offer)),
  ]
  if each(false, true) { events.reverse() }
  for (bus, event) in events { trip.apply(bus, event) }
  expect trip.transfer(first_offer).stage() == :completed
  expect trip.buses_of("s1").keys() == ["blue"]
}

test "a transfer is off only when both of its buses say so" {
  var trip = trip_with_offer(), sides: List<Bus> = ["red", "blue"]
  if each(false, true) { sides.reverse() }
  trip.apply(sides[0], :called_off(first_offer))
  trip.apply(sides[0], :called_off(first_offer))
  trip.apply("green", :called_off(first_offer))
  expect trip.open_offer("s1", "red") is not none

  trip.apply(sides[1], :called_off(first_offer))
  expect trip.transfer(first_offer).stage() == :off
  expect trip.buses_of("s1").keys() == ["red"]
}

// If this changed, the offers that are already saved would be misread.
test "each shape of offer says whether its student is a member" {
  (event, is_member) =
    each<(Event, Bool)>((:offered("s1", "blue"), false), (:offered_member("s1", "blue"), true))
  offer = Offer { student: "s1", to: "blue", is_member }
  expect offer.event() == event and event.offer() == offer
}

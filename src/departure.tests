import ./fleet { Fleet }

test "a bus is cleared once every other has confirmed that its doors are closed" {
  var buses = Fleet(["red", "blue", "green"])
  expect buses.ask("red", "leave") == ["HOLD red may not leave", "the doors are open"]
  buses.tell("red", ["in s1", "close"])
  buses.pass("red", "blue")
  buses.pass("blue", "red")
  expect buses.ask("red", "leave") == [
    "HOLD red may not leave",
    "green has yet to confirm that it has no offer for this bus (not heard from)",
  ]
  buses.settle()
  expect buses.ask("red", "leave") == [
    "CLEARED red may leave with 1 aboard",
    "the trip has 1 of 3 aboard, 2 missing, 0 in conflict",
  ]
}

test "an offer that was lost still holds the bus that it was for, and no third bus" {
  var buses = Fleet(["red", "blue", "green"])
  buses.tell("red", ["in s1", "offer s1 blue"])
  buses.tell("blue", ["close"])
  buses.tell("green", ["close"])
  expect not buses.is_cleared("blue")

  buses.settle()
  expect buses.ask("blue", "leave") == [
    "HOLD blue may not leave",
    "s1 (Ann) from red to blue: waiting for blue to accept or decline",
  ]
  expect not buses.is_cleared("red")
  expect buses.is_cleared("green")

  buses.tell("blue", ["open", "accept s1 red", "close"])
  buses.settle()
  buses.tell("red", ["close"])
  expect buses.is_cleared("red") and buses.is_cleared("blue")
}

test "a transfer that one side calls off holds both buses until the other side does too" {
  var buses = Fleet(["red", "blue"])
  buses.tell("red", ["in s1", "offer s1 blue"])
  var steps: List<(Bus, Text)> = [("red", "cancel s1"), ("blue", "decline s1 red")]
  if each(false, true) { steps.reverse() }
  for done, (bus, line) in steps {
    buses.settle()
    buses.tell(bus, [line])
    buses.settle()
    for (side, _) in steps { _ = buses.ask(side, "close") }
    buses.settle()
    for (side, _) in steps { expect buses.is_cleared(side) == (done == 1) }
  }
}

test "a late confirmation of an earlier closing doesn't clear a bus" {
  var buses = Fleet(["red", "blue"])
  buses.tell("blue", ["close"])
  buses.pass("blue", "red")
  late = buses.news("red", "blue")
  buses.tell("blue", ["open"])
  buses.pass("blue", "red")
  buses.tell("red", ["in s1", "offer s1 blue"])
  buses.tell("blue", ["close"])
  expect buses.deliver(late, "blue")
  expect not buses.is_cleared("blue")
}

test "the last bus can leave after the first is out of range" {
  var buses = Fleet(["red", "blue"])
  buses.tell("red", ["close"])
  buses.settle()
  expect buses.is_cleared("red")
  buses.tell("blue", ["in s1", "close"])
  expect buses.is_cleared("blue")
}

test "a conflict holds the buses that it names" {
  var buses = Fleet(["red", "blue", "green"])
  buses.tell("red", ["in s1", "close"])
  buses.tell("blue", ["in s1", "close"])
  buses.tell("green", ["close"])
  buses.settle()
  expect buses.ask("red", "leave")
    == ["HOLD red may not leave", "conflict: s1 (Ann) is signed in on blue and red"]
  expect not buses.is_cleared("blue")
  expect buses.is_cleared("green")

  buses.tell("blue", ["open", "out s1"])
  buses.settle()
  expect buses.is_cleared("red")
}

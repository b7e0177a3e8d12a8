import ./fleet { Fleet }

// Everyone knows that red has offered Ann to blue.
fn buses_with_offer() -> Fleet {
  var buses = Fleet(["red", "blue", "green"])
  buses.tell("red", ["in s1", "offer s1 blue"])
  buses.settle()
  buses
}

test "a student stays on the offering bus until the other accepts" {
  var buses = buses_with_offer()
  expect buses.ask("red", "aboard") == ["OK 1 aboard red", "s1 (Ann)"]
  expect buses.ask("blue", "transfers")
    == ["OK 1 of 1 unsettled", "s1 (Ann) from red to blue: waiting for blue to accept or decline"]
  expect buses.ask("blue", "accept s1 red") == ["OK s1 (Ann) from red to blue: completed"]

  buses.settle()
  expect buses.ask("red", "aboard") == ["OK 0 aboard red"]
  expect buses.ask("blue", "aboard") == ["OK 1 aboard blue", "s1 (Ann)"]
  expect buses.ask("red", "cancel s1") == ["ERR no_offer"]
  expect buses.ask("blue", "decline s1 red") == ["ERR no_offer"]
}

test "commands that make no sense during an offer are refused" {
  var buses = buses_with_offer()
  expect buses.ask("red", "out s1") == ["ERR in_transfer"]
  expect buses.ask("red", "offer s1 green") == ["ERR in_transfer"]
  expect buses.ask("red", "offer s1 red") == ["ERR unknown_bus"]
  expect buses.ask("red", "offer s2 blue") == ["ERR not_aboard"]
  expect buses.ask("green", "accept s1 red") == ["ERR no_offer"]
  expect buses.ask("green", "decline s1 red") == ["ERR no_offer"]
  expect buses.ask("blue", "cancel s1") == ["ERR no_offer"]
}

test "a declined offer can't be accepted, and is off once the offering bus confirms" {
  var buses = buses_with_offer()
  expect buses.ask("blue", "decline s1 red")
    == ["OK s1 (Ann) from red to blue: declined, waiting for red to confirm with cancel"]
  expect buses.ask("blue", "accept s1 red") == ["ERR already_off"]
  buses.settle()
  expect buses.ask("red", "cancel s1") == ["OK s1 (Ann) from red to blue: called off"]
  buses.tell("red", ["offer s1 green"])
}

test "a cancellation that has arrived can only be confirmed" {
  var buses = buses_with_offer()
  expect buses.ask("red", "cancel s1")
    == ["OK s1 (Ann) from red to blue: canceled, waiting for blue to confirm with decline"]
  expect buses.ask("red", "cancel s1") == ["ERR already_off"]
  buses.settle()
  expect buses.ask("blue", "accept s1 red") == ["ERR canceled"]
  expect buses.ask("blue", "decline s1 red") == ["OK s1 (Ann) from red to blue: called off"]
}

test "a late offer or cancellation doesn't undo a completed transfer" {
  var buses = Fleet(["red", "blue"])
  buses.tell("red", ["in s1", "offer s1 blue"])
  offer = buses.news("red", "blue")
  buses.tell("red", ["cancel s1"])
  cancellation = buses.news("red", "blue")
  expect buses.deliver(offer, "blue")
  buses.tell("blue", ["accept s1 red"])

  expect buses.deliver(cancellation, "blue")
  expect not buses.deliver(offer, "blue")
  buses.settle()
  expect buses.ask("red", "transfers")[1] == "s1 (Ann) from red to blue: completed"
  expect buses.ask("red", "aboard") == ["OK 0 aboard red"]
  expect buses.ask("blue", "aboard") == ["OK 1 aboard blue", "s1 (Ann)"]
}

test "two buses in conflict can't both take the student from each other" {
  var buses = buses_with_offer()
  buses.tell("blue", ["in s1", "offer s1 red"])
  buses.settle()
  expect buses.ask("blue", "accept s1 red") == ["ERR in_transfer"]
  expect buses.ask("red", "accept s1 blue") == ["ERR in_transfer"]
}

test "a bus can't close its doors on a transfer that it knows is unsettled" {
  var buses = buses_with_offer()
  expect buses.ask(each("red", "blue"), "close") == ["ERR unsettled"]
  buses.tell("green", ["close"])
}

test "a closed bus can do nothing but open, and isn't offered anyone" {
  var buses = Fleet(["red", "blue"])
  expect buses.ask("blue", "open") == ["ERR doors_open"]
  buses.tell("blue", ["in s2", "close"])
  buses.tell("red", ["in s1"])
  buses.settle()
  expect buses.ask("blue", each("in s3", "out s2", "offer s2 red", "close")) == ["ERR doors_closed"]
  expect buses.ask("red", "offer s1 blue") == ["ERR bus_closed"]
  expect buses.ask("red", "count")[1] == "blue: 1 aboard, doors closed (not heard from)"
}

test "a bus that reopens makes no offer until the other has heard" {
  var buses = Fleet(["red", "blue"])
  buses.tell("red", ["in s1", "close"])
  buses.settle()
  buses.tell("red", ["open"])
  expect buses.ask("red", "offer s1 blue") == ["ERR out_of_touch"]
  buses.settle()
  buses.tell("red", ["offer s1 blue"])
}

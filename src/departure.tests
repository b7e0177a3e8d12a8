import ./fleet { cut_off, Fleet, grouped }

test "a bus is cleared once every other has confirmed that its doors are closed" {
  var buses = Fleet(["red", "blue", "green"])
  expect buses.ask("red", "leave") == ["HOLD red may not leave", "the doors are open"]
  buses.tell("red", ["in s1", "close"])
  buses.pass("red", "blue")
  buses.pass("blue", "red")
  expect buses.ask("red", "leave") == [
    "HOLD red may not leave",
    "green has yet to confirm that it has no offer for this bus (not heard from)",
  ]
  buses.settle()
  expect buses.ask("red", "leave") == [
    "CLEARED red may leave with 1 aboard",
    "the trip has 1 of 3 aboard, 2 missing, 0 in conflict",
  ]
}

test "an offer that was lost still holds the bus that it was for, and no third bus" {
  var buses = Fleet(["red", "blue", "green"])
  buses.tell("red", ["in s1", "offer s1 blue"])
  buses.tell("blue", ["close"])
  buses.tell("green", ["close"])
  expect not buses.is_cleared("blue")

  buses.settle()
  expect buses.ask("blue", "leave") == [
    "HOLD blue may not leave",
    "s1 (Ann) from red to blue: waiting for blue to accept or decline",
  ]
  expect not buses.is_cleared("red")
  expect buses.is_cleared("green")

  buses.tell("blue", ["open", "accept s1 red", "close"])
  buses.settle()
  buses.tell("red", ["close"])
  expect buses.is_cleared("red") and buses.is_cleared("blue")
}

test "a transfer that one side calls off holds both buses until the other side does too" {
  var buses = Fleet(["red", "blue"])
  buses.tell("red", ["in s1", "offer s1 blue"])
  var steps: List<(Bus, Text)> = [("red", "cancel s1"), ("blue", "decline s1 red")]
  if each(false, true) { steps.reverse() }
  for done, (bus, line) in steps {
    buses.settle()
    buses.tell(bus, [line])
    buses.settle()
    for (side, _) in steps { _ = buses.ask(side, "close") }
    buses.settle()
    for (side, _) in steps { expect buses.is_cleared(side) == (done == 1) }
  }
}

test "a late confirmation of an earlier closing doesn't clear a bus" {
  var buses = Fleet(["red", "blue"])
  buses.tell("blue", ["close"])
  buses.pass("blue", "red")
  late = buses.news("red", "blue")
  buses.tell("blue", ["open"])
  buses.pass("blue", "red")
  buses.tell("red", ["in s1", "offer s1 blue"])
  buses.tell("blue", ["close"])
  expect buses.deliver(late, "blue")
  expect not buses.is_cleared("blue")
}

// Red offers Ann to blue, and then acknowledges blue's closing, which crossed the offer. Each
// `padding` puts two more events before the offer.
fn buses_with_crossed_offer(padding: Size) -> Fleet {
  var buses = Fleet(["red", "blue", "green"])
  buses.tell("green", ["close"])
  buses.settle()
  for _ in 0..padding { buses.tell("red", ["in s2", "out s2"]) }
  buses.tell("red", ["in s1", "offer s1 blue"])
  buses.tell("blue", ["close"])
  buses.pass("blue", "red")
  buses.pass("red", "green")
  buses
}

test "wherever news is cut off, an acknowledgment doesn't overtake the offer before it" {
  var buses = buses_with_crossed_offer(padding: 0)
  news = buses.news(each<Bus>("red", "green"), "blue") else panic("blue lacks the offer")
  for count in 0..=news.entries.size {
    _ = buses.deliver(cut_off(news, count), "blue")
    expect not buses.is_cleared("blue")
  }

  expect buses.ask("blue", "leave") == [
    "HOLD blue may not leave",
    "s1 (Ann) from red to blue: waiting for blue to accept or decline",
  ]
}

test "a bus stays held when a message fills up between an offer and the acknowledgment" {
  sender: Bus = each("red", "green")
  var was_split = false
  for padding in 0..40 {
    var buses = buses_with_crossed_offer(padding)
    while buses.news(sender, "blue") is some(news) {
      expect buses.deliver(news, "blue")
      expect not buses.is_cleared("blue")
      if news.entries.last()?.event is some(:offered(_, _)) { was_split = true }
    }
  }

  expect was_split
}

// Blue relies on red's closing, and green passes on what red did next.
test "wherever news is cut off, a bus that's cleared by another's closing gets no offer from it" {
  var buses = Fleet(["red", "blue", "green"])
  buses.tell("green", ["close"])
  buses.tell("red", ["in s1", "close", "open"])
  buses.pass("red", "green")
  news = buses.news("green", "blue") else panic("blue lacks everything")
  count = each(0..=5)
  expect news.entries.size == 5
  _ = buses.deliver(cut_off(news, count), "blue")
  buses.pass("blue", "red")
  has_offered = buses.ask("red", "offer s1 blue")[0].starts_with("OK")
  buses.tell("blue", ["close"])

  // After 3 events blue knows of the closing but not the reopening, and so red has to wait.
  expect has_offered == (count >= 4)
  expect buses.is_cleared("blue") == (count == 3)
}

test "the last bus can leave after the first is out of range" {
  var buses = Fleet(["red", "blue"])
  buses.tell("red", ["close"])
  buses.settle()
  expect buses.is_cleared("red")
  buses.tell("blue", ["in s1", "close"])
  expect buses.is_cleared("blue")
}

test "a conflict holds the buses that it names" {
  var buses = Fleet(["red", "blue", "green"])
  buses.tell("red", ["in s1", "close"])
  buses.tell("blue", ["in s1", "close"])
  buses.tell("green", ["close"])
  buses.settle()
  expect buses.ask("red", "leave")
    == ["HOLD red may not leave", "conflict: s1 (Ann) is signed in on blue and red"]
  expect not buses.is_cleared("blue")
  expect buses.is_cleared("green")

  buses.tell("blue", ["open", "out s1"])
  buses.settle()
  expect buses.is_cleared("red")
}

test "a bus waits for its own group, and for nobody else" {
  var buses = Fleet(["red", "blue"], grouped)
  buses.tell("red", ["in s1", "close"])
  buses.settle()
  expect buses.ask("red", "leave") == ["HOLD red may not leave", "s2 (Bo) is due on this bus"]
  buses.tell("red", ["open", "in s2", "close"])
  buses.settle()
  expect buses.is_cleared("red")
}

test "those who are due come after a bus's other reasons to stay, in the roster's order" {
  var buses = Fleet(["red", "blue"], "id,name,bus\ns3,Cy,red\ns1,Ann,red\ns2,Bo,\n")
  for bus in buses.servers.keys() { buses.tell(bus, ["in s2"]) }
  buses.settle()
  expect buses.ask("red", "leave") == [
    "HOLD red may not leave",
    "the doors are open",
    "conflict: s2 (Bo) is signed in on blue and red",
    "s3 (Cy) is due on this bus",
    "s1 (Ann) is due on this bus",
  ]
  expect buses.ask("red", "due") == ["OK 2 due on red", "s3 (Cy)", "s1 (Ann)"]
}

test "a student who is signed in on other buses is still due on their own" {
  var buses = Fleet(["red", "green", "blue"], grouped)
  expect buses.ask("red", "in s1") == ["OK s1 (Ann) is aboard"]
  expect buses.ask("green", "in s2") == ["OK s2 (Bo) is aboard", "due on red"]
  buses.tell("blue", ["in s2"])
  buses.tell("red", ["close"])
  buses.settle()
  expect buses.ask("red", "due") == ["OK 1 due on red", "s2 (Bo): signed in on blue and green"]
  expect buses.ask("red", "leave") == ["HOLD red may not leave", "s2 (Bo) is due on this bus"]
  expect buses.ask("red", "missing") == ["OK 2 missing", "s3 (Cy): due on blue", "s4 (Di)"]
  expect buses.ask("red", "count") == [
    "OK 2 of 4 aboard, 2 missing, 1 in conflict",
    "blue: 1 aboard, 1 due (not heard from)",
    "green: 1 aboard (not heard from)",
    "red: 1 aboard, 1 due, doors closed (this bus)",
    "conflict: s2 (Bo) is signed in on blue and green",
  ]
}

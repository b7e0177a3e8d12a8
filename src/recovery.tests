import ./fleet { Fleet, Server }

test "a server that lost its disk does nothing until every bus has returned its events" {
  var buses = Fleet(["red", "blue", "green"])
  buses.tell("red", ["in s1", "close"])
  buses.settle()
  buses.tell("red", ["open", "in s2"])
  buses.pass("red", "green")
  buses.tell("blue", ["close"])

  // From blue's copy alone, red would seem to be cleared.
  buses.servers["red"].state = State()
  buses.pass("blue", "red")
  buses.report("blue", "red")
  buses.report("green", "red")
  expect buses.ask("red", "open") == ["ERR recovering"]
  expect buses.ask("red", "leave") == [
    "HOLD red may not leave",
    "this server lost its records, and green may have more (not heard from)",
  ]

  buses.pass("green", "red")
  buses.report("green", "red")
  buses.tell("red", ["in s3"])
  buses.settle()
  expect buses.ask("blue", "missing") == ["OK 0 missing"]
  expect buses.is_cleared("blue")
}

test "news that's too late to be recorded still tells a server that it lost its events" {
  var buses = Fleet(["red", "blue"])
  buses.tell("red", ["in s1"])
  buses.settle()
  buses.tell("blue", ["in s2"])
  late = buses.news("blue", "red")
  buses.servers["red"].state = State()
  expect not buses.deliver(late, "red")
  expect buses.ask("red", "in s3") == ["ERR recovering"]
}

test "a recovery doesn't chase a bus that's always one event ahead" {
  var buses = Fleet(["red", "blue"])
  buses.tell("blue", ["in s1"])
  buses.start_afresh("red")
  buses.report("blue", "red")
  expect buses.is_recovering("red")
  buses.pass("blue", "red")
  buses.tell("blue", ["in s2"])
  buses.report("blue", "red")
  expect not buses.is_recovering("red")
}

test "a recovery doesn't wait for events that the other bus has since lost too" {
  var buses = Fleet(["red", "blue"])
  buses.tell("blue", ["in s1", "out s1"])
  buses.start_afresh("red")
  buses.report("blue", "red")

  // Blue ends up with fewer events than it lost, or as many, or more.
  buses.servers["blue"].state = State()
  buses.tell("blue", ["in s2", "in s3", "in s1"].first_items(each(0..=3)))
  buses.pass("blue", "red")
  buses.report("blue", "red")
  expect not buses.is_recovering("red")
}

test "a recovery waits for a lost event that reaches another bus after its first report" {
  var buses = Fleet(["red", "blue"])
  buses.tell("red", ["in s1"])
  late = buses.news("red", "blue")
  buses.tell("blue", ["in s2"])
  buses.start_afresh("red")
  buses.report("blue", "red")
  buses.pass("blue", "red")
  expect buses.deliver(late, "blue")
  buses.report("blue", "red")
  expect buses.is_recovering("red")
}

test "a poll that shows more lost events makes a recovery wait for that bus again" {
  var buses = Fleet(["red", "blue", "green"])
  buses.tell("red", ["in s1"])
  late = buses.news("red", "blue")
  buses.start_afresh("red")
  buses.report("blue", "red")
  expect buses.deliver(late, "blue")

  Server { setup, state: was } = buses.servers["red"]
  expect was.awaited_buses() == ["green"]
  count = was.loss_in_poll(setup, "blue", buses.marks("blue")) else panic("blue has the sign-in")
  var now = copy was
  now.notice_polled_loss(setup, "blue", count)
  expect now.awaited_buses() == ["green", "blue"] and now.recovery_number() == was.recovery_number()
}

// Some builds saved the hold as the recovery began, and earlier ones didn't save it at all.
test "whichever build began a recovery, the bus needs a fresh close when it ends" {
  var buses = Fleet(["red", "blue"])
  buses.servers["red"].state = State {
    recovering_from: ["blue"],
    recovery: each(Recovery {}, Recovery { number: 1, needs_fresh_close: true }),
  }

  expect not buses.servers["red"].state.needs_fresh_close()
  buses.report("blue", "red")
  expect buses.servers["red"].state.needs_fresh_close()
}

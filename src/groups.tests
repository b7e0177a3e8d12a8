import ./fleet { Fleet, grouped }

test "a bus can excuse only a student who is due on it" {
  var buses = Fleet(["red", "blue"], grouped)
  buses.tell("red", ["in s1"])
  expect buses.ask("red", "excuse s2") == ["OK s2 (Bo) is excused"]
  expect buses.ask("red", "excuse {each("s1", "s2", "s3", "s4")}") == ["ERR not_due"]
  expect buses.ask("red", "excuse s9") == ["ERR unknown_student"]
}

test "an excusal lasts until the student boards that same bus" {
  var buses = Fleet(["red", "blue"], grouped)
  buses.tell("red", ["in s1", "excuse s2", "close"])
  buses.settle()
  expect buses.ask("blue", "in s2") == ["OK s2 (Bo) is aboard"]
  buses.tell("blue", ["out s2"])
  buses.settle()
  expect buses.is_cleared("red")
  expect buses.ask("blue", "missing")[1] == "s2 (Bo): excused by red"

  buses.tell("red", ["open", "in s2", "out s2"])
  buses.settle()
  expect buses.ask("blue", "missing")[1] == "s2 (Bo): due on red"
}

test "whoever gets off at a stop is due back, and an excusal outlasts the stop" {
  var buses = Fleet(["red", "blue"], grouped)
  buses.tell("red", ["in s1", "excuse s2", "in s4"])
  buses.tell("blue", ["in s3"])
  buses.settle()
  expect buses.ask("red", "unload") == ["OK 2 got off, 2 due on red"]
  expect buses.ask("red", "unload") == ["OK 0 got off, 2 due on red"]
  buses.settle()
  expect buses.ask(each("red", "blue"), "missing")
    == ["OK 3 missing", "s1 (Ann): due on red", "s2 (Bo): excused by red", "s4 (Di): due on red"]
}

test "signing in and out changes no group" {
  var buses = Fleet(["red", "blue"], grouped)
  buses.tell("blue", ["in s1", "in s4", "out s1", "out s4"])
  expect buses.ask("blue", "unload") == ["OK 0 got off, 1 due on blue"]
  expect buses.ask("blue", "missing")[1] == "s1 (Ann): due on red"
}

test "a student who gets off another bus is in both groups, and each bus excuses for itself" {
  var buses = Fleet(["red", "blue", "green"], grouped)
  buses.tell("blue", ["in s1", "unload"])
  buses.settle()
  expect buses.ask("green", "in s1") == ["OK s1 (Ann) is aboard", "due on blue and red"]
  buses.tell("green", ["out s1"])
  expect buses.ask("green", "missing")[1] == "s1 (Ann): due on blue and red"
  buses.tell("red", ["excuse s1"])
  buses.settle()
  expect buses.ask("green", "missing")[1] == "s1 (Ann): due on blue"
  buses.tell("blue", ["excuse s1"])
  buses.settle()
  expect buses.ask("green", "missing")[1] == "s1 (Ann): excused by blue and red"
}

test "a bus that unloads leaves a student in conflict aboard the other" {
  var buses = Fleet(["red", "blue"])
  for bus in buses.servers.keys() { buses.tell(bus, ["in s1"]) }
  buses.settle()
  buses.tell("red", ["unload"])
  expect buses.ask("red", "due") == ["OK 1 due on red", "s1 (Ann): signed in on blue"]
  expect buses.ask("red", "count")[0] == "OK 1 of 3 aboard, 2 missing, 0 in conflict"
}

test "neither bus can unload until both have called a transfer off" {
  var buses = Fleet(["red", "blue"])
  buses.tell("red", ["in s1", "offer s1 blue"])
  buses.settle()
  bus: Bus = each("red", "blue")
  expect buses.ask(bus, "unload") == ["ERR unsettled"]
  buses.tell("blue", ["decline s1 red"])
  buses.settle()
  expect buses.ask(bus, "unload") == ["ERR unsettled"]
  buses.tell("red", ["cancel s1"])
  buses.settle()
  buses.tell(bus, ["unload"])
}

test "a late sign-in doesn't undo a stop, nor a late stop a sign-in" {
  var buses = Fleet(["red", "blue"])
  buses.tell("red", ["in s1", "in s2"])
  sign_ins = buses.news("red", "blue")
  buses.tell("red", ["unload"])
  stop = buses.news("red", "blue")
  buses.tell("red", ["in s2"])
  buses.settle()
  expect not buses.deliver(sign_ins, "blue") and not buses.deliver(stop, "blue")
  expect buses.ask("blue", "missing") == ["OK 2 missing", "s1 (Ann): due on red", "s3 (Cy)"]
}

test "a student who is due can be offered, and stays due until accepted" {
  var buses = Fleet(["red", "blue"], grouped)
  expect buses.ask("red", "offer s1 blue")
    == ["OK s1 (Ann) from red to blue: waiting for blue to accept or decline"]
  buses.settle()
  expect buses.ask("red", each("in s1", "excuse s1", "offer s1 blue")) == ["ERR in_transfer"]
  expect buses.ask("blue", "missing")[1] == "s1 (Ann): due on red"

  buses.tell("blue", ["accept s1 red"])
  buses.settle()
  expect buses.ask("red", "due") == ["OK 1 due on red", "s2 (Bo)"]
  expect buses.ask("blue", "aboard") == ["OK 1 aboard blue", "s1 (Ann)"]
}

test "a student who is excused, or due elsewhere, can't be offered" {
  var buses = Fleet(["red", "blue"], grouped)
  buses.tell("red", ["excuse s2"])
  expect buses.ask("red", "offer {each("s2", "s3", "s4")} blue") == ["ERR not_aboard"]
}

test "a student on offer who is aboard is neither signed in again nor excused" {
  var buses = Fleet(["red", "blue"], grouped)
  buses.tell("red", ["in s1", "offer s1 blue"])
  expect buses.ask("red", "in s1") == ["ERR already_aboard"]
  expect buses.ask("red", "excuse s1") == ["ERR not_due"]
}

test "a transfer changes a student's group only if they're in the offering bus's" {
  var buses = Fleet(["red", "blue", "green"], grouped)
  for student in ["s1", "s3", "s4"] {
    buses.tell("red", ["in {student}", "offer {student} green"])
    buses.settle()
    buses.tell("green", ["accept {student} red", "out {student}"])
  }

  buses.settle()
  expect buses.ask(each("red", "blue", "green"), "missing") == [
    "OK 4 missing",
    "s1 (Ann): due on green",
    "s2 (Bo): due on red",
    "s3 (Cy): due on blue",
    "s4 (Di)",
  ]
}

test "accepting a student ends their excusal" {
  var buses = Fleet(["red", "blue"], grouped)
  buses.tell("red", ["excuse s1"])
  buses.tell("blue", ["in s1", "offer s1 red"])
  buses.settle()
  buses.tell("red", ["accept s1 blue", "out s1"])
  expect buses.ask("red", "missing")[1] == "s1 (Ann): due on red"
}

test "two buses can't swap a student out of both their groups" {
  var buses = Fleet(["red", "blue"], grouped)
  buses.tell("red", ["offer s1 blue"])
  buses.tell("blue", ["in s1", "unload", "offer s1 red"])
  buses.settle()
  expect buses.ask("blue", "accept s1 red") == ["ERR in_transfer"]
  expect buses.ask("red", "accept s1 blue") == ["ERR in_transfer"]
}

test "accepting a student whom a third bus has signed in raises the conflict" {
  var buses = Fleet(["red", "blue", "green"], grouped)
  buses.tell("green", ["in s1"])
  buses.tell("red", ["offer s1 blue"])
  buses.settle()
  buses.tell("blue", ["accept s1 red"])
  expect buses.ask("blue", "count").has("conflict: s1 (Ann) is signed in on blue and green")
}

import ./fleet { Fleet, grouped }

test "a bus can excuse only a student who is due on it" {
  var buses = Fleet(["red", "blue"], grouped)
  buses.tell("red", ["in s1"])
  expect buses.ask("red", "excuse s2") == ["OK s2 (Bo) is excused"]
  expect buses.ask("red", "excuse {each("s1", "s2", "s3", "s4")}") == ["ERR not_due"]
  expect buses.ask("red", "excuse s9") == ["ERR unknown_student"]
}

test "an excusal lasts until the student boards that same bus" {
  var buses = Fleet(["red", "blue"], grouped)
  buses.tell("red", ["in s1", "excuse s2", "close"])
  buses.settle()
  expect buses.ask("blue", "in s2") == ["OK s2 (Bo) is aboard"]
  buses.tell("blue", ["out s2"])
  buses.settle()
  expect buses.is_cleared("red")
  expect buses.ask("blue", "missing")[1] == "s2 (Bo): excused by red"

  buses.tell("red", ["open", "in s2", "out s2"])
  buses.settle()
  expect buses.ask("blue", "missing")[1] == "s2 (Bo): due on red"
}

import ./fleet { Fleet }
import ./roster

test "a student counts once, however often and by whomever they're reported" {
  var buses = Fleet(["red", "blue", "green"])
  buses.tell("red", ["in s1"])
  buses.pass("red", "green")
  direct = buses.news("red", "blue")
  relayed = buses.news("green", "blue")
  expect buses.deliver(relayed, "blue")
  expect not buses.deliver(relayed, "blue")
  expect not buses.deliver(direct, "blue")
  expect buses.ask("blue", "count")[0] == "OK 1 of 3 aboard, 2 missing, 0 in conflict"
  expect buses.news("red", "blue") is none
}

test "a late sign-in doesn't undo a sign-out" {
  var buses = Fleet(["red", "blue"])
  buses.tell("red", ["in s1"])
  late = buses.news("red", "blue")
  buses.tell("red", ["out s1"])
  buses.settle()
  expect not buses.deliver(late, "blue")
  expect buses.ask("blue", "missing")[0] == "OK 3 missing"
}

test "a sign-in on two buses is raised on every bus" {
  var buses = Fleet(["red", "blue", "green"])
  buses.tell("red", ["in s1"])
  buses.tell("blue", ["in s1"])
  buses.settle()
  count = buses.ask(each("red", "blue", "green"), "count")
  expect count[0] == "OK 1 of 3 aboard, 2 missing, 1 in conflict"
  expect count.has("conflict: s1 (Ann) is signed in on blue and red")
}

test "a long journal arrives in several messages" {
  var buses = Fleet(["red", "blue"])
  for _ in 0..200 { buses.tell("red", ["in s1", "out s1"]) }
  buses.tell("red", ["in s2"])
  expect buses.news("red", "blue") is some(news) and 1 < news.entries.size < max_entries
  buses.pass("red", "blue")
  expect buses.ask("blue", "missing") == ["OK 2 missing", "s1 (Ann)", "s3 (Cy)"]
}

test "a fingerprint covers the trip's name, its buses and its students, in any order" {
  red = Fleet(["red", "blue", "green"]).servers["red"].setup
  expect Setup { ..red, bus: "green", peers: ["blue", "red"] }.fingerprint() == red.fingerprint()
  other = each(
    Setup { ..red, trip_name: "farm" },
    Setup { ..red, peers: ["blue"] },
    Setup { ..red, roster: roster.parse("id,name\ns1,Ann\n") },
  )
  expect other.fingerprint() != red.fingerprint()
}

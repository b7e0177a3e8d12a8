import ./fleet { cut_off, Fleet }
import ./roster
import ./trip

test "a student counts once, however often and by whomever they're reported" {
  var buses = Fleet(["red", "blue", "green"])
  buses.tell("red", ["in s1"])
  buses.pass("red", "green")
  direct = buses.news("red", "blue")
  relayed = buses.news("green", "blue")
  expect buses.deliver(relayed, "blue")
  expect not buses.deliver(relayed, "blue")
  expect not buses.deliver(direct, "blue")
  expect buses.ask("blue", "count")[0] == "OK 1 of 3 aboard, 2 missing, 0 in conflict"
  expect buses.news("red", "blue") is none
}

test "a late sign-in doesn't undo a sign-out" {
  var buses = Fleet(["red", "blue"])
  buses.tell("red", ["in s1"])
  late = buses.news("red", "blue")
  buses.tell("red", ["out s1"])
  buses.settle()
  expect not buses.deliver(late, "blue")
  expect buses.ask("blue", "missing")[0] == "OK 3 missing"
}

test "a sign-in on two buses is raised on every bus" {
  var buses = Fleet(["red", "blue", "green"])
  buses.tell("red", ["in s1"])
  buses.tell("blue", ["in s1"])
  buses.settle()
  count = buses.ask(each("red", "blue", "green"), "count")
  expect count[0] == "OK 1 of 3 aboard, 2 missing, 1 in conflict"
  expect count.has("conflict: s1 (Ann) is signed in on blue and red")
}

test "a long journal arrives in several messages" {
  var buses = Fleet(["red", "blue"])
  for _ in 0..200 { buses.tell("red", ["in s1", "out s1"]) }
  buses.tell("red", ["in s2"])
  expect buses.news("red", "blue") is some(news) and 1 < news.entries.size < max_entries
  buses.pass("red", "blue")
  expect buses.ask("blue", "missing") == ["OK 2 missing", "s1 (Ann)", "s3 (Cy)"]
}

test "wherever news is cut off, a student who is passed around is on exactly one bus" {
  var buses = Fleet(["red", "blue", "green"])
  buses.tell("red", ["in s1", "offer s1 blue"])
  buses.pass("red", "blue")
  buses.tell("blue", ["accept s1 red", "offer s1 red"])
  buses.pass("blue", "red")
  buses.tell("red", ["accept s1 blue", "close"])
  news = buses.news("red", "green") else panic("green lacks everything")
  for index, seat in ["red", "red", "blue", "blue", "red", "red"] {
    expect buses.deliver(cut_off(news, index + 1), "green")
    expect buses.servers["green"].state.trip.buses_of("s1").keys() == [seat]
  }
}

test "a fingerprint covers the trip's name, its buses and its students, in any order" {
  red = Fleet(["red", "blue", "green"]).servers["red"].setup
  expect Setup { ..red, bus: "green", peers: ["blue", "red"] }.fingerprint() == red.fingerprint()
  other = each(
    Setup { ..red, trip_name: "farm" },
    Setup { ..red, peers: ["blue"] },
    Setup { ..red, roster: roster.parse("id,name\ns1,Ann\n", []) },
  )
  expect other.fingerprint() != red.fingerprint()
  expect other.folder_fingerprint() != red.folder_fingerprint()
}

test "news that was sent before a disk was lost is ignored" {
  var buses = Fleet(["red", "blue"])
  buses.tell("blue", ["in s1"])
  buses.settle()
  buses.tell("blue", ["in s2"])
  late = buses.news("blue", "red")
  buses.servers["red"].state = State()
  expect not buses.deliver(late, "red")
}

test "a server that acts before it learns of its lost events is disputed" {
  var buses = Fleet(["red", "blue"])
  buses.tell("red", ["in s1", "in s2"])
  buses.settle()
  buses.servers["red"].state = State()
  late = buses.news("blue", "red")
  buses.tell("red", ["in s3"])
  expect buses.news("blue", "red") fails Dispute { bus: "red" }
  expect buses.deliver(late, "red") fails Dispute { bus: "red" }
}

test "an acknowledgment that a server makes before it learns of its lost events is disputed too" {
  var buses = Fleet(["red", "blue", "green"])
  buses.tell("red", ["in s1"])
  buses.pass("red", "green")
  buses.tell("blue", ["close"])
  buses.servers["red"].state = State()
  buses.pass("blue", "red")
  expect buses.news("green", "red") fails Dispute { bus: "red" }
}

test "an acceptance of a lost offer isn't taken for a new offer with the same number" {
  var buses = Fleet(["red", "blue"])
  buses.tell("red", ["in s1", "offer s1 blue"])
  buses.settle()
  buses.tell("blue", ["accept s1 red"])
  buses.servers["red"].state = State()

  // Red now has more events than blue has heard of, so blue can't see that they differ.
  buses.tell("red", ["in s2", "in s3", "offer s2 blue"])
  buses.pass("blue", "red") catch _ {}
  expect buses.ask("red", "transfers")[1]
    == "s2 (Bo) from red to blue: waiting for blue to accept or decline"
  expect buses.pass("blue", "red") fails Dispute { bus: "red" }
}

// If it didn't, the exchange would stall at that event.
test "the largest event fits in news beside the most marks" {
  bus = Bus.of("b".repeat(names.max_bus_size)) else panic("that's a bus")
  student = names.Student.of("s".repeat(names.max_student_size)) else panic("that's a student")
  event = each<trip.Event>(:offered(student, bus), :offered_member(student, bus))
  count = 1 << 40
  news = News {
    after: List.filled(setup.max_buses, Mark { count, digest: u64.max_value() }),
    entries: [Entry { bus, number: count + 1, event }],
    yours: count,
  }

  expect bytes.encode(news).size <= max_news_size
}

// How news gets from bus to bus, and whose is believed.
import server/scenarios { heal_network, host, partition, wait }
import ../fleet { grouped }
import ./helpers { arguments, ask, is_cleared, start_bus, tell, tell_and_wait, with_buses }

with scenarios

test "buses that were cut off from each other reconcile, and raise a conflict" {
  with_buses(["red", "blue"], () => {
    wait(1s)
    partition([host("red")])
    tell("red", ["in s1", "in s2"])
    tell("blue", ["in s1"])
    wait(2s)
    expect ask("blue", "count") == [
      "OK 1 of 3 aboard, 2 missing, 0 in conflict",
      "  blue: 1 aboard (this bus)",
      "  red: 0 aboard (heard 2s ago)",
    ]

    heal_network()
    wait(1s)
    for bus in ["red", "blue"] {
      expect ask(bus, "count")[0] == "OK 2 of 3 aboard, 1 missing, 1 in conflict"
    }
  })
}

test "buses that are out of touch can both be cleared with one student, until they hear" {
  buses: [Str] = ["red", "blue"]
  with_buses(buses, grouped, () => {
    tell_and_wait("red", ["in s1", "in s2", "close"])
    tell_and_wait("blue", ["in s3", "close"])
    partition([host("red")])
    for bus in buses {
      tell_and_wait(bus, ["open", "in s4", "close"])
      expect is_cleared(bus)
    }

    heal_network()
    wait(1s)
    for bus in buses {
      expect ask(bus, "leave")
        == ["HOLD {bus} may not leave", "  conflict: s4 (Di) is signed in on blue and red"]
    }
  })
}

test "a restarted server catches up, even on a bus that has since gone quiet" {
  with_buses(["red", "blue", "green"], () => {
    tell("red", ["in s1"])
    host("red").power_loss()
    tell_and_wait("blue", ["in s2"])
    host("blue").kill()
    host("red").start()
    wait(1s)
    expect ask("red", "missing") == ["OK 1 missing", "  s3 (Cy)"]
  })
}

test "a server with another key or another trip isn't believed" {
  with_buses([], () => {
    start_bus("red", arguments("red", ["blue", "green"]))
    start_bus("blue", arguments("blue", ["red", "green"], key: "fedcba9876543210"))
    start_bus("green", arguments("green", ["red", "blue"], trip: "farm"))
    tell("blue", ["in s1"])
    tell_and_wait("green", ["in s2"])
    expect ask("red", "count") == [
      "OK 0 of 3 aboard, 3 missing, 0 in conflict",
      "  blue: 0 aboard (not heard from)",
      "  green: 0 aboard (ignored: its trip name, roster or list of buses differs from ours)",
      "  red: 0 aboard (this bus)",
    ]
  })
}

test "news that reaches the wrong bus doesn't make it think that it lost its records" {
  with_buses(["red", "blue", "green"], () => {
    tell_and_wait("blue", ["in s1"])
    host("blue").block_traffic_to(host("green"))
    host("red").send_sigterm()
    _ = host("red").start_command("{arguments("red", ["green"])} --peer blue=green:7000")
    wait(1s)
    tell_and_wait("red", ["in s2"])
    expect ask("green", "in s3") == ["OK s3 (Cy) is aboard"]
  })
}

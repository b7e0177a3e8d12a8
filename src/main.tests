// These tests run the real main on simulated machines, each with its own disk and clock.
import server/scenarios { host }
import ./scenes/helpers { arguments, expect_refusal, tell, with_buses }

with scenarios

test "a server doesn't start with a short key, or two buses of one name" {
  (line, reason) = each(
    (arguments("red", key: "short"), "TRIP_KEY"),
    (arguments("red", ["blue", "blue"]), "a name of its own"),
    ("{arguments("red")} --peer red=blue:7000", "a name of its own"),
  )
  with_buses([], () => expect_refusal(line, [reason]))
}

test "a server doesn't start on the records of another bus or trip" {
  with_buses(["red", "blue"], () => {
    tell("red", ["in s1"])
    host("red").send_sigterm()
    line =
      each(arguments("blue", ["red"]), arguments("red", ["blue"], trip: "farm"), arguments("red"))
    expect_refusal(line, ["the data folder is for another"])
  })
}

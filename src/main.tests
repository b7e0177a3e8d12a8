// The settings and folders that a server refuses to start with. The rest of the scenes, which also
// run the real main, are in scenes/, with a file for each subject.
import server/scenarios { host }
import ./fleet { grouped }
import ./scenes/helpers { arguments, ask, expect_refusal, tell, with_buses }

with scenarios

test "a server doesn't start with a short key, or two buses of one name" {
  (line, reason) = each(
    (arguments("red", key: "short"), "TRIP_KEY"),
    (arguments("red", ["blue", "blue"]), "a name of its own"),
    ("{arguments("red")} --peer red=blue:7000", "a name of its own"),
  )
  with_buses([], () => expect_refusal(line, [reason]))
}

test "a server doesn't start with 32 peers" {
  peers = List.filled_by(32, index => " --peer bus{index}=blue:7000").join("")
  with_buses([], () => expect_refusal(arguments("red") + peers, ["a trip has at most 32 buses"]))
}

test "a server doesn't start on the records of another bus or trip" {
  with_buses(["red", "blue"], () => {
    tell("red", ["in s1"])
    host("red").send_sigterm()
    line =
      each(arguments("blue", ["red"]), arguments("red", ["blue"], trip: "farm"), arguments("red"))
    expect_refusal(line, ["the data folder is for another"])
  })
}

test "a second server doesn't start on a folder that's in use" {
  with_buses(["red", "blue"], grouped, () => {
    tell("red", ["in s1"])
    on_other_ports = arguments("red", ["blue"]).replace("8090", "8091").replace("0:7000", "0:7001")
    expect_refusal(on_other_ports, ["another process"], grouped, code: 3)
    expect ask("red", "aboard")[0] == "OK 1 aboard red"
  })
}

test "with DATA_THERE set, a server refuses an empty folder even to recover" {
  line = "DATA_THERE=1 {arguments("red", ["blue"])} --recover"
  with_buses([], () => expect_refusal(line, ["DATA_THERE"]))
}

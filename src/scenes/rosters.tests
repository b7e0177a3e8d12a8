// Which rosters a server starts with, and what happens when two buses' rosters differ.
import server/scenarios { host, wait }
import ../fleet { grouped }
import ./helpers {
  ann_and_bo, arguments, ask, expect_refusal, is_cleared, start_bus, tell_and_wait, with_buses,
}

with scenarios

const ignored_for_roster = "(ignored: its trip name, roster or list of buses differs from ours)"

fn restart_with_roster(bus: Str, roster: Str) {
  host(bus).send_sigterm()
  host(bus).write_file("roster.csv", roster)
  host(bus).start()
  wait(1s)
}

// Reading a roster.

test "a server doesn't start with a bad roster" {
  with_buses([], () => expect_refusal(arguments("red"), ["twice"], "id,name\ns1,Ann\ns1,Bo\n"))
}

test "a server doesn't start with an identifier of 65 bytes" {
  roster = "id,name\n{"s".repeat(65)},Ann\n"
  with_buses([], () => expect_refusal(arguments("red"), ["at most 64 bytes"], roster))
}

test "a server doesn't start if the roster names a bus that isn't on the trip" {
  roster = grouped.replace("Ann,red", "Ann,pink")
  with_buses([], () => expect_refusal(arguments("red", ["blue"]), ["s1"], roster))
}

test "a heading's case, and spaces around it, don't turn groups off" {
  rows = "\ns1,Ann,red\ns2,Bo,red\n"
  heading = each("id,name,Bus", "id,name, bus", "ID,Name,BUS")
  with_buses([], () => {
    start_bus("red", arguments("red", ["blue"]), heading + rows)
    start_bus("blue", arguments("blue", ["red"]), "id,name,bus{rows}")
    expect ask("red", "due")[0] == "OK 2 due on red"
    tell_and_wait("red", ["in s1"])
    expect ask("blue", "missing") == ["OK 1 missing", "  s2 (Bo): due on red"]
  })
}

test "a column with another heading makes no groups" {
  coaches = "id,name,coach\ns1,Ann,red\ns2,Bo,red\n"
  with_buses(["red", "blue"], coaches, () => expect ask("red", "due") == ["OK 0 due on red"])
}

test "a server doesn't start if two headings match the same one" {
  roster = "id,name,bus,Bus\ns1,Ann,red,red\ns2,Bo,red,red\n"
  with_buses([], () => expect_refusal(arguments("red", ["blue"]), ["column"], roster))
}

test "a server doesn't start if ditto marks join two rows of the roster" {
  rows = each(
    "id,name,bus,note\ns1,Ann,red,lunch\ns2,Bo,red,\"\ns3,Cy,red,\"\n",
    "id,note,name,bus\ns1,lunch,Ann,red\ns2,\",Bo,red\ns3,\",Cy,red\n",
  )
  roster = rows.replace("\n", each("\n", "\r\n"))
  with_buses([], () => {
    expect_refusal(arguments("red", ["blue"]), ["line 3", "ditto marks"], roster)
  })
}

test "a note that spans lines is no ditto mark" {
  roster = "id,name,bus,note\ns1,Ann,red,\"nuts\neggs\"\ns2,Bo,red,\n"
  with_buses(["red", "blue"], roster, () => expect ask("red", "due")[0] == "OK 2 due on red")
}

// Rosters that differ.

test "buses whose rosters swap two names ignore each other, until one is corrected" {
  with_buses([], () => {
    start_bus("red", arguments("red", ["blue"]), ann_and_bo)
    start_bus("blue", arguments("blue", ["red"]), "id,name\ns1,Bo\ns2,Ann\n")
    tell_and_wait("red", ["in s1"])
    expect ask("blue", "missing") == ["OK 2 missing", "  s1 (Bo)", "  s2 (Ann)"]
    expect ask("blue", "count")[2] == "  red: 0 aboard {ignored_for_roster}"
    expect ask("red", "count")[1] == "  blue: 0 aboard {ignored_for_roster}"
    tell_and_wait("blue", ["close"])
    expect ask("blue", "leave") == [
      "HOLD blue may not leave",
      "  red has yet to confirm that it has no offer for this bus {ignored_for_roster}",
    ]

    restart_with_roster("blue", ann_and_bo)
    expect ask("blue", "missing") == ["OK 1 missing", "  s2 (Bo)"]
    expect is_cleared("blue")
  })
}

test "a roster's layout doesn't matter, and a spelling is corrected by restarting every bus" {
  with_buses([], () => {
    start_bus("red", arguments("red", ["blue"]), ann_and_bo)
    start_bus("blue", arguments("blue", ["red"]), "name,class,id\r\n\"Bo\",4b,s2\r\nAnn,4a,s1\r\n")
    tell_and_wait("red", ["in s1"])
    expect ask("blue", "missing") == ["OK 1 missing", "  s2 (Bo)"]

    corrected = "id,name\ns1,Anne\ns2,Bo\n"
    restart_with_roster("red", corrected)
    expect ask("red", "aboard") == ["OK 1 aboard red", "  s1 (Anne)"]
    tell_and_wait("red", ["in s2"])
    expect ask("blue", "count") == [
      "OK 1 of 2 aboard, 1 missing, 0 in conflict",
      "  blue: 0 aboard (this bus)",
      "  red: 1 aboard {ignored_for_roster}",
    ]

    restart_with_roster("blue", corrected)
    expect ask("blue", "count") == [
      "OK 2 of 2 aboard, 0 missing, 0 in conflict",
      "  blue: 0 aboard (this bus)",
      "  red: 2 aboard (heard 0s ago)",
    ]
  })
}

test "a server with other groups is ignored, and a folder with other groups is refused" {
  regrouped = grouped.replace("Ann,red", "Ann,blue")
  with_buses([], () => {
    start_bus("red", arguments("red", ["blue"]), grouped)
    start_bus("blue", arguments("blue", ["red"]), regrouped)
    wait(1s)
    expect ask("blue", "count")[2].ends_with(ignored_for_roster)
    host("red").send_sigterm()
    expect_refusal(arguments("red", ["blue"]), ["the data folder is for another"], regrouped)
  })
}

test "a column of blanks is the same as no column" {
  blanks = "id,name,bus\ns1,Ann,\ns2,Bo,\n"
  with_buses(["red", "blue"], ann_and_bo, () => {
    restart_with_roster("red", blanks)
    tell_and_wait("red", ["in s1"])
    expect ask("blue", "missing") == ["OK 1 missing", "  s2 (Bo)"]
  })
}

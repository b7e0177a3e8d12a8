// A chaperone's connection to one server.
import net
import tasks
import server/scenarios { host }
import ./helpers { ask, ask_on, is_ok, tell, with_buses }

with scenarios

test "a chaperone signs students in and out" {
  with_buses(["red"], () => {
    expect ask("red", "in s2") == ["OK s2 (Bo) is aboard"]
    expect ask("red", "in s2")
      == ["ERR already_aboard: that student is already signed in on this bus"]
    expect ask("red", "in s9") == ["ERR unknown_student: that identifier isn't on the roster"]
    expect ask("red", "out s1") == ["ERR not_aboard: that student isn't signed in on this bus"]
    tell("red", ["in s1", "\r\n in  s3\r", "help"])
    expect ask("red", "out s3") == ["OK s3 (Cy) is signed out"]
    expect ask("red", "aboard") == ["OK 2 aboard red", "  s1 (Ann)", "  s2 (Bo)"]
    expect ask("red", "missing") == ["OK 1 missing", "  s3 (Cy)"]
    expect ask("red", "count")
      == ["OK 2 of 3 aboard, 1 missing, 0 in conflict", "  red: 2 aboard (this bus)"]
  })
}

test "the lines after one that isn't a command aren't run" {
  with_buses(["red"], () => {
    expect ask("red", "HELO\nin s1") == ["ERR unknown_command: connect again, and try help"]
    expect ask("red", "{"x".repeat(2_000)}\nin s1") == ["ERR too_long: that line isn't a command"]
    expect ask("red", "aboard") == ["OK 0 aboard red"]
  })
}

test "when several people sign a student in at once, one of them succeeds" {
  with_buses(["red"], () => {
    replies = simulate(only: [], () => tasks.map_index(3, _ => ask("red", "in s1")))
    expect replies.count(reply => is_ok(reply)) == 1
  })
}

test "whatever fails, a sign-in that was confirmed is kept" {
  with_buses(["red"], () => {
    reply = simulate(() => ask("red", "in s1"))
    aboard = ask("red", "aboard")
    expect aboard == ["OK 1 aboard red", "  s1 (Ann)"]
      or (aboard == ["OK 0 aboard red"] and not is_ok(reply))
  })
}

test "a connection that stays open is told when a clearance ends" {
  with_buses(["red"], () => host("red").run_function(() => {
    connection = net.connect("127.0.0.1", 8090)
    for (line, reply) in [
      ("close", "OK"),
      ("leave", "CLEARED"),
      ("open", "OK"),
      ("leave", "HOLD"),
    ] {
      expect ask_on(connection, line)[0].starts_with(reply)
    }
  }))
}

test "help lists the commands for groups" {
  with_buses(["red"], () => {
    command = each("unload", "excuse", "due")
    expect ask("red", "help").any(line => line.starts_with("  {command} "))
  })
}

test "help lists undo" {
  with_buses(["red"], () => {
    expect ask("red", "help").any(line => line.starts_with("  undo "))
  })
}

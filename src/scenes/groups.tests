// Each bus's group, through excusals and stops.
import tasks
import server/scenarios { heal_network, host, partition, wait }
import ../fleet { grouped }
import ./helpers {
  ask, expect_agreement, is_ok, is_refused, kill_and_start, lose_disk, restart_alone, start_afresh,
  tell, tell_and_wait, with_buses,
}

with scenarios

fn wait_for_a_member() {
  tell_and_wait("red", ["in s1", "close"])
  expect ask("red", "leave") == ["HOLD red may not leave", "  s2 (Bo) is due on this bus"]
  expect ask("red", "due") == ["OK 1 due on red", "  s2 (Bo)"]
  for line in ["excuse s2", "unload"] { expect is_refused("red", line, "doors_closed") }
  expect ask("blue", "missing")
    == ["OK 3 missing", "  s2 (Bo): due on red", "  s3 (Cy): due on blue", "  s4 (Di)"]
  expect ask("blue", "count")[2].starts_with("  red: 1 aboard, 1 due, doors closed")
}

fn excuse_the_member() {
  tell_and_wait("red", ["open"])
  for line in ["excuse s1", "excuse s3"] { expect is_refused("red", line, "not_due") }
  expect ask("red", "excuse s2") == ["OK s2 (Bo) is excused"]
  tell_and_wait("red", ["in s4", "close"])
  expect ask("red", "leave") == [
    "CLEARED red may leave with 2 aboard",
    "  the trip has 2 of 4 aboard, 2 missing, 0 in conflict",
  ]
  expect ask("blue", "missing").has("  s2 (Bo): excused by red")
}

fn make_a_stop() {
  tell_and_wait("blue", ["in s3"])
  tell_and_wait("red", ["open"])
  expect ask("red", "unload") == ["OK 2 got off, 2 due on red"]
  kill_and_start("red")
  expect ask("red", "due") == ["OK 2 due on red", "  s1 (Ann)", "  s4 (Di)"]
  wait(1s)
  expect ask("blue", "count")[0] == "OK 1 of 4 aboard, 3 missing, 0 in conflict"
  tell_and_wait("red", ["in s1", "close"])
  expect ask("red", "leave") == ["HOLD red may not leave", "  s4 (Di) is due on this bus"]
}

fn hand_over_a_stray() {
  tell_and_wait("red", ["open"])
  expect ask("blue", "in s4") == ["OK s4 (Di) is aboard", "  due on red"]
  wait(1s)
  expect ask("red", "due") == ["OK 1 due on red", "  s4 (Di): signed in on blue"]
  tell_and_wait("red", ["offer s4 blue"])
  for line in ["in s4", "excuse s4"] { expect is_refused("red", line, "in_transfer") }
  expect is_refused("red", "unload", "unsettled")
  tell_and_wait("blue", ["accept s4 red"])
  expect ask("red", "due") == ["OK 0 due on red"]
  tell_and_wait("blue", ["out s4"])
  expect ask("blue", "due") == ["OK 1 due on blue", "  s4 (Di)"]
}

fn take_the_stray_back() {
  tell_and_wait("blue", ["offer s4 red"])
  tell_and_wait("red", ["decline s4 blue"])
  tell_and_wait("blue", ["cancel s4"])
  expect ask("red", "missing").has("  s4 (Di): due on blue")
  tell_and_wait("blue", ["offer s4 red"])
  tell_and_wait("red", ["accept s4 blue"])
  expect ask("red", "aboard") == ["OK 2 aboard red", "  s1 (Ann)", "  s4 (Di)"]
  expect ask("blue", "due") == ["OK 0 due on blue"]
  tell_and_wait("red", ["in s2", "out s2"])
  expect ask("red", "due") == ["OK 1 due on red", "  s2 (Bo)"]
}

fn recover_the_group() {
  lose_disk("red")
  partition([host("red")])
  start_afresh("red", ["red", "blue"])
  for line in ["excuse s2", "unload"] { expect is_refused("red", line, "recovering") }
  heal_network()
  wait(1s)
  expect ask("red", "aboard") == ["OK 2 aboard red", "  s1 (Ann)", "  s4 (Di)"]
  expect ask("red", "due") == ["OK 1 due on red", "  s2 (Bo)"]
  expect ask("red", "unload") == ["OK 2 got off, 3 due on red"]
}

test "each bus waits for its own group, through a stop, transfers and a lost folder" {
  with_buses(["red", "blue"], grouped, () => {
    wait_for_a_member()
    excuse_the_member()
    make_a_stop()
    hand_over_a_stray()
    take_the_stray_back()
    recover_the_group()
  })
}

test "whatever fails at a stop, everyone gets off or nobody does, and both buses agree" {
  set_time_limit(120s)
  with_buses(["red", "blue"], grouped, () => {
    tell("red", ["in s1", "in s4"])
    wait(500ms)
    (excusal, stop) = simulate(() => {
      replies = (ask("red", "excuse s2"), ask("red", "unload"))
      wait(300ms)
      replies
    })

    restart_alone("red")
    missing = ask("red", "missing")
    has_unloaded = missing.has("  s1 (Ann): due on red")
    expect has_unloaded or not is_ok(stop)
    expect missing.has("  s4 (Di): due on red") == has_unloaded
    expect ask("red", "aboard")[0] == "OK {if has_unloaded { 0 } else { 2 }} aboard red"
    expect missing.has("  s2 (Bo): excused by red") or not is_ok(excusal)
    expect_agreement()
    expect ask("blue", "missing") == missing
  })
}

test "when a sign-in races two stops, each student gets off once, or is still aboard" {
  with_buses(["red"], () => {
    tell("red", ["in s1"])
    lines: [Str] = ["unload", "in s2", "unload"]
    replies = simulate(only: [], () => tasks.map(lines, line => ask("red", line)[0]))
    got_off = [replies[0], replies[2]].sum(reply => reply.words().get(1)?.to_int() else -9)
    expect ask("red", "due")[0] == "OK {got_off} due on red"
    expect ask("red", "aboard")[0] == "OK {2 - got_off} aboard red"
  })
}

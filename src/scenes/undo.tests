// Taking back a slip.
import tasks
import server/scenarios { heal_network, host, partition, wait }
import ../fleet { grouped }
import ./helpers {
  ask, expect_agreement, is_ok, is_refused, kill_and_start, lose_disk, restart_alone, start_afresh,
  tell, tell_and_wait, with_buses,
}

with scenarios

fn undo_and_wait(undone: Str) {
  expect ask("red", "undo") == ["OK undone: {undone}"]
  wait(1s)
}

fn undo_a_sign_in() {
  expect is_refused("red", "undo", "cannot_undo")
  tell_and_wait("red", ["in s4"])
  undo_and_wait("in s4 (Di)")
  expect ask("red", "aboard") == ["OK 0 aboard red"]
  expect ask("blue", "missing")[0] == "OK 4 missing"
  expect is_refused("red", "undo", "cannot_undo")
}

fn undo_a_sign_out() {
  tell_and_wait("red", ["in s1", "out s1"])
  expect is_refused("red", "in s9", "unknown_student")
  tell("red", ["due"])
  for line in ["close", "open"] { tell_and_wait("blue", [line]) }
  undo_and_wait("out s1 (Ann)")
  expect ask("blue", "count")[2].starts_with("  red: 1 aboard, 1 due")
}

fn undo_an_excusal() {
  tell_and_wait("red", ["excuse s2"])
  undo_and_wait("excuse s2 (Bo)")
  tell_and_wait("red", ["close"])
  expect ask("red", "leave") == ["HOLD red may not leave", "  s2 (Bo) is due on this bus"]
  expect is_refused("red", "undo", "doors_closed")
  tell_and_wait("red", ["open"])
  expect is_refused("red", "undo", "cannot_undo")
}

fn undo_the_end_of_an_excusal() {
  tell_and_wait("red", ["excuse s2", "in s2"])
  undo_and_wait("in s2 (Bo)")
  expect ask("red", "due") == ["OK 0 due on red"]
  expect ask("blue", "missing").has("  s2 (Bo): excused by red")
}

fn undo_a_stop_after_a_restart() {
  tell_and_wait("red", ["in s2"])
  expect ask("red", "unload") == ["OK 2 got off, 2 due on red"]
  wait(1s)
  kill_and_start("red")
  tell_and_wait("blue", ["in s2"])
  undo_and_wait("unload, 2 back aboard")
  count = ask("blue", "count")
  expect count[0] == "OK 2 of 4 aboard, 2 missing, 1 in conflict"
  expect count.has("  conflict: s2 (Bo) is signed in on blue and red")
}

fn recover_an_undo() {
  lose_disk("red")
  start_afresh("red", ["red", "blue"])
  expect ask("red", "aboard") == ["OK 2 aboard red", "  s1 (Ann)", "  s2 (Bo)"]
  expect is_refused("red", "undo", "cannot_undo")
  tell_and_wait("red", ["offer s1 blue"])
  expect is_refused("red", "undo", "cannot_undo")
  expect ask("red", "transfers")[0] == "OK 1 of 1 unsettled"
}

test "a chaperone takes back each kind of slip, through a restart and a lost folder" {
  with_buses(["red", "blue"], grouped, () => {
    undo_a_sign_in()
    undo_a_sign_out()
    undo_an_excusal()
    undo_the_end_of_an_excusal()
    undo_a_stop_after_a_restart()
    recover_an_undo()
  })
}

test "a slip from before a folder was lost can be undone, but not until the recovery ends" {
  with_buses(["red", "blue"], () => {
    tell_and_wait("red", ["in s1", "in s2", "unload"])
    lose_disk("red")
    partition([host("red")])
    start_afresh("red", ["red", "blue"])
    expect is_refused("red", "undo", "recovering")
    heal_network()
    wait(1s)
    undo_and_wait("unload, 2 back aboard")
    expect ask("blue", "missing") == ["OK 1 missing", "  s3 (Cy)"]
  })
}

test "whatever fails as a stop is undone, everyone is back or nobody is, and both buses agree" {
  set_time_limit(120s)
  with_buses(["red", "blue"], grouped, () => {
    tell("red", ["in s1", "in s4", "unload"])
    reply = simulate(() => {
      undone = ask("red", "undo")
      wait(300ms)
      undone
    })

    restart_alone("red")
    aboard = ask("red", "aboard")[0]
    has_undone = aboard == "OK 2 aboard red"
    expect has_undone or (aboard == "OK 0 aboard red" and not is_ok(reply))
    expect_agreement()
    expect ask("blue", "missing") == ask("red", "missing")
    expect is_ok(ask("red", "undo")) != has_undone
  })
}

test "when several people undo at once, just one command is taken back" {
  with_buses(["red"], () => {
    tell("red", ["in s1", "in s2"])
    replies = simulate(only: [], () => tasks.map_index(3, _ => ask("red", "undo")))
    expect replies.count(reply => is_ok(reply)) == 1
    expect ask("red", "aboard") == ["OK 1 aboard red", "  s1 (Ann)"]
  })
}

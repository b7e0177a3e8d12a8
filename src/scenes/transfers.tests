// Transfers, and the doors that keep an offer from being overlooked.
import tasks
import server/scenarios { heal_network, host, partition, wait }
import ../fleet { grouped }
import ./helpers {
  ask, catch_up, expect_agreement, has_closed, is_cleared, is_ok, is_refused, restart_alone, tell,
  tell_and_wait, with_buses,
}

with scenarios

test "a third bus doesn't list a transfer, and a student's or a bus's case matters" {
  with_buses(["red", "blue", "green"], grouped, () => {
    tell_and_wait("red", ["offer s1 blue"])
    expect ask("green", "transfers") == ["OK 0 of 0 unsettled"]
    expect is_refused("red", "in S2", "unknown_student")
    expect is_refused("red", "offer s2 Blue", "unknown_bus")
  })
}

test "neither silence nor a restart clears a bus whose offer was lost" {
  with_buses(["red", "blue"], () => {
    partition([host("red")])
    tell("red", ["in s1", "offer s1 blue"])
    tell("blue", ["close"])
    wait(2h)
    for bus in ["red", "blue"] {
      expect not is_cleared(bus)
      host(bus).power_loss()
      host(bus).start()
      expect not is_cleared(bus)
    }

    heal_network()
    wait(1s)
    expect not is_cleared("red") and not is_cleared("blue")
    tell_and_wait("blue", ["open", "accept s1 red", "close"])
    tell("red", ["close"])
    expect is_cleared("red") and is_cleared("blue")
  })
}

test "whatever fails as an acceptance races a cancellation, the buses end up agreeing" {
  set_time_limit(120s)
  with_buses(["red", "blue"], () => {
    tell("red", ["in s1", "offer s1 blue"])
    wait(500ms)
    (acceptance, _) = simulate(() => {
      replies = tasks.all(() => ask("blue", "accept s1 red"), () => ask("red", "cancel s1"))
      wait(500ms)
      replies
    })

    catch_up()
    expect ask("red", "transfers") == ask("blue", "transfers")
    has_moved = ask("blue", "aboard").has("  s1 (Ann)")
    expect ask("red", "aboard").has("  s1 (Ann)") != has_moved
    expect has_moved or not is_ok(acceptance)
  })
}

test "whatever fails as a bus closes, one that leaves on its word is never offered anyone" {
  set_time_limit(120s)
  with_buses(["red", "blue"], () => {
    tell("red", ["in s1"])
    wait(500ms)
    (closing, was_heard) = simulate(() => {
      reply = ask("red", "close")
      wait(300ms)
      (reply, has_closed("red", according_to: "blue"))
    })

    // Red can't acknowledge anything now, so blue can only leave on having heard that it closed.
    restart_alone("red")
    tell("blue", ["close"])
    has_left = is_cleared("blue")
    expect has_left or not was_heard
    if is_ok(closing) or has_left {
      tell("red", ["open"])
      expect is_refused("red", "offer s1 blue", "out_of_touch")
    }

    expect_agreement()
  })
}

test "whatever fails as a bus acknowledges another's closing, it keeps its word" {
  set_time_limit(120s)
  with_buses(["red", "blue"], () => {
    tell("red", ["in s1"])
    wait(500ms)
    has_left = simulate(() => {
      _ = ask("blue", "close")
      wait(600ms)
      is_cleared("blue", may_be_down: true)
    })

    restart_alone("red")
    if has_left { expect is_refused("red", "offer s1 blue", "bus_closed") }

    expect_agreement()
  })
}

test "whatever fails as an offer races a closing, the bus isn't cleared with the offer open" {
  set_time_limit(120s)
  with_buses(["red", "blue"], () => {
    tell("red", ["in s1"])
    wait(500ms)
    (offer, has_left) = simulate(() => {
      (reply, _) = tasks.all(() => ask("red", "offer s1 blue"), () => ask("blue", "close"))
      wait(600ms)
      (reply, is_cleared("blue", may_be_down: true))
    })

    expect_agreement()
    has_offered = ask("red", "transfers")[0] == "OK 1 of 1 unsettled"
    expect has_offered or not is_ok(offer)
    expect not (has_offered and has_left)
    _ = ask("blue", "close")
    catch_up()
    expect is_cleared("blue") != has_offered
  })
}

test "whatever fails as a bus reopens, it isn't cleared again on the old acknowledgment" {
  set_time_limit(120s)
  with_buses(["red", "blue"], () => {
    tell("red", ["in s1"])
    tell_and_wait("blue", ["close"])
    expect is_cleared("blue")
    (opening, offer) = simulate(() => {
      reply = ask("blue", "open")
      wait(300ms)
      partition([host("blue")])
      (reply, ask("red", "offer s1 blue"))
    })

    restart_alone("blue")
    has_reopened = not has_closed("blue", according_to: "blue")
    expect has_reopened or not (is_ok(opening) or is_ok(offer))
    _ = ask("blue", "close")
    expect is_cleared("blue") != has_reopened
    expect_agreement()
  })
}

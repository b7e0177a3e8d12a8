// Two records of one bus, which lost its folder and carried on without noticing.
import tasks
import server/scenarios { heal_network, host, partition, wait }
import ./helpers {
  ann_and_bo, ask, catch_up, cut_links, is_cleared, is_ok, kill_and_start, lose_disk, not_saved,
  overhear, repeat_to, replace_disk, restart_alone, start_afresh, tell, tell_and_wait, with_buses,
}

with scenarios

const held_for_dispute: List<Text> = [
  "HOLD blue may not leave",
  "  red has a different record of what red did, which may hide a transfer",
]

// Blue has red's closing. Out of range, red has lost that, and has offered blue a student.
fn offer_after_losing_a_closing() {
  tell_and_wait("red", ["close"])
  partition([host("red")])
  replace_disk("red")
  tell("red", ["in s1", "offer s1 blue"])
}

fn with_dispute(scene: fn()) {
  with_buses(["red", "blue"], () => {
    offer_after_losing_a_closing()
    tell("blue", ["close"])
    heal_network()
    wait(500ms)
    expect ask("blue", "leave") == held_for_dispute
    scene()
  })
}

fn shows_dispute() -> Bool {
  ask("blue", "count").any(
    line => line.starts_with("  red:")
      and line.ends_with("(ignored: its record of what red did differs from ours)")
  )
}

// Whether either query shows it. The server may be down.
fn is_told_of_dispute() -> Bool {
  (leave, is_counted) = tasks.all(() => ask("blue", "leave"), shows_dispute)
  leave == held_for_dispute or is_counted
}

// The buses that blue is ignoring for a dispute.
fn disputed_buses() -> List<Text> {
  ask("blue", "count")
    .filter(line => line.contains("(ignored: its record"))
    .map(line => "{line.trim().cut(':').0}")
}

// How one begins and ends.

test "a server that lost its disk and carried on alone is held, until it starts afresh" {
  with_buses(["red", "blue"], () => {
    tell_and_wait("red", ["in s1", "offer s1 blue"])
    partition([host("red")])
    replace_disk("red")
    tell("red", ["close"])
    heal_network()
    wait(1s)
    expect ask("red", "leave")[1].contains("its record of what red did differs")
    expect ask("blue", "count")[2].contains("its record of what red did differs")

    replace_disk("red")
    wait(1s)
    tell("red", ["cancel s1"])
  })
}

test "a bus isn't cleared on a closing that the other bus no longer has" {
  with_buses(["red", "blue"], () => {
    tell_and_wait("red", ["in s1", "close"])
    partition([host("red")])
    replace_disk("red")
    tell("red", ["in s1", "offer s1 blue"])
    heal_network()
    wait(1s)
    tell("blue", ["close"])
    expect ask("blue", "leave") == held_for_dispute
  })
}

test "neither silence nor a late datagram ends a dispute, but starting afresh does" {
  with_buses(["red", "blue", "green"], taps: [("green", "red")], () => {
    sent = overhear("red", () => {
      tell("green", ["in s1", "close"])
      tell_and_wait("red", ["close"])
      replace_disk("red")  // So green's reports are among the late datagrams.
      wait(1s)
      tell_and_wait("red", ["open", "close"])
      expect is_cleared("red")

      // Green ends up with fewer events than it lost, or as many, or more.
      partition([host("green")])
      replace_disk("green")
      tell("green", ["in s2", "offer s2 red", "in s3", "in s1"].first_items(each(2..=4)))
      heal_network()
      wait(1s)
    })

    for sealed in sent {
      wait(3s)
      repeat_to("red", sealed)
      expect not is_cleared("red")
    }

    _ = overhear("red", () => {
      replace_disk("green")
      wait(1s)
    })

    expect is_cleared("red")
  })
}

test "a dispute with one bus ends while a dispute with another goes on" {
  with_buses(["red", "blue", "green"], taps: [("red", "blue")], () => {
    _ = overhear("blue", lag: 300ms, () => {
      // Blue gets red's closing, and green gets what red did after it lost that.
      partition([host("green")])
      tell("red", ["close"])
      wait(2s)
      lose_disk("red")
      heal_network()
      partition([host("blue")])
      host("red").start()
      tell("red", ["in s1"])
      wait(2s)
      heal_network()
      wait(2s)
      expect disputed_buses() == ["green", "red"]

      cut_links([("red", "green")])
      replace_disk("red")
      wait(5s)
      expect disputed_buses() == ["green"]
    })
  })
}

// Saving it.

test "a dispute outlasts restarts and late datagrams, and so does its end" {
  buses: [Str] = ["red", "blue"]
  with_buses(buses, ann_and_bo, taps: [("red", "blue")], () => {
    sent = overhear("blue", () => {
      offer_after_losing_a_closing()
      heal_network()
      wait(1s)
      tell("blue", ["close"])
      expect ask("blue", "leave") == held_for_dispute
      wait(1s)
    })

    partition([host("red")])
    kill_and_start("blue")
    expect ask("blue", "leave") == held_for_dispute and shows_dispute()

    kill_and_start("blue")
    for sealed in if each(false, true) { sent.reversed() } else { sent } {
      repeat_to("blue", sealed)
      expect ask("blue", "leave") == held_for_dispute and shows_dispute()
    }

    lose_disk("red")
    heal_network()
    start_afresh("red", buses)
    expect ask("blue", "leave")[0] == "CLEARED blue may leave with 0 aboard"
    partition([host("red")])
    kill_and_start("blue")
    expect ask("blue", "leave")[0] == "CLEARED blue may leave with 0 aboard"
    expect not shows_dispute()
  })
}

test "whatever fails as a dispute begins, one that was shown is still shown after a restart" {
  set_time_limit(120s)
  with_buses(["red", "blue"], () => {
    offer_after_losing_a_closing()
    tell("blue", ["close"])
    was_shown = simulate(() => {
      heal_network()
      wait(300ms)
      is_told_of_dispute()
    })

    restart_alone("blue")
    if was_shown {
      expect ask("blue", "leave") == held_for_dispute and shows_dispute()
    }

    heal_network()
    catch_up()
    expect ask("blue", "leave") == held_for_dispute
  })
}

test "whatever fails as a dispute ends, one that was shown to be over doesn't come back" {
  set_time_limit(120s)
  with_dispute(() => {
    partition([host("red")])
    replace_disk("red")
    has_left = simulate(() => {
      heal_network()
      wait(300ms)
      is_cleared("blue", may_be_down: true)
    })

    restart_alone("blue")
    if has_left { expect is_cleared("blue") and not shows_dispute() }

    heal_network()
    catch_up()
    expect is_cleared("blue")
  })
}

test "a dispute that nobody asked about is saved too" {
  with_buses(["red", "blue"], () => {
    offer_after_losing_a_closing()
    tell("blue", ["close"])
    heal_network()
    wait(1s)
    restart_alone("blue")
    expect ask("blue", "leave") == held_for_dispute
  })
}

test "while a dispute is slow to save, all who ask wait for it" {
  with_buses(["red", "blue"], () => {
    offer_after_losing_a_closing()
    tell("blue", ["close"])
    host("blue").set_disk_fault(:slow(2s))
    heal_network()
    wait(500ms)
    replies = simulate(only: [], () => tasks.map_index(3, _ => ask("blue", "leave")))
    expect replies.all(reply => reply == held_for_dispute)
    restart_alone("blue")
    expect ask("blue", "leave") == held_for_dispute
  })
}

test "a dispute that can't be saved isn't shown, and the bus isn't cleared" {
  with_buses(["red", "blue"], () => {
    offer_after_losing_a_closing()
    tell("blue", ["close"])
    host("blue").set_disk_fault(each(:full, :error))
    heal_network()
    wait(1s)
    expect ask("blue", "leave") == not_saved
    expect is_ok(ask("blue", "count")) and not shows_dispute()

    partition([host("red")])
    host("blue").set_disk_fault(:ok)
    wait(1s)
    expect ask("blue", "leave") == held_for_dispute
    restart_alone("blue")
    expect ask("blue", "leave") == held_for_dispute
  })
}

test "a dispute is shown until its end can be saved" {
  with_dispute(() => {
    host("blue").set_disk_fault(each(:full, :error))
    replace_disk("red")
    wait(1s)
    expect ask("blue", "leave") == held_for_dispute and shows_dispute()

    host("blue").set_disk_fault(:ok)
    wait(1s)
    expect is_cleared("blue")
  })
}

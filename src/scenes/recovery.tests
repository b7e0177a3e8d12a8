// A recovery of a lost folder, from its start to the fresh `close`.
import server/scenarios { heal_network, host, partition, wait }
import ../fleet { grouped }
import ./helpers {
  ask, cut_links, expect_agreement, is_cleared, is_ok, is_recovering, is_refused, kill_and_start,
  lose_disk, overhear, repeat_to, replace_disk, start_afresh, tell, tell_and_wait, with_buses,
  with_red_cleared,
}

with scenarios

const held_for_loss: List<Text> = [
  "HOLD red may not leave",
  "  this server lost its records, so check aboard against the children, and close the doors afresh",
]

const doors_closed = "OK the doors are closed, but ask leave before you go"

const closed_after_loss: List<Text> = [
  doors_closed,
  "  this server lost its records, so check aboard against the children",
]

// Red's reopening and its offer reach only green.
fn offer_without_blue() {
  partition([host("blue")])
  tell_and_wait("red", ["open"])
  tell_and_wait("red", ["offer s1 green"])
}

// By blue's copy alone, red would be cleared.
fn recover_without_green() {
  partition([host("red")])
  replace_disk("red")
  heal_network()
  partition([host("green")])
  wait(1s)
}

fn is_waiting_for_green() -> Bool {
  ask("red", "leave").any(line => line.contains("lost its records, and green may have more"))
}

// Three buses, whose roster gives each of them fifty students in turn. What they send to red is
// slow, and 30% of it is lost.
fn with_fifty_each(scene: fn()) {
  buses: [Str] = ["red", "blue", "green"]
  rows = List.filled_by(150, index => "s{index + 1},Kid,{buses[index / 50]}\n")
  lag = each(1ms, 20ms, 50ms, 120ms, 300ms)
  with_buses(
    buses,
    "id,name,bus\n{rows.join("")}",
    taps: [("blue", "red"), ("green", "red")],
    () => { _ = overhear("red", lag, percent_lost: 30, scene) },
  )
}

fn sign_in_fifty(bus: Str, first: Int) {
  for number in first..first + 50 { tell(bus, ["in s{number}"]) }
}

// Empties red's folder, starts it with `--recover`, and cuts it off as soon as it takes commands.
// Until then, `meanwhile` is called every 10 ms.
fn recover_and_cut_off(meanwhile: fn()) {
  lose_disk("red")
  start_afresh("red", ["blue", "green"], then_wait: 50ms)
  for _ in 0..2_000 {
    wait(10ms)
    meanwhile()
    if not is_recovering("red") { return partition([host("red")]) }
  }

  panic("the recovery didn't end")
}

// How it begins.

test "a server that lost its disk takes no commands once it's polled, even if it can't be heard" {
  with_buses(["red", "blue"], () => {
    tell_and_wait("red", ["in s1"])
    host("red").block_traffic_to(host("blue"))
    replace_disk("red")
    wait(1s)
    expect ask("red", "count")[1] == "  blue: 0 aboard (heard 0s ago)"
    expect is_refused("red", "in s2", "recovering")
  })
}

test "any one poll or news from a bus that has a server's lost events starts its recovery" {
  with_buses(["red", "blue", "green"], taps: [("green", "red")], () => {
    tell_and_wait("red", ["in s1"])
    partition([host("blue")])
    sent = overhear("red", () => { tell_and_wait("green", ["in s2", "close"]) })

    expect not sent.is_empty()
    for sealed in sent {
      replace_disk("red")
      repeat_to("red", sealed)
      expect is_waiting_for_green()
    }
  })
}

test "a server that's started afresh doesn't set the others at odds by acknowledging too soon" {
  buses: [Str] = ["red", "blue", "green"]
  with_buses(buses, () => {
    partition([host("blue")])
    tell("red", ["in s1"])
    tell_and_wait("blue", ["close"])
    lose_disk("red")
    heal_network()
    partition([host("green")])
    start_afresh("red", buses)
    heal_network()
    wait(1s)
    expect is_cleared("blue")
  })
}

test "a server that has recovered doesn't wait again if it's restarted by the same command" {
  buses: [Str] = ["red", "blue"]
  with_buses(buses, () => {
    tell_and_wait("blue", ["close"])
    lose_disk("red")
    start_afresh("red", buses)
    for bus in buses { host(bus).power_loss() }
    start_afresh("red", buses)
    tell("red", ["close"])
    expect is_cleared("red")
  })
}

// What it fetches.

test "a server that lost its disk gets its records back from the others" {
  with_buses(["red", "blue"], () => {
    tell_and_wait("red", ["in s1", "offer s1 blue"])
    replace_disk("red")
    wait(1s)
    expect ask("red", "transfers")[0] == "OK 1 of 1 unsettled"
    tell_and_wait("red", ["in s2"])
    expect ask("blue", "missing") == ["OK 1 missing", "  s3 (Cy)"]
  })
}

test "whatever fails while a server fetches its lost records, it gets them all" {
  set_time_limit(120s)
  with_buses(["red", "blue"], () => {
    tell("red", ["in s1", "offer s1 blue"])
    wait(500ms)
    partition([host("red")])
    replace_disk("red")
    simulate(() => {
      heal_network()
      wait(600ms)
    })

    expect_agreement()
    expect ask("red", "transfers")[0] == "OK 1 of 1 unsettled"
    tell("red", ["cancel s1"])
  })
}

test "whoever is in touch before and after a server is started afresh, all end up agreeing" {
  set_time_limit(120s)
  buses: [Str] = ["red", "blue", "green"]
  links: [(Str, Str)] = [("red", "blue"), ("red", "green"), ("blue", "green")]
  cut_before = links.filter(_ => each(false, true))
  cut_after = links.filter(_ => each(false, true))
  with_buses(buses, () => {
    cut_links(cut_before)
    tell("red", ["in s1"])
    tell_and_wait("blue", ["close"])
    was_heard = ["blue", "green"].any(bus => not ask(bus, "missing").has("  s1 (Ann)"))
    lose_disk("red")
    cut_links(cut_after)
    start_afresh("red", buses)
    has_signed_in = is_ok(ask("red", "in s2"))

    heal_network()
    wait(2s)
    for bus in buses {
      missing = ask(bus, "missing")
      expect missing.has("  s1 (Ann)") != was_heard and missing.has("  s2 (Bo)") != has_signed_in
    }

    expect is_cleared("blue")
    tell("red", ["in s3"])
  })
}

test "a recovery doesn't forget a conflict" {
  set_time_limit(120s)
  with_fifty_each(() => {
    sign_in_fifty("red", 1)
    tell_and_wait("red", ["close"])
    sign_in_fifty("blue", 51)
    sign_in_fifty("green", 101)
    tell_and_wait("blue", ["in s1"])
    recover_and_cut_off(() => expect ask("red", "leave")[0] == "HOLD red may not leave")
    tell("red", ["open"])
    expect ask("red", "count")[0] == "OK 150 of 150 aboard, 0 missing, 1 in conflict"
  })
}

test "a recovery doesn't forget that a transfer was completed" {
  set_time_limit(120s)
  with_fifty_each(() => {
    sign_in_fifty("red", 1)
    tell_and_wait("red", ["offer s1 blue"])
    sign_in_fifty("blue", 51)
    sign_in_fifty("green", 101)
    tell_and_wait("blue", ["accept s1 red"])
    recover_and_cut_off(() => {})
    expect ask("red", "transfers")[0] == "OK 0 of 1 unsettled"
    expect is_refused("red", "cancel s1", "no_offer")
  })
}

test "a recovery waits for lost events that another bus has yet to save" {
  with_buses(["red", "blue"], grouped, () => {
    host("blue").set_disk_fault(:full)
    tell_and_wait("red", ["in s1"])
    lose_disk("red")
    start_afresh("red", ["red", "blue"])
    expect is_refused("red", "in s2", "recovering")
    host("blue").set_disk_fault(:ok)
    wait(1s)
    expect ask("red", "aboard") == ["OK 1 aboard red", "  s1 (Ann)"]
  })
}

// What ends the fetching.

test "a late poll doesn't end a recovery" {
  with_buses(["red", "blue", "green"], taps: [("green", "red")], () => {
    tell_and_wait("red", ["in s1", "close"])
    polls = overhear("red", () => wait(300ms))
    _ = overhear("red", offer_without_blue)
    recover_without_green()
    expect is_waiting_for_green()
    repeat_to("red", polls[0])
    expect not is_cleared("red")
  })
}

test "nothing that was sent before a disk was lost ends the recovery, even from an earlier one" {
  with_buses(["red", "blue", "green"], taps: [("green", "red")], () => {
    sent = overhear("red", () => {
      tell("green", ["in s2"])
      tell_and_wait("red", ["in s1", "close"])
      replace_disk("red")
      wait(1s)
      offer_without_blue()
    })

    recover_without_green()
    for sealed in if each(false, true) { sent.reversed() } else { sent } {
      repeat_to("red", sealed)
      expect is_waiting_for_green()
    }

    heal_network()
    _ = overhear("red", () => wait(1s))
    tell("red", ["cancel s1"])
  })
}

test "a report from a server's earlier recovery doesn't end its next one" {
  with_buses(["red", "blue"], taps: [("red", "blue"), ("blue", "red")], () => {
    // Red's sign-in only reaches blue after red has recovered, which starts a second recovery.
    delayed = overhear("red", () => tell_and_wait("red", ["in s1"]))
    lose_disk("red")
    first_recovery = overhear("red", () => start_afresh("red", ["blue"]))
    expect not is_recovering("red")
    host("red").block_traffic_to(host("blue"))
    for sealed in delayed { repeat_to("blue", sealed) }
    _ = overhear("red", () => wait(1s))

    for sealed in first_recovery {
      repeat_to("red", sealed)
      expect is_recovering("red")
    }
  })
}

test "a recovery ends while the other buses go on signing students in" {
  set_time_limit(120s)
  with_fifty_each(() => {
    sign_in_fifty("blue", 51)
    recover_and_cut_off(() => {
      for bus in ["blue", "green"] { tell(bus, ["in s1", "out s1"]) }
    })

    expect ask("red", "missing").all(line => not line.contains("due on blue"))
  })
}

// The fresh `close`.

test "a recovered bus is held until it closes its doors afresh" {
  buses: [Str] = ["red", "blue"]
  with_red_cleared(() => {
    partition([host("red")])
    tell("red", ["open", "unload"])
    lose_disk("red")
    heal_network()
    start_afresh("red", buses)
    expect ask("red", "leave") == held_for_loss
    expect is_refused("red", "close", "doors_closed")
    kill_and_start("red")
    expect ask("red", "leave") == held_for_loss

    tell_and_wait("blue", ["in s3", "close"])
    expect is_cleared("blue")

    tell_and_wait("red", ["open"])
    expect ask("red", "leave") == held_for_loss + ["  the doors are open"]
    expect ask("red", "close") == closed_after_loss
    expect ask("red", "leave")[0] == "CLEARED red may leave with 2 aboard"
    host("red").kill()
    start_afresh("red", buses)
    expect ask("red", "leave")[0] == "CLEARED red may leave with 2 aboard"
    tell("red", ["open"])
    expect ask("red", "close") == [doors_closed]
  })
}

test "a bus that takes up its old record unasked is held too" {
  with_red_cleared(() => {
    replace_disk("red")
    for _ in 0..200 {
      expect not is_cleared("red")
      wait(5ms)
    }

    expect ask("red", "leave") == held_for_loss
  })
}

test "a bus that has nobody to recover from is told to check as well" {
  with_buses(["red"], () => {
    lose_disk("red")
    start_afresh("red", ["red"])
    expect ask("red", "leave") == held_for_loss + ["  the doors are open"]
    expect ask("red", "close") == closed_after_loss
    expect is_cleared("red")
  })
}

test "a recovered bus has to settle its transfers before it can close afresh" {
  buses: [Str] = ["red", "blue"]
  with_buses(buses, grouped, () => {
    tell_and_wait("red", ["in s1", "offer s1 blue"])
    tell_and_wait("blue", ["in s1"])
    host("red").kill()
    lose_disk("red")
    start_afresh("red", buses)
    expect is_refused("red", "close", "unsettled")
    expect ask("red", "leave")
      == held_for_loss + [
        "  the doors are open",
        "  s1 (Ann) from red to blue: waiting for blue to accept or decline",
        "  conflict: s1 (Ann) is signed in on blue and red",
        "  s2 (Bo) is due on this bus",
      ]

    tell_and_wait("blue", ["accept s1 red"])
    tell_and_wait("red", ["in s2"])
    expect ask("red", "close") == closed_after_loss
    wait(1s)
    expect ask("red", "leave")[0] == "CLEARED red may leave with 1 aboard"
  })
}

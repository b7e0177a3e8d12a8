// These tests run the real main on simulated machines, each with its own disk and clock.
import server/scenarios { heal_network, host, partition, wait }
import ./fleet { grouped }
import ./scenes/helpers {
  ann_and_bo, arguments, ask, catch_up, cut_links, expect_agreement, expect_refusal, is_cleared,
  is_ok, is_recovering, is_refused, kill_and_start, lose_disk, not_saved, overhear, repeat_to,
  replace_disk, restart_alone, start_afresh, tell, tell_and_wait, with_buses, with_red_cleared,
}

with scenarios

test "a server doesn't start with a short key, or two buses of one name" {
  (line, reason) = each(
    (arguments("red", key: "short"), "TRIP_KEY"),
    (arguments("red", ["blue", "blue"]), "a name of its own"),
    ("{arguments("red")} --peer red=blue:7000", "a name of its own"),
  )
  with_buses([], () => expect_refusal(line, [reason]))
}

test "a server doesn't start on the records of another bus or trip" {
  with_buses(["red", "blue"], () => {
    tell("red", ["in s1"])
    host("red").send_sigterm()
    line =
      each(arguments("blue", ["red"]), arguments("red", ["blue"], trip: "farm"), arguments("red"))
    expect_refusal(line, ["the data folder is for another"])
  })
}

test "a server that lost its disk gets its records back from the others" {
  with_buses(["red", "blue"], () => {
    tell_and_wait("red", ["in s1", "offer s1 blue"])
    replace_disk("red")
    wait(1s)
    expect ask("red", "transfers")[0] == "OK 1 of 1 unsettled"
    tell_and_wait("red", ["in s2"])
    expect ask("blue", "missing") == ["OK 1 missing", "  s3 (Cy)"]
  })
}

test "whatever fails while a server fetches its lost records, it gets them all" {
  set_time_limit(120s)
  with_buses(["red", "blue"], () => {
    tell("red", ["in s1", "offer s1 blue"])
    wait(500ms)
    partition([host("red")])
    replace_disk("red")
    simulate(() => {
      heal_network()
      wait(600ms)
    })

    expect_agreement()
    expect ask("red", "transfers")[0] == "OK 1 of 1 unsettled"
    tell("red", ["cancel s1"])
  })
}

test "a server that lost its disk and carried on alone is held, until it starts afresh" {
  with_buses(["red", "blue"], () => {
    tell_and_wait("red", ["in s1", "offer s1 blue"])
    partition([host("red")])
    replace_disk("red")
    tell("red", ["close"])
    heal_network()
    wait(1s)
    expect ask("red", "leave")[1].contains("its record of what red did differs")
    expect ask("blue", "count")[2].contains("its record of what red did differs")

    replace_disk("red")
    wait(1s)
    tell("red", ["cancel s1"])
  })
}

// Red's reopening and its offer reach only green.
fn offer_without_blue() {
  partition([host("blue")])
  tell_and_wait("red", ["open"])
  tell_and_wait("red", ["offer s1 green"])
}

// By blue's copy alone, red would be cleared.
fn recover_without_green() {
  partition([host("red")])
  replace_disk("red")
  heal_network()
  partition([host("green")])
  wait(1s)
}

fn is_waiting_for_green() -> Bool {
  ask("red", "leave").any(line => line.contains("lost its records, and green may have more"))
}

test "a late poll doesn't end a recovery" {
  with_buses(["red", "blue", "green"], taps: [("green", "red")], () => {
    tell_and_wait("red", ["in s1", "close"])
    polls = overhear("red", () => wait(300ms))
    _ = overhear("red", offer_without_blue)
    recover_without_green()
    expect is_waiting_for_green()
    repeat_to("red", polls[0])
    expect not is_cleared("red")
  })
}

test "nothing that was sent before a disk was lost ends the recovery, even from an earlier one" {
  with_buses(["red", "blue", "green"], taps: [("green", "red")], () => {
    sent = overhear("red", () => {
      tell("green", ["in s2"])
      tell_and_wait("red", ["in s1", "close"])
      replace_disk("red")
      wait(1s)
      offer_without_blue()
    })

    recover_without_green()
    for sealed in if each(false, true) { sent.reversed() } else { sent } {
      repeat_to("red", sealed)
      expect is_waiting_for_green()
    }

    heal_network()
    _ = overhear("red", () => wait(1s))
    tell("red", ["cancel s1"])
  })
}

test "a server that lost its disk takes no commands once it's polled, even if it can't be heard" {
  with_buses(["red", "blue"], () => {
    tell_and_wait("red", ["in s1"])
    host("red").block_traffic_to(host("blue"))
    replace_disk("red")
    wait(1s)
    expect ask("red", "count")[1] == "  blue: 0 aboard (heard 0s ago)"
    expect is_refused("red", "in s2", "recovering")
  })
}

test "any one poll or news from a bus that has a server's lost events starts its recovery" {
  with_buses(["red", "blue", "green"], taps: [("green", "red")], () => {
    tell_and_wait("red", ["in s1"])
    partition([host("blue")])
    sent = overhear("red", () => { tell_and_wait("green", ["in s2", "close"]) })

    expect not sent.is_empty()
    for sealed in sent {
      replace_disk("red")
      repeat_to("red", sealed)
      expect is_waiting_for_green()
    }
  })
}

test "a server that's started afresh doesn't set the others at odds by acknowledging too soon" {
  buses: [Str] = ["red", "blue", "green"]
  with_buses(buses, () => {
    partition([host("blue")])
    tell("red", ["in s1"])
    tell_and_wait("blue", ["close"])
    lose_disk("red")
    heal_network()
    partition([host("green")])
    start_afresh("red", buses)
    heal_network()
    wait(1s)
    expect is_cleared("blue")
  })
}

test "whoever is in touch before and after a server is started afresh, all end up agreeing" {
  set_time_limit(120s)
  buses: [Str] = ["red", "blue", "green"]
  links: [(Str, Str)] = [("red", "blue"), ("red", "green"), ("blue", "green")]
  cut_before = links.filter(_ => each(false, true))
  cut_after = links.filter(_ => each(false, true))
  with_buses(buses, () => {
    cut_links(cut_before)
    tell("red", ["in s1"])
    tell_and_wait("blue", ["close"])
    was_heard = ["blue", "green"].any(bus => not ask(bus, "missing").has("  s1 (Ann)"))
    lose_disk("red")
    cut_links(cut_after)
    start_afresh("red", buses)
    has_signed_in = is_ok(ask("red", "in s2"))

    heal_network()
    wait(2s)
    for bus in buses {
      missing = ask(bus, "missing")
      expect missing.has("  s1 (Ann)") != was_heard and missing.has("  s2 (Bo)") != has_signed_in
    }

    expect is_cleared("blue")
    tell("red", ["in s3"])
  })
}

test "a server that has recovered doesn't wait again if it's restarted by the same command" {
  buses: [Str] = ["red", "blue"]
  with_buses(buses, () => {
    tell_and_wait("blue", ["close"])
    lose_disk("red")
    start_afresh("red", buses)
    for bus in buses { host(bus).power_loss() }
    start_afresh("red", buses)
    tell("red", ["close"])
    expect is_cleared("red")
  })
}

test "a bus isn't cleared on a closing that the other bus no longer has" {
  with_buses(["red", "blue"], () => {
    tell_and_wait("red", ["in s1", "close"])
    partition([host("red")])
    replace_disk("red")
    tell("red", ["in s1", "offer s1 blue"])
    heal_network()
    wait(1s)
    tell("blue", ["close"])
    expect ask("blue", "leave") == held_for_dispute
  })
}

test "neither silence nor a late datagram ends a dispute, but starting afresh does" {
  with_buses(["red", "blue", "green"], taps: [("green", "red")], () => {
    sent = overhear("red", () => {
      tell("green", ["in s1", "close"])
      tell_and_wait("red", ["close"])
      replace_disk("red")  // So green's reports are among the late datagrams.
      wait(1s)
      tell_and_wait("red", ["open", "close"])
      expect is_cleared("red")

      // Green ends up with fewer events than it lost, or as many, or more.
      partition([host("green")])
      replace_disk("green")
      tell("green", ["in s2", "offer s2 red", "in s3", "in s1"].first_items(each(2..=4)))
      heal_network()
      wait(1s)
    })

    for sealed in sent {
      wait(3s)
      repeat_to("red", sealed)
      expect not is_cleared("red")
    }

    _ = overhear("red", () => {
      replace_disk("green")
      wait(1s)
    })

    expect is_cleared("red")
  })
}

const held_for_dispute: List<Text> = [
  "HOLD blue may not leave",
  "  red has a different record of what red did, which may hide a transfer",
]

// Blue has red's closing. Out of range, red has lost that, and has offered blue a student.
fn offer_after_losing_a_closing() {
  tell_and_wait("red", ["close"])
  partition([host("red")])
  replace_disk("red")
  tell("red", ["in s1", "offer s1 blue"])
}

fn shows_dispute() -> Bool {
  ask("blue", "count").any(
    line => line.starts_with("  red:")
      and line.ends_with("(ignored: its record of what red did differs from ours)")
  )
}

test "a dispute outlasts restarts and late datagrams, and so does its end" {
  buses: [Str] = ["red", "blue"]
  with_buses(buses, ann_and_bo, taps: [("red", "blue")], () => {
    sent = overhear("blue", () => {
      offer_after_losing_a_closing()
      heal_network()
      wait(1s)
      tell("blue", ["close"])
      expect ask("blue", "leave") == held_for_dispute
      wait(1s)
    })

    partition([host("red")])
    kill_and_start("blue")
    expect ask("blue", "leave") == held_for_dispute and shows_dispute()

    kill_and_start("blue")
    for sealed in if each(false, true) { sent.reversed() } else { sent } {
      repeat_to("blue", sealed)
      expect ask("blue", "leave") == held_for_dispute and shows_dispute()
    }

    lose_disk("red")
    heal_network()
    start_afresh("red", buses)
    expect ask("blue", "leave")[0] == "CLEARED blue may leave with 0 aboard"
    partition([host("red")])
    kill_and_start("blue")
    expect ask("blue", "leave")[0] == "CLEARED blue may leave with 0 aboard"
    expect not shows_dispute()
  })
}

// Whether either query shows it. The server may be down.
fn is_told_of_dispute() -> Bool {
  (leave, is_counted) = tasks.all(() => ask("blue", "leave"), shows_dispute)
  leave == held_for_dispute or is_counted
}

test "whatever fails as a dispute begins, one that was shown is still shown after a restart" {
  set_time_limit(120s)
  with_buses(["red", "blue"], () => {
    offer_after_losing_a_closing()
    tell("blue", ["close"])
    was_shown = simulate(() => {
      heal_network()
      wait(300ms)
      is_told_of_dispute()
    })

    restart_alone("blue")
    if was_shown {
      expect ask("blue", "leave") == held_for_dispute and shows_dispute()
    }

    heal_network()
    catch_up()
    expect ask("blue", "leave") == held_for_dispute
  })
}

fn with_dispute(scene: fn()) {
  with_buses(["red", "blue"], () => {
    offer_after_losing_a_closing()
    tell("blue", ["close"])
    heal_network()
    wait(500ms)
    expect ask("blue", "leave") == held_for_dispute
    scene()
  })
}

test "whatever fails as a dispute ends, one that was shown to be over doesn't come back" {
  set_time_limit(120s)
  with_dispute(() => {
    partition([host("red")])
    replace_disk("red")
    has_left = simulate(() => {
      heal_network()
      wait(300ms)
      is_cleared("blue", may_be_down: true)
    })

    restart_alone("blue")
    if has_left { expect is_cleared("blue") and not shows_dispute() }

    heal_network()
    catch_up()
    expect is_cleared("blue")
  })
}

test "a dispute that nobody asked about is saved too" {
  with_buses(["red", "blue"], () => {
    offer_after_losing_a_closing()
    tell("blue", ["close"])
    heal_network()
    wait(1s)
    restart_alone("blue")
    expect ask("blue", "leave") == held_for_dispute
  })
}

test "while a dispute is slow to save, all who ask wait for it" {
  with_buses(["red", "blue"], () => {
    offer_after_losing_a_closing()
    tell("blue", ["close"])
    host("blue").set_disk_fault(:slow(2s))
    heal_network()
    wait(500ms)
    replies = simulate(only: [], () => tasks.map_index(3, _ => ask("blue", "leave")))
    expect replies.all(reply => reply == held_for_dispute)
    restart_alone("blue")
    expect ask("blue", "leave") == held_for_dispute
  })
}

test "a dispute that can't be saved isn't shown, and the bus isn't cleared" {
  with_buses(["red", "blue"], () => {
    offer_after_losing_a_closing()
    tell("blue", ["close"])
    host("blue").set_disk_fault(each(:full, :error))
    heal_network()
    wait(1s)
    expect ask("blue", "leave") == not_saved
    expect is_ok(ask("blue", "count")) and not shows_dispute()

    partition([host("red")])
    host("blue").set_disk_fault(:ok)
    wait(1s)
    expect ask("blue", "leave") == held_for_dispute
    restart_alone("blue")
    expect ask("blue", "leave") == held_for_dispute
  })
}

test "a dispute is shown until its end can be saved" {
  with_dispute(() => {
    host("blue").set_disk_fault(each(:full, :error))
    replace_disk("red")
    wait(1s)
    expect ask("blue", "leave") == held_for_dispute and shows_dispute()

    host("blue").set_disk_fault(:ok)
    wait(1s)
    expect is_cleared("blue")
  })
}

// The buses that blue is ignoring for a dispute.
fn disputed_buses() -> List<Text> {
  ask("blue", "count")
    .filter(line => line.contains("(ignored: its record"))
    .map(line => "{line.trim().cut(':').0}")
}

test "a dispute with one bus ends while a dispute with another goes on" {
  with_buses(["red", "blue", "green"], taps: [("red", "blue")], () => {
    _ = overhear("blue", lag: 300ms, () => {
      // Blue gets red's closing, and green gets what red did after it lost that.
      partition([host("green")])
      tell("red", ["close"])
      wait(2s)
      lose_disk("red")
      heal_network()
      partition([host("blue")])
      host("red").start()
      tell("red", ["in s1"])
      wait(2s)
      heal_network()
      wait(2s)
      expect disputed_buses() == ["green", "red"]

      cut_links([("red", "green")])
      replace_disk("red")
      wait(5s)
      expect disputed_buses() == ["green"]
    })
  })
}

// Three buses, whose roster gives each of them fifty students in turn. What they send to red is
// slow, and 30% of it is lost.
fn with_fifty_each(scene: fn()) {
  buses: [Str] = ["red", "blue", "green"]
  rows = List.filled_by(150, index => "s{index + 1},Kid,{buses[index / 50]}\n")
  lag = each(1ms, 20ms, 50ms, 120ms, 300ms)
  with_buses(
    buses,
    "id,name,bus\n{rows.join("")}",
    taps: [("blue", "red"), ("green", "red")],
    () => { _ = overhear("red", lag, percent_lost: 30, scene) },
  )
}

fn sign_in_fifty(bus: Str, first: Int) {
  for number in first..first + 50 { tell(bus, ["in s{number}"]) }
}

// Empties red's folder, starts it with `--recover`, and cuts it off as soon as it takes commands.
// Until then, `meanwhile` is called every 10 ms.
fn recover_and_cut_off(meanwhile: fn()) {
  lose_disk("red")
  start_afresh("red", ["blue", "green"], then_wait: 50ms)
  for _ in 0..2_000 {
    wait(10ms)
    meanwhile()
    if not is_recovering("red") { return partition([host("red")]) }
  }

  panic("the recovery didn't end")
}

test "a recovery doesn't forget a conflict" {
  set_time_limit(120s)
  with_fifty_each(() => {
    sign_in_fifty("red", 1)
    tell_and_wait("red", ["close"])
    sign_in_fifty("blue", 51)
    sign_in_fifty("green", 101)
    tell_and_wait("blue", ["in s1"])
    recover_and_cut_off(() => expect ask("red", "leave")[0] == "HOLD red may not leave")
    tell("red", ["open"])
    expect ask("red", "count")[0] == "OK 150 of 150 aboard, 0 missing, 1 in conflict"
  })
}

test "a recovery doesn't forget that a transfer was completed" {
  set_time_limit(120s)
  with_fifty_each(() => {
    sign_in_fifty("red", 1)
    tell_and_wait("red", ["offer s1 blue"])
    sign_in_fifty("blue", 51)
    sign_in_fifty("green", 101)
    tell_and_wait("blue", ["accept s1 red"])
    recover_and_cut_off(() => {})
    expect ask("red", "transfers")[0] == "OK 0 of 1 unsettled"
    expect is_refused("red", "cancel s1", "no_offer")
  })
}

test "a recovery ends while the other buses go on signing students in" {
  set_time_limit(120s)
  with_fifty_each(() => {
    sign_in_fifty("blue", 51)
    recover_and_cut_off(() => {
      for bus in ["blue", "green"] { tell(bus, ["in s1", "out s1"]) }
    })

    expect ask("red", "missing").all(line => not line.contains("due on blue"))
  })
}

test "a report from a server's earlier recovery doesn't end its next one" {
  with_buses(["red", "blue"], taps: [("red", "blue"), ("blue", "red")], () => {
    // Red's sign-in only reaches blue after red has recovered, which starts a second recovery.
    delayed = overhear("red", () => tell_and_wait("red", ["in s1"]))
    lose_disk("red")
    first_recovery = overhear("red", () => start_afresh("red", ["blue"]))
    expect not is_recovering("red")
    host("red").block_traffic_to(host("blue"))
    for sealed in delayed { repeat_to("blue", sealed) }
    _ = overhear("red", () => wait(1s))

    for sealed in first_recovery {
      repeat_to("red", sealed)
      expect is_recovering("red")
    }
  })
}

const held_for_loss: List<Text> = [
  "HOLD red may not leave",
  "  this server lost its records, so check aboard against the children, and close the doors afresh",
]

const doors_closed = "OK the doors are closed, but ask leave before you go"

const closed_after_loss: List<Text> = [
  doors_closed,
  "  this server lost its records, so check aboard against the children",
]

test "a recovered bus is held until it closes its doors afresh" {
  buses: [Str] = ["red", "blue"]
  with_red_cleared(() => {
    partition([host("red")])
    tell("red", ["open", "unload"])
    lose_disk("red")
    heal_network()
    start_afresh("red", buses)
    expect ask("red", "leave") == held_for_loss
    expect is_refused("red", "close", "doors_closed")
    kill_and_start("red")
    expect ask("red", "leave") == held_for_loss

    tell_and_wait("blue", ["in s3", "close"])
    expect is_cleared("blue")

    tell_and_wait("red", ["open"])
    expect ask("red", "leave") == held_for_loss + ["  the doors are open"]
    expect ask("red", "close") == closed_after_loss
    expect ask("red", "leave")[0] == "CLEARED red may leave with 2 aboard"
    host("red").kill()
    start_afresh("red", buses)
    expect ask("red", "leave")[0] == "CLEARED red may leave with 2 aboard"
    tell("red", ["open"])
    expect ask("red", "close") == [doors_closed]
  })
}

test "a bus that takes up its old record unasked is held too" {
  with_red_cleared(() => {
    replace_disk("red")
    for _ in 0..200 {
      expect not is_cleared("red")
      wait(5ms)
    }

    expect ask("red", "leave") == held_for_loss
  })
}

test "a bus that has nobody to recover from is told to check as well" {
  with_buses(["red"], () => {
    lose_disk("red")
    start_afresh("red", ["red"])
    expect ask("red", "leave") == held_for_loss + ["  the doors are open"]
    expect ask("red", "close") == closed_after_loss
    expect is_cleared("red")
  })
}

const held_for_ann: List<Text> = [
  "HOLD red may not leave",
  "  conflict: s1 (Ann) is signed in on blue and red",
]

test "a full disk doesn't hide a conflict" {
  with_red_cleared(() => {
    host("red").set_disk_fault(:full)
    tell_and_wait("blue", ["in s1"])
    expect ask("red", "leave") == not_saved
    partition([host("blue")])
    wait(1m)
    expect ask("red", "leave") == not_saved

    host("red").set_disk_fault(:ok)
    heal_network()
    wait(1s)
    expect ask("red", "leave") == held_for_ann
    tell_and_wait("blue", ["out s1"])
    expect is_cleared("red")
  })
}

test "nor does a stalled disk" {
  with_red_cleared(() => {
    host("red").set_disk_fault(:slow(8s))
    tell("blue", ["in s1"])
    wait(3s)
    replies = simulate(only: [], () => tasks.map_index(3, _ => ask("red", "leave")))
    expect replies.all(reply => reply == held_for_ann)
  })
}

test "whatever keeps news from being saved, and whatever came before it, the bus isn't cleared" {
  set_time_limit(120s)
  fault = each<scenarios.DiskFault>(:full, :error, :slow(8s), :slow(25s))
  (harmless_count, gap) = each((0, 0s), (1, 300ms), (10, 1s), (35, 300ms))

  // With more than a datagram's worth before it, the conflict isn't sent until that's saved.
  is_sender_gone = harmless_count < 35 and each(false, true)
  with_red_cleared(() => {
    host("red").set_disk_fault(fault)
    for _ in 0..harmless_count {
      for line in ["in s3", "out s3"] {
        tell("blue", [line])
        wait(gap)
      }
    }

    // One chaperone may be waiting from before the conflict, and the others ask after it.
    (early, _) = tasks.all(
      () => harmless_count > 0 and is_cleared("red", may_be_down: true),
      () => {
        tell_and_wait("blue", ["in s1"])
        if is_sender_gone { partition([host("blue")]) }
        expect not is_cleared("red", may_be_down: true)
      },
    )
    expect not early

    host("red").set_disk_fault(:ok)
    wait(1m)
    expect ask("red", "leave") == held_for_ann
    restart_alone("red")
    expect ask("red", "leave") == held_for_ann
  })
}

test "news that changes nothing for a bus only keeps it from being cleared until it's saved" {
  with_red_cleared(() => {
    host("red").set_disk_fault(each(:full, :error))
    wait(1s)
    expect is_cleared("red")
    tell_and_wait("blue", ["in s3"])
    expect ask("red", "leave") == not_saved
    partition([host("blue")])
    host("red").set_disk_fault(:ok)
    expect is_cleared("red")
  })
}

test "a healthy disk never keeps a bus from being cleared, whenever news arrives" {
  with_red_cleared(() => {
    host("red").set_disk_fault(each(:ok, :slow(30ms), :slow(400ms)))
    _ = tasks.all(
      () => for _ in 0..20 {
        tell("blue", ["in s3", "out s3"])
        wait(100ms)
      },
      () => tasks.map_index(
        3,
        _ => for _ in 0..100 {
          expect is_cleared("red")
          wait(7ms)
        },
      ),
    )
  })
}

test "a full disk doesn't keep a bus from being cleared by news that it already has" {
  with_buses(["red", "blue", "green"], taps: [("green", "red")], () => {
    sent = overhear("red", () => {
      tell("green", ["in s1"])
      tell_and_wait("red", ["close"])
    })

    host("red").set_disk_fault(:full)
    for sealed in sent {
      repeat_to("red", sealed)
      expect is_cleared("red")
    }
  })
}

test "a bus that can't save the start of a recovery isn't cleared on its old closing" {
  with_red_cleared(() => {
    host("red").send_sigterm()
    older = host("red").edit_disk(disk => copy disk.files)
    host("red").start()
    tell_and_wait("red", ["open", "unload"])
    host("red").send_sigterm()
    host("red").edit_disk(disk => disk.files = older)

    // If red can't be heard, it's only sent polls.
    partition([host("red")])
    host("red").start()
    host("red").set_disk_fault(:full)
    heal_network()
    if each(false, true) { host("red").block_traffic_to(host("blue")) }
    wait(1s)
    expect ask("red", "leave") == not_saved

    partition([host("red")])
    host("red").set_disk_fault(:ok)
    wait(1s)
    expect is_refused("red", "open", "recovering")
  })
}

test "a recovery waits for lost events that another bus has yet to save" {
  with_buses(["red", "blue"], grouped, () => {
    host("blue").set_disk_fault(:full)
    tell_and_wait("red", ["in s1"])
    lose_disk("red")
    start_afresh("red", ["red", "blue"])
    expect is_refused("red", "in s2", "recovering")
    host("blue").set_disk_fault(:ok)
    wait(1s)
    expect ask("red", "aboard") == ["OK 1 aboard red", "  s1 (Ann)"]
  })
}

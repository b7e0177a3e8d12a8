// News that's waiting in the inbox, because the disk is full, failing or slow.
import tasks
import server/scenarios { heal_network, host, partition, wait }
import ../fleet { grouped }
import ./helpers {
  ask, is_cleared, is_refused, not_saved, overhear, repeat_to, restart_alone, tell, tell_and_wait,
  with_buses, with_red_cleared,
}

with scenarios

const held_for_ann: List<Text> = [
  "HOLD red may not leave",
  "  conflict: s1 (Ann) is signed in on blue and red",
]

test "a full disk doesn't hide a conflict" {
  with_red_cleared(() => {
    host("red").set_disk_fault(:full)
    tell_and_wait("blue", ["in s1"])
    expect ask("red", "leave") == not_saved
    partition([host("blue")])
    wait(1m)
    expect ask("red", "leave") == not_saved

    host("red").set_disk_fault(:ok)
    heal_network()
    wait(1s)
    expect ask("red", "leave") == held_for_ann
    tell_and_wait("blue", ["out s1"])
    expect is_cleared("red")
  })
}

test "nor does a stalled disk" {
  with_red_cleared(() => {
    host("red").set_disk_fault(:slow(8s))
    tell("blue", ["in s1"])
    wait(3s)
    replies = simulate(only: [], () => tasks.map_index(3, _ => ask("red", "leave")))
    expect replies.all(reply => reply == held_for_ann)
  })
}

test "whatever keeps news from being saved, and whatever came before it, the bus isn't cleared" {
  set_time_limit(120s)
  fault = each<scenarios.DiskFault>(:full, :error, :slow(8s), :slow(25s))
  (harmless_count, gap) = each((0, 0s), (1, 300ms), (10, 1s), (35, 300ms))

  // With more than a datagram's worth before it, the conflict isn't sent until that's saved.
  is_sender_gone = harmless_count < 35 and each(false, true)
  with_red_cleared(() => {
    host("red").set_disk_fault(fault)
    for _ in 0..harmless_count {
      for line in ["in s3", "out s3"] {
        tell("blue", [line])
        wait(gap)
      }
    }

    // One chaperone may be waiting from before the conflict, and the others ask after it.
    (early, _) = tasks.all(
      () => harmless_count > 0 and is_cleared("red", may_be_down: true),
      () => {
        tell_and_wait("blue", ["in s1"])
        if is_sender_gone { partition([host("blue")]) }
        expect not is_cleared("red", may_be_down: true)
      },
    )
    expect not early

    host("red").set_disk_fault(:ok)
    wait(1m)
    expect ask("red", "leave") == held_for_ann
    restart_alone("red")
    expect ask("red", "leave") == held_for_ann
  })
}

test "news that changes nothing for a bus only keeps it from being cleared until it's saved" {
  with_red_cleared(() => {
    host("red").set_disk_fault(each(:full, :error))
    wait(1s)
    expect is_cleared("red")
    tell_and_wait("blue", ["in s3"])
    expect ask("red", "leave") == not_saved
    partition([host("blue")])
    host("red").set_disk_fault(:ok)
    expect is_cleared("red")
  })
}

test "a healthy disk never keeps a bus from being cleared, whenever news arrives" {
  with_red_cleared(() => {
    host("red").set_disk_fault(each(:ok, :slow(30ms), :slow(400ms)))
    _ = tasks.all(
      () => for _ in 0..20 {
        tell("blue", ["in s3", "out s3"])
        wait(100ms)
      },
      () => tasks.map_index(
        3,
        _ => for _ in 0..100 {
          expect is_cleared("red")
          wait(7ms)
        },
      ),
    )
  })
}

test "a full disk doesn't keep a bus from being cleared by news that it already has" {
  with_buses(["red", "blue", "green"], taps: [("green", "red")], () => {
    sent = overhear("red", () => {
      tell("green", ["in s1"])
      tell_and_wait("red", ["close"])
    })

    host("red").set_disk_fault(:full)
    for sealed in sent {
      repeat_to("red", sealed)
      expect is_cleared("red")
    }
  })
}

test "a bus that can't save the start of a recovery isn't cleared on its old closing" {
  with_red_cleared(() => {
    host("red").send_sigterm()
    older = host("red").edit_disk(disk => copy disk.files)
    host("red").start()
    tell_and_wait("red", ["open", "unload"])
    host("red").send_sigterm()
    host("red").edit_disk(disk => disk.files = older)

    // If red can't be heard, it's only sent polls.
    partition([host("red")])
    host("red").start()
    host("red").set_disk_fault(:full)
    heal_network()
    if each(false, true) { host("red").block_traffic_to(host("blue")) }
    wait(1s)
    expect ask("red", "leave") == not_saved

    partition([host("red")])
    host("red").set_disk_fault(:ok)
    wait(1s)
    expect is_refused("red", "open", "recovering")
  })
}

test "a bus that's held anyway says why, and saves its news unasked once the disk is mended" {
  with_buses(["red", "blue"], grouped, () => {
    tell_and_wait("red", ["in s1"])
    host("red").set_disk_fault(:full)
    tell_and_wait("blue", ["in s3"])
    expect ask("red", "leave")
      == ["HOLD red may not leave", "  the doors are open", "  s2 (Bo) is due on this bus"]
    expect ask("red", "count")[0] == "OK 1 of 4 aboard, 3 missing, 0 in conflict"

    partition([host("blue")])
    host("red").set_disk_fault(:ok)
    wait(2s)
    expect ask("red", "count")[0] == "OK 2 of 4 aboard, 2 missing, 0 in conflict"
  })
}

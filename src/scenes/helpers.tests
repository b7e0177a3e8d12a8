// What the scenes share. A scene runs the real main on simulated machines, each with its own disk
// and clock. A helper that serves only one subject is in that subject's file.
import net
import streams
import tasks
import server/scenarios { heal_network, host, partition, wait }
import ../fleet { grouped }
import ../main

// Starting servers.

pub const ungrouped = "id,name\ns1,Ann\ns2,Bo\ns3,Cy\n"

pub const ann_and_bo = "id,name\ns1,Ann\ns2,Bo\n"

// The command line for one of these buses. What it sends to the buses in `tapped` goes to the
// machine `tap` instead, and only gets through during `overhear`.
pub fn arguments(
  bus: Str,
  buses: [Str] = [],
  trip: Str = "zoo",
  key: Str = "0123456789abcdef",
  tapped: [Str] = [],
) -> Text {
  peers = buses
    .filter(other => other != bus)
    .map(other => " --peer {other}={if tapped.has(other) { "tap" } else { other }}:7000")
  "TRIP_KEY={key} --trip {trip} --bus {bus} --roster roster.csv --data data"
    + " --control 8090 --listen 0.0.0.0:7000{peers.join("")}"
}

// Each bus runs on the machine of the same name.
pub fn start_bus(bus: Str, command_line: Str, roster: Str = ungrouped) {
  host(bus).write_file("roster.csv", roster)
  host(bus).start_service(command_line)
}

// Runs a scene with a server for each of these buses. `taps` has the sender and the receiver of
// each link that's tapped. If the servers have to differ, list none, and call `start_bus` for each.
pub fn with_buses(buses: [Str], roster: Str = ungrouped, taps: [(Str, Str)] = [], scene: fn()) {
  scenarios.run(main.main, autostart: false, () => {
    if not taps.is_empty() { _ = host("tap") }
    for bus in buses {
      tapped = taps.filter(((from, _)) => from == bus).map(((_, to)) => to)
      start_bus(bus, arguments(bus, buses, tapped: tapped), roster)
    }

    scene()
  })
}

// Red is cleared with Ann and Bo.
pub fn with_red_cleared(scene: fn()) {
  with_buses(["red", "blue"], grouped, () => {
    tell_and_wait("red", ["in s1", "in s2", "close"])
    expect is_cleared("red")
    scene()
  })
}

// Starts a server on red's machine, which has to exit at once, and say all of the words.
pub fn expect_refusal(command_line: Str, words: [Str], roster: Str = ungrouped, code: Int = 2) {
  host("red").write_file("roster.csv", roster)
  process = host("red").start_command(command_line)
  expect process.wait_for_exit(1s) == code
  for word in words { expect process.stderr().contains(word) }
}

// Typing at a bus's server.

pub const not_saved: List<Text> = [
  "ERR not_saved: don't leave or restart this server, and try again",
]

// Types one line at a bus's server, and returns the lines of the reply. There are none if the
// server is down.
pub fn ask(bus: Str, line: Str) -> List<Text> {
  host(bus)
    .run_function(() => ask_on(net.connect("127.0.0.1", 8090), line) catch _ { List<Text>() })
}

pub fn ask_on(connection: net.Conn, line: Str) -> List<Text> {
  connection.add("{line}\n")
  var reader = streams.LineReader.new(1_024), lines = List<Text>()
  while connection.next_line(edit reader) and not reader.line().is_empty() {
    lines.push(reader.line().utf8_lossy())
  }

  lines
}

// Types lines that have to succeed.
pub fn tell(bus: Str, lines: [Str]) {
  for line in lines { expect is_ok(ask(bus, line)) }
}

// Types lines that have to succeed, and lets the news arrive.
pub fn tell_and_wait(bus: Str, lines: [Str]) {
  tell(bus, lines)
  wait(1s)
}

pub fn is_ok(reply: [Text]) -> Bool {
  reply.first() is some(headline) and headline.starts_with("OK")
}

pub fn is_refused(bus: Str, line: Str, code: Str) -> Bool {
  ask(bus, line)[0].starts_with("ERR {code}:")
}

// The server has to answer, unless it may be down.
pub fn is_cleared(bus: Str, may_be_down: Bool = false) -> Bool {
  reply = ask(bus, "leave")
  expect may_be_down or not reply.is_empty()
  reply.first() is some(headline) and headline.starts_with("CLEARED")
}

// A recovering server refuses every command. Any other refuses this one for a reason of its own, so
// asking changes nothing.
pub fn is_recovering(bus: Str) -> Bool {
  code = ask(bus, "in nobody")[0].cut(':').0
  expect code is "ERR recovering" | "ERR unknown_student" | "ERR doors_closed"
  code == "ERR recovering"
}

pub fn has_closed(bus: Str, according_to: Str) -> Bool {
  ask(according_to, "count")
    .any(line => line.starts_with("  {bus}:") and line.contains("doors closed"))
}

// Restarts and lost folders.

pub fn kill_and_start(bus: Str) {
  host(bus).kill()
  host(bus).start()
}

// Whatever the bus had only in memory is lost.
pub fn restart_alone(bus: Str) {
  partition([host(bus)])
  host(bus).power_loss()
  host(bus).start()
}

pub fn lose_disk(bus: Str) {
  host(bus).send_sigterm()
  host(bus).edit_disk(disk => disk.files.retain((path, _) => not path.starts_with("data/")))
}

// The server isn't told.
pub fn replace_disk(bus: Str) {
  lose_disk(bus)
  host(bus).start()
}

// Does what README.md says to, for a folder that's known to be lost.
pub fn start_afresh(bus: Str, buses: [Str], then_wait: Duration = 1s) {
  _ = host(bus).start_command("{arguments(bus, buses)} --recover")
  wait(then_wait)
}

// The network.

// A simulation may pause a server until after it has ended, so the time starts when both answer.
pub fn catch_up() {
  for bus in ["red", "blue"] { tell(bus, ["help"]) }
  wait(1s)
}

// A server that had forgotten an event which the other has would be disputed, or be recovering.
pub fn expect_agreement() {
  heal_network()
  catch_up()
  expect ask("red", "transfers") == ask("blue", "transfers")
  for bus in ["red", "blue"] {
    expect has_closed(bus, according_to: "red") == has_closed(bus, according_to: "blue")
    expect ask(bus, "count").any(line => line.ends_with("(heard 0s ago)"))
  }
}

pub fn cut_links(links: [(Str, Str)]) {
  heal_network()
  for (one, other) in links {
    host(one).block_traffic_to(host(other))
    host(other).block_traffic_to(host(one))
  }
}

type Recording { datagrams: List<List<u8>> = [] }

shared port Tap = Recording { add, all }

fn Recording.add(edit self, sealed: [u8]) { @datagrams.push(sealed) }

fn Recording.all(self) -> List<List<u8>> { @datagrams }

// Passes on to a bus what the tap is sent during the scene, and returns all that it was sent.
pub fn overhear(
  bus: Host,
  lag: Duration = 0s,
  percent_lost: Int = 0,
  scene: fn(),
) -> List<List<u8>> {
  with Tap = Recording {} {
    tasks.cancel_when(
      () => scene(),
      () => host("tap").run_function(() => pass_on(bus, lag, percent_lost)),
    )
    Tap.all()
  }
}

fn pass_on(bus: Host, lag: Duration, percent_lost: Int) {
  socket = net.listen_udp("0.0.0.0", 7000) catch _ { panic("that port is free") }
  tasks.workers<List<u8>>(
    () => {
      var received = List<u8>()
      :ok(_, _) = Udp.receive(socket, edit received, 2_000) else return :done
      Tap.add(received)
      :ok(received)
    },
    received => {
      if Random.below(100) < percent_lost { return }
      _ = tasks.sleep(lag)
      _ = Udp.send(socket, bus, 7000, received)
    },
  )
}

pub fn repeat_to(bus: Host, sealed: [u8]) {
  host("tap").run_function(() => {
    :ok(socket) = Udp.connect(bus, 7000) else panic("that needs no answer")
    expect Udp.write(socket, sealed) is :sent
  })

  wait(20ms)
}

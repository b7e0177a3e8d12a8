// Checks the servers against an observer who sees every chaperone at once. The observer is written
// from the spec, and goes only by what was typed and whether the reply was OK.
import random
import ./doors { Doors }
import ./exchange { News }
import ./fleet { cut_off, Fleet }
import ./journal { Mark }
import ./names { Bus }
import ./state { State }

const all_buses: List<Bus> = ["red", "blue", "green"]
const students: List<Text> = ["s1", "s2"]

type Verb =
  | sign_in
  | sign_out
  | offer
  | accept
  | decline
  | cancel
  | close
  | open
  | excuse
  | unload
  | undo

data Action { bus: Bus, verb: Verb, student: Text, other: Bus }

fn Action.line(self) -> Text {
  match @verb {
    :sign_in => "in {@student}"
    :sign_out => "out {@student}"
    :offer | :accept | :decline => "{@verb.name} {@student} {@other}"
    :cancel | :excuse => "{@verb.name} {@student}"
    :close | :open | :unload | :undo => @verb.name
  }
}

// A student, the bus that offered them, and the bus that they were offered to.
type Move = (Text, Bus, Bus)

// How a student stood with a bus.
data Memory { student: Text, was_aboard: Bool, was_excused: Bool }

data Observer {
  seats: Set<(Text, Bus)> = Set(),
  groups: Set<(Text, Bus)> = Set(),
  excusals: Set<(Text, Bus)> = Set(),
  pending: Map<Move, Set<Bus>> = Map(),   // with the sides that have called it off
  slips: Map<Bus, List<Memory>> = Map(),  // from just before each command that can be undone
}

fn Observer.see(edit self, action: Action) {
  Action { bus, verb, student, other } = action
  slip = @slips.swap_remove(bus)
  if verb is :sign_in | :sign_out | :excuse { @slips[bus] = [@remember(student, bus)] }
  if verb is :unload {
    @slips[bus] = students.map(rider => @remember(rider, bus)).filter(memory => memory.was_aboard)
  }

  match verb {
    :sign_in => @board(student, bus)
    :sign_out => _ = @seats.swap_remove((student, bus))
    :offer => @pending[(student, bus, other)] = Set()
    :accept => {
      expect @pending.swap_remove((student, other, bus)) is not none
      expect @is_due(student, other) or @seats.swap_remove((student, other))
      @board(student, bus)
      if @groups.swap_remove((student, other)) { @groups.add((student, bus)) }
    }
    :decline => @call_off((student, other, bus), bus)
    :cancel => for to in all_buses { @call_off((student, bus, to), bus) }
    :close | :open => {}
    :excuse => {
      expect @is_due(student, bus)
      @excusals.add((student, bus))
    }
    :unload => for rider in students {
      if @seats.swap_remove((rider, bus)) { @groups.add((rider, bus)) }
    }
    :undo => {
      memories = slip else panic("there was nothing to undo")
      for memory in memories { @put_back(memory, bus) }
    }
  }
}

fn Observer.remember(self, student: Text, bus: Bus) -> Memory {
  place = (student, bus)
  Memory { student, was_aboard: @seats.has(place), was_excused: @excusals.has(place) }
}

fn Observer.put_back(edit self, memory: Memory, bus: Bus) {
  place = (memory.student, bus)
  if memory.was_aboard { @seats.add(place) } else { _ = @seats.swap_remove(place) }
  if memory.was_excused { @excusals.add(place) } else { _ = @excusals.swap_remove(place) }
}

fn Observer.board(edit self, student: Text, bus: Bus) {
  @seats.add((student, bus))
  _ = @excusals.swap_remove((student, bus))
}

fn Observer.is_due(self, student: Text, bus: Bus) -> Bool {
  place = (student, bus)
  @groups.has(place) and not @seats.has(place) and not @excusals.has(place)
}

fn Observer.is_waiting(self, bus: Bus) -> Bool { students.any(student => @is_due(student, bus)) }

fn Observer.call_off(edit self, move: Move, side: Bus) {
  edit sides = @pending.get(move) else return
  sides.add(side)
  if sides.size == 2 { _ = @pending.swap_remove(move) }
}

fn Observer.has_pending(self, bus: Bus) -> Bool {
  @pending.any((move, _) => move.1 == bus or move.2 == bus)
}

fn Observer.buses_of(self, student: Text) -> List<Bus> {
  all_buses.filter(bus => @seats.has((student, bus)))
}

// Any message that was ever sent may arrive at any later time, or never, and may have had room for
// any number of its events.
data World {
  buses: Fleet,
  is_cutting: Bool,
  has_groups: Bool = false,
  has_undo: Bool = false,
  observer: Observer = Observer {},
  sent: List<(News, Bus)> = [],
}

fn World.act(edit self, action: Action) {
  reply = @buses.ask(action.bus, action.line())[0]
  if reply == "ERR cannot_undo" { expect not @observer.slips.has(action.bus) }
  if reply.starts_with("OK") { @observer.see(action) }
}

fn World.deliver(edit self, news: News, to: Bus, edit rng: random.Rng) {
  count = if @is_cutting { 1 + rng.below(news.entries.size) } else { news.entries.size }
  _ = @buses.deliver(cut_off(news, count), to)
}

fn World.take_random_step(edit self, edit rng: random.Rng) {
  if rng.below(8) < 3 { @pass_some_news(edit rng) } else { @act(@random_action(edit rng)) }
}

fn two_buses(edit rng: random.Rng) -> (Bus, Bus) {
  var order = copy all_buses
  rng.shuffle(edit order)
  (order[0], order[1])
}

fn World.pass_some_news(edit self, edit rng: random.Rng) {
  if rng.below(3) == 0 {
    if rng.choice(@sent) is some((news, to)) { @deliver(news, to, edit rng) }
    return
  }

  (bus, other) = two_buses(edit rng)
  news = @buses.news(other, bus) else return
  @sent.push((news, bus))
  if rng.below(3) > 0 { @deliver(news, bus, edit rng) }
}

fn World.random_action(self, edit rng: random.Rng) -> Action {
  (bus, other) = two_buses(edit rng)
  verbs = Verb.all
    .filter(verb => @has_groups or verb is not :excuse | :unload)
    .filter(verb => @has_undo or verb is not :undo)
  verb = verbs[rng.below(verbs.size)]

  // Without groups, s1 only moves by transfer after her first sign-in.
  is_second = verb is :sign_in | :sign_out and not @has_groups
  student = if is_second { students[1] } else { students[rng.below(2)] }
  Action { bus, verb, student, other }
}

// What `other`'s server has heard about `bus` is what that bus's own server says, or once said.
fn trails(heard: Doors, own: Doors, bus: Bus, other: Bus) -> Bool {
  (heard.of(bus) == own.of(bus) or heard.of(bus).turn < own.of(bus).turn)
    and heard.turn_seen(bus, other) <= own.of(other).turn
}

fn World.check_at_any_moment(edit self) {
  for bus in all_buses {
    if @buses.is_cleared(bus) {
      expect not @observer.has_pending(bus) and not @observer.is_waiting(bus)
    }

    if @has_groups {
      expect not @buses.servers[bus].state.trip.groups.of("s1", "red").is_empty()
    } else {
      expect @buses.servers[bus].state.trip.buses_of("s1").size == 1
    }

    for other in all_buses {
      expect trails(
        @buses.servers[other].state.trip.doors,
        @buses.servers[bus].state.trip.doors,
        bus,
        other,
      )
    }
  }
}

fn World.check_once_settled(edit self) {
  observer = copy @observer
  total = students.count(student => observer.buses_of(student).size > 0)
  conflicts = students.filter(student => observer.buses_of(student).size > 1)
  for bus in all_buses {
    expect @buses.ask(bus, "count")[0]
      == "OK {total} of 3 aboard, {3 - total} missing, {conflicts.size} in conflict"
    for student in students {
      expect @buses.servers[bus].state.trip.buses_of(student) == Set.of(observer.buses_of(student))
    }

    has_conflict = conflicts.any(student => observer.seats.has((student, bus)))
    expect @buses.is_cleared(bus)
      == not (observer.has_pending(bus) or has_conflict or observer.is_waiting(bus))
  }
}

fn World.check_groups(self) {
  for _, server in @buses.servers {
    trip = server.state.trip
    for student, listing in server.setup.roster {
      for bus in all_buses {
        expect trip.groups.is_member(student, listing.home, bus)
          == @observer.groups.has((student, bus))
        expect trip.groups.is_excused(student, bus) == @observer.excusals.has((student, bus))
        expect trip.due_on(student, listing.home).has(bus) == @observer.is_due(student, bus)
      }
    }
  }
}

test "the servers keep the rules however messages are lost, repeated, reordered and cut off" {
  set_time_limit(120s)
  var rng = random.new(each(0..200))
  var world = World { buses: Fleet(all_buses), is_cutting: each(false, true) }
  world.act(Action { bus: "red", verb: :sign_in, student: "s1", other: "blue" })
  world.buses.settle()
  for _ in 0..600 {
    world.take_random_step(edit rng)
    world.check_at_any_moment()
  }

  world.buses.settle()
  for bus in all_buses { _ = world.buses.ask(bus, "close") }
  world.buses.settle()
  world.check_once_settled()
}

fn run_trip_with_groups(has_undo: Bool) {
  var rng = random.new(each(0..200))
  var world = World {
    buses: Fleet(all_buses, "id,name,bus\ns1,Ann,red\ns2,Bo,\ns3,Cy,\n"),
    is_cutting: each(false, true),
    has_groups: true,
    has_undo,
  }

  world.observer.groups.add(("s1", "red"))
  for _ in 0..6 {
    for _ in 0..100 {
      world.take_random_step(edit rng)
      world.check_at_any_moment()
    }

    world.buses.settle()
    world.check_groups()
  }

  // Red hears it all again, in blue's order.
  world.buses.servers["red"].state = State()
  world.buses.pass("blue", "red")
  for bus in ["blue", "green"] { world.buses.report(bus, "red") }
  world.check_groups()

  _ = world.buses.ask("red", "open")  // A recovered bus has to close afresh.
  for bus in all_buses { _ = world.buses.ask(bus, "close") }
  world.buses.settle()
  world.check_once_settled()
}

test "the servers agree on who is due where, in whatever order the news came" {
  set_time_limit(120s)
  run_trip_with_groups(has_undo: false)
}

test "the servers agree on what each undo did, in whatever order the news came" {
  set_time_limit(120s)
  run_trip_with_groups(has_undo: true)
}

// A trip that's under way, on which red has just lost its folder. The observer can't know which of
// red's commands went with it, so from here on the tests go by the servers alone.
data Mishap {
  world: World,
  reports: List<(Bus, List<Mark>)> = [],
  has_closed: Bool = false,  // whether red's chaperone has closed the doors since
}

fn Mishap.new(edit rng: random.Rng, is_noticed: Bool) -> Mishap {
  var world = World { buses: Fleet(all_buses), is_cutting: true }
  for _ in 0..rng.below(200) { world.take_random_step(edit rng) }
  if is_noticed {
    world.buses.start_afresh("red")
  } else {
    // Blue's news has to show the loss before red acts, or there would be a dispute.
    _ = world.buses.ask("red", "close")
    _ = world.buses.ask("red", "in s3")
    world.buses.pass("red", "blue")
    world.buses.servers["red"].state = State()
    world.deliver(world.buses.news("blue", "red") else panic("red lacks all"), "red", edit rng)
  }

  // A lost event that reached another bus after the recovery would be a dispute.
  world.sent.retain(((_, to)) => to == "red")
  Mishap { world }
}

// A report, too, may arrive at any later time, any number of times or never.
fn Mishap.take_random_step(edit self, edit rng: random.Rng) {
  match rng.below(8) {
    0 => {
      peer = all_buses[1 + rng.below(2)]
      @reports.push((peer, @world.buses.marks(peer)))
    }
    1 => if rng.choice(@reports) is some((peer, marks)) {
      @world.buses.deliver_report(peer, marks, "red")
    }
    2 | 3 | 4 => @world.pass_some_news(edit rng)
    else => {
      action = @world.random_action(edit rng)
      is_ok = @world.buses.ask(action.bus, action.line())[0].starts_with("OK")
      if is_ok and action.bus == "red" and action.verb is :close { @has_closed = true }
    }
  }
}

test "a recovery ends, with all that the other buses knew when it began" {
  var rng = random.new(each(0..300))
  var mishap = Mishap(edit rng, is_noticed: each(true, false))
  before = copy mishap.world.buses
  for _ in 0..5_000 {
    mishap.take_random_step(edit rng)
    if not mishap.world.buses.is_recovering("red") { break }
  }

  expect not mishap.world.buses.is_recovering("red")
  recovered = mishap.world.buses.servers["red"].state.journal
  for _, server in before.servers {
    for bus in all_buses {
      for number in 1..=server.state.journal.count(bus) {
        expect recovered.event(bus, number) == server.state.journal.event(bus, number)
      }
    }
  }
}

test "a bus that lost its records is held for that until its chaperone closes it, and no other is" {
  var rng = random.new(each(0..100))
  var mishap = Mishap(edit rng, is_noticed: each(true, false))
  for _ in 0..400 {
    mishap.take_random_step(edit rng)
    for bus in all_buses {
      is_held_for_loss = bus == "red" and not mishap.has_closed
      reply = mishap.world.buses.ask(bus, "leave")
      expect not (is_held_for_loss and reply[0].starts_with("CLEARED"))
      expect reply[1].starts_with("this server lost its records") == is_held_for_loss
    }
  }
}

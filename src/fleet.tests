// Several buses' states with no sockets or disks, so that a test decides what becomes of each
// message.
import ./commands
import ./controls
import ./exchange { News }
import ./journal { Mark }
import ./names { Bus }
import ./replies
import ./roster
import ./setup { Setup }
import ./state { State }

pub data Server { setup: Setup, state: State }
pub data Fleet { servers: Map<Bus, Server> }

pub const grouped = "id,name,bus\ns1,Ann,red\ns2,Bo,red\ns3,Cy,blue\ns4,Di,\n"

pub fn Fleet.new(buses: [Bus], roster_file: Str = "id,name\ns1,Ann\ns2,Bo\ns3,Cy\n") -> Fleet {
  students = roster.parse(roster_file, buses) catch _ { panic("that's a roster") }
  var servers = Map<Bus, Server>()
  for bus in buses {
    peers = buses.filter(other => other != bus)
    servers[bus] = Server {
      setup: Setup { trip_name: "zoo", roster: students, bus, peers },
      state: State(),
    }
  }

  Fleet { servers }
}

// Types one line at a bus's server, and returns the lines of the reply.
pub fn Fleet.ask(edit self, bus: Bus, line: Str) -> List<Text> {
  edit server = @servers[bus]
  reply = match controls.parse(line) else panic("tests type real commands") {
    :query(query) => replies.answer(server.setup, server.state, Map(), query)
    :command(command) => {
      before = copy server.state
      event = commands.run(server.setup, edit server.state, command) catch refusal {
        return ["ERR {refusal.name}"]
      }

      replies.done(server.setup, before, server.state.trip, event)
    }
  }

  var lines: List<Text> = [reply.headline]
  lines.extend(reply.details)
  lines
}

// Types lines that have to succeed.
pub fn Fleet.tell(edit self, bus: Bus, lines: [Str]) {
  for line in lines { expect @ask(bus, line)[0].starts_with("OK") }
}

pub fn Fleet.is_cleared(edit self, bus: Bus) -> Bool {
  @ask(bus, "leave")[0].starts_with("CLEARED")
}

// Has `to` poll `from`, and returns the answer without delivering it.
pub fn Fleet.news(self, from: Bus, to: Bus) -> News? {
  exchange.news_for(@servers[from].setup, @servers[from].state, to, @marks(to))
}

pub fn Fleet.marks(self, bus: Bus) -> List<Mark> {
  exchange.marks_of(@servers[bus].setup, @servers[bus].state)
}

pub fn Fleet.deliver(edit self, news: News?, to: Bus) -> Bool {
  edit server = @servers[to]
  exchange.absorb(server.setup, edit server.state, news else return false)
}

// What would have been sent if only `count` events had fitted.
pub fn cut_off(news: News, count: Size) -> News {
  News { ..news, entries: news.entries.first_items(count) }
}

// Has `from` report to `to`, which may be recovering.
pub fn Fleet.report(edit self, from: Bus, to: Bus) { @deliver_report(from, @marks(from), to) }

pub fn Fleet.deliver_report(edit self, from: Bus, marks: [Mark], to: Bus) {
  edit server = @servers[to]
  server.state.advance_recovery(server.setup, from, marks)
}

// The server loses its folder, and is started with `--recover`.
pub fn Fleet.start_afresh(edit self, bus: Bus) {
  edit server = @servers[bus]
  server.state = State()
  server.state.begin_recovery(server.setup.peers)
}

pub fn Fleet.is_recovering(self, bus: Bus) -> Bool { @servers[bus].state.is_recovering() }

// Tells `to` all that `from` knows.
pub fn Fleet.pass(edit self, from: Bus, to: Bus) {
  while @deliver(@news(from, to), to) {}
}

// Lets messages through until nobody has anything to learn.
pub fn Fleet.settle(edit self) {
  buses = @servers.keys()
  var has_learned = true
  while has_learned {
    has_learned = false
    for from in buses {
      for to in buses {
        if @deliver(@news(from, to), to) { has_learned = true }
      }
    }
  }
}

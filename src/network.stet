// A whole trip, for proofs. Its servers run the real commands and the real exchange, and any
// message that was ever sent may arrive at any server, at any time, any number of times or never.
// The claims on `Network` hold after every sequence of these steps. A restart isn't a step, since
// it leaves a server with what it had saved.
import ./commands
import ./controls { Command }
import ./departure { may_leave }
import ./door_rule { door_rule_lasts, has_heard_truly, keeps_door_rule, no_offer_is_on_its_way }
import ./exchange { adds_only, has_acknowledged, News }
import ./history { offers }
import ./journal { Entry, Mark }
import ./names { Bus }
import ./setup { Setup }
import ./state { State }
import ./transfer { TransferId }
import ./trip { Event }

data Server { setup: Setup, state: State }

// News, and the state of the server that sent it.
data Letter { news: News, source: State }

pub type Network { servers: Map<Bus, Server>, sent: List<Letter> = [] }
  claim every bus, server in @servers { server.setup.bus == bus and is_sound(server) }
  claim every letter in @sent { is_honest(letter) }

  // No server or message has an event that its bus didn't make.
  claim every bus, owner in @servers {
    every _, server in @servers {
      has_heard_truly(server.state.journal, owner.state.journal, bus)
    }
      and every letter in @sent {
        has_heard_truly(letter.source.journal, owner.state.journal, bus)
      }
  }

spec fn is_sound(server: Server) -> Bool {
  not server.setup.peers.has(server.setup.bus)
    and server.state.is_consistent()
    and has_acknowledged(server.setup, server.state)
    and keeps_door_rule(server.state.journal, server.setup.bus)
}

spec fn is_honest(letter: Letter) -> Bool {
  every entry in letter.news.entries { letter.source.journal.has(entry) }
}

fn Server.new(setup: Setup) -> Server {
  claim identical(result.setup, setup) and (setup.peers.has(setup.bus) or is_sound(result))
  claim every bus: Bus { result.state.journal.history(bus).is_empty() }

  Server { setup, state: State() }
}

pub fn Network.new(setups: [Setup]) -> Network {
  require every setup in setups { not setup.peers.has(setup.bus) }

  var servers = Map<Bus, Server>()
  for setup in setups {
    invariant every bus, server in servers {
      server.setup.bus == bus
        and is_sound(server)
        and every other: Bus { server.state.journal.history(other).is_empty() }
    }

    servers[setup.bus] = Server(setup)
  }

  Network { servers }
}

pub fn Network.type_command(edit self, bus: Bus, command: Command) {
  var state = copy @servers[bus].state
  _ = commands.run(@servers[bus].setup, edit state, command) catch _ { return }
  proof door_rule_lasts(@servers[bus].state.journal, state.journal, bus)
  @servers[bus].state = state
}

// The poll may be of any age, so its marks may be anything.
pub fn Network.answer_poll(edit self, bus: Bus, peer: Bus, marks: [Mark]) {
  server = @servers[bus]
  news = exchange.news_for(server.setup, server.state, peer, marks) catch _ { return }
  @sent.push(Letter { news: news else return, source: copy server.state })
}

pub fn Network.deliver(edit self, index: Size, bus: Bus) {
  news = @sent[index].news
  var state = copy @servers[bus].state
  _ = exchange.absorb(@servers[bus].setup, edit state, news) catch _ { return }
  proof learning_stays_true(self, bus, state, news.entries)
  @servers[bus].state = state
}

pub fn Network.advance_recovery(edit self, bus: Bus, peer: Bus, marks: [Mark]) {
  var state = copy @servers[bus].state
  exchange.advance_recovery(@servers[bus].setup, edit state, peer, marks) catch _ { return }
  proof learning_stays_true(self, bus, state, [])
  @servers[bus].state = state
}

proof fn learning_stays_true(network: Network, bus: Bus, now: State, entries: [Entry]) {
  require network.servers.has(bus), now.is_consistent()
  require now.journal.extends(network.servers[bus].state.journal)
  require adds_only(entries, bus, network.servers[bus].state, now)
  require every entry in entries {
    if network.servers.get(entry.bus) is some(owner) { owner.state.journal.has(entry) }
  }

  claim keeps_door_rule(now.journal, bus)
  claim every other, owner in network.servers {
    if other != bus { has_heard_truly(now.journal, owner.state.journal, other) }
  } by {
    was = network.servers[bus].state.journal.history(other)
    (heard, own) = (now.journal.history(other), owner.state.journal.history(other))
    prove was.is_prefix_of(own) and was.is_prefix_of(heard)
    prove every at in was.size..heard.size { at < own.size and heard[at] == own[at] }
    prove if was.size < heard.size { heard.size - 1 < own.size }
    prove every at in 0..heard.size { at < own.size and heard[at] == own[at] }
  }

  door_rule_lasts(network.servers[bus].state.journal, now.journal, bus)
}

// Everything that a bus has done. Only its own server is sure to know.
spec fn Network.history(self, bus: Bus) -> [Event] {
  if @servers.get(bus) is some(server) { server.state.journal.history(bus) } else { [] }
}

// Whether the receiving chaperone accepted the transfer, or both chaperones called it off.
spec fn Network.is_agreed(self, id: TransferId, to: Bus) -> Bool {
  @history(to).has(:accepted(id))
    or (@history(to).has(:called_off(id)) and @history(id.0).has(:called_off(id)))
}

// While a bus is cleared, every offer that it has made is agreed. So is every offer that any of its
// peers has made to it, whether or not a message about it ever arrived.
pub proof fn cleared_bus_owes_nothing(network: Network, bus: Bus, id: TransferId, to: Bus) {
  require network.servers.has(bus), network.servers.has(id.0), network.servers.has(to)
  require may_leave(network.servers[bus].setup, network.servers[bus].state)
  require offers(network.history(id.0)).get(id.1 - 1) is some(:offered(_, named)) and named == to
  require bus == id.0 or (bus == to and network.servers[bus].setup.peers.has(id.0))

  claim network.is_agreed(id, to)

  cleared = network.servers[bus].state
  if bus != id.0 {
    no_offer_is_on_its_way(network.servers[id.0].state, cleared, id.0, to)
    offer_is_in_prefix(cleared.journal.history(id.0), network.history(id.0), id.1 - 1, to)
  }

  prove cleared.trip.transfers.row(id) is some(offer) and offer.to == to and offer.is_settled()
  prove cleared.journal.history(to).is_prefix_of(network.history(to))
  prove cleared.journal.history(id.0).is_prefix_of(network.history(id.0))
  prove cleared.journal.history(to).has(:accepted(id))
    or (cleared.journal.history(to).has(:called_off(id))
      and cleared.journal.history(id.0).has(:called_off(id)))
}

proof fn offer_is_in_prefix(heard: [Event], own: [Event], index: Int, to: Bus) {
  require heard.is_prefix_of(own)
  require every at, event in own {
    if event is :offered(_, bus) and bus == to { at < heard.size }
  }

  require offers(own).get(index) is some(:offered(_, bus)) and bus == to

  claim offers(heard).get(index) == offers(own).get(index)

  prove offers(own) == offers(heard) + offers(own[heard.size..])
}

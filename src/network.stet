// A whole trip, for proofs. Its servers run the real commands and the real exchange, and any
// message that was ever sent may arrive at any server, at any time, any number of times or never.
// The claims on `Network` hold after every sequence of these steps. A restart isn't a step, since
// it leaves a server with what it had saved.
import ./commands
import ./controls { Command }
import ./departure { may_leave }
import ./door_rule { door_rule_lasts, keeps_door_rule, no_offer_is_on_its_way }
import ./exchange { adds_only, has_acknowledged, has_no_repeats, is_from, News }
import ./history { have_same_events, offers }
import ./journal { Entry, Journal, Mark }
import ./names { Bus, Student }
import ./seat_order {
  has_acted_fairly, keeps_offers_current, never_differ, offers_stay_current, order_is_kept,
  others_events_keep_order, own_events_keep_order, undo_spares_offers,
}
import ./seats { is_in_order, place_in, waits_for_answers }
import ./setup { Setup }
import ./state { same_events_give_same_seats, State }
import ./transfer { TransferId }
import ./trip { Event }
import ./undo_rule { excusals_stay_real, invents_no_excusal, offers_stay_spared }

data Server { setup: Setup, state: State }

// News, the bus that it was meant for, and the state of the server that sent it.
data Letter { news: News, to: Bus, source: State }

pub type Network { buses: List<Bus>, servers: Map<Bus, Server>, sent: List<Letter> = [] }
  claim has_no_repeats(@buses)
  claim every bus, server in @servers {
    server.setup.bus == bus
      and @buses.has(bus)
      and server.setup.buses() == @buses
      and is_sound(server.setup, server.state)
  }
  claim every letter in @sent { is_sent_in_order(letter, @buses) }

  // No server or message has an event that its bus didn't make.
  claim every _, server in @servers { is_true(server.state.journal, @servers) }
  claim every letter in @sent { is_true(letter.source.journal, @servers) }

spec fn is_sound(setup: Setup, state: State) -> Bool {
  not setup.peers.has(setup.bus)
    and state.is_consistent()
    and has_acknowledged(setup, state)
    and keeps_door_rule(state.journal, setup.bus)
    and is_in_order(state.trip, state.journal)
    and keeps_offers_current(setup, state.trip)
    and undo_spares_offers(state, setup.bus)
    and invents_no_excusal(state.journal.history(setup.bus))
}

spec fn is_sent_in_order(letter: Letter, buses: [Bus]) -> Bool {
  letter.source.is_consistent()
    and is_in_order(letter.source.trip, letter.source.journal)
    and is_from(letter.source.journal, buses, letter.news)
    and letter.news.yours == letter.source.journal.history(letter.to).size
}

// Everything that a bus has done. Only its own server is sure to know.
spec fn deeds(servers: Map<Bus, Server>, bus: Bus) -> [Event] {
  if servers.get(bus) is some(server) { server.state.journal.history(bus) } else { [] }
}

spec fn is_true(journal: Journal, servers: Map<Bus, Server>) -> Bool {
  every bus: Bus { journal.history(bus).is_prefix_of(deeds(servers, bus)) }
}

fn Server.new(setup: Setup) -> Server {
  claim identical(result.setup, setup)
    and (setup.peers.has(setup.bus) or is_sound(setup, result.state))
  claim every bus: Bus { result.state.journal.history(bus).is_empty() }

  Server { setup, state: State() }
}

// A server refuses to start with two buses of one name, and ignores one with other buses.
pub fn Network.new(buses: [Bus], setups: [Setup]) -> Network {
  require has_no_repeats(buses)
  require every setup in setups {
    setup.buses() == buses and buses.has(setup.bus) and not setup.peers.has(setup.bus)
  }

  var servers = Map<Bus, Server>()
  for setup in setups {
    invariant every bus, server in servers {
      server.setup.bus == bus
        and buses.has(bus)
        and server.setup.buses() == buses
        and is_sound(server.setup, server.state)
        and every other: Bus { server.state.journal.history(other).is_empty() }
    }

    servers[setup.bus] = Server(setup)
  }

  Network { buses, servers }
}

pub fn Network.type_command(edit self, bus: Bus, command: Command) {
  Server { setup, state: was } = copy @servers[bus]
  var state = copy was
  _ = commands.run(setup, edit state, command) catch _ { return }
  proof door_rule_lasts(was.journal, state.journal, bus)
  proof seats_stay_sound(setup, was, state)
  @save(bus, state)
}

// The poll may be of any age, so its marks may be anything.
pub fn Network.answer_poll(edit self, bus: Bus, peer: Bus, marks: [Mark]) {
  server = @servers[bus]
  news = exchange.news_for(server.setup, server.state, peer, marks) catch _ { return }
  @sent.push(Letter { news: news else return, to: peer, source: copy server.state })
}

pub fn Network.deliver(edit self, index: Size, bus: Bus) {
  // A message that has nothing new for the server that it was meant for changes nothing there.
  claim if index < (old @sent).size
      and (old @servers).get(bus) is some(was)
      and (old @sent)[index].to == bus
      and every entry in (old @sent)[index].news.entries { was.state.journal.has(entry) } {
    @servers.get(bus) is some(now) and identical(now.state, was.state)
  }

  Letter { news, source, .. } = copy @sent[index]
  Server { setup, state: was } = copy @servers[bus]
  var state = copy was
  has_learned = exchange.absorb(setup, edit state, news) catch _ { return }
  proof learning_stays_true(self, bus, state, news.entries)
  prove every other: Bus {
    every at in was.journal.history(other).size..state.journal.history(other).size {
      if other != bus { waits_for_answers(state.trip, state.journal, other, at) }
    }
  } by {
    if other != bus {
      prove has_learned
      prove never_differ(source.journal, state.journal)
      others_events_keep_order(source, was, state, @buses, news, other, at)
    }
  }

  proof seats_stay_sound(setup, was, state)
  @save(bus, state)
}

pub fn Network.notice_polled_loss(edit self, bus: Bus, peer: Bus, count: Size) {
  Server { setup, state: was } = copy @servers[bus]
  var state = copy was
  state.notice_polled_loss(setup, peer, count)
  @save(bus, state)
}

pub fn Network.advance_recovery(edit self, bus: Bus, peer: Bus, marks: [Mark]) {
  Server { setup, state: was } = copy @servers[bus]
  var state = copy was
  state.advance_recovery(setup, peer, marks) catch _ { return }
  proof learning_stays_true(self, bus, state, [])
  proof seats_stay_sound(setup, was, state)
  @save(bus, state)
}

fn Network.save(edit self, bus: Bus, take state: State) {
  proved require @servers.get(bus) is some(was)
    and is_sound(was.setup, state)
    and state.journal.extends(was.state.journal)
  proved require every other: Bus {
    other == bus or state.journal.history(other).is_prefix_of(deeds(@servers, other))
  }

  claim @servers.get(bus) is some(now) and identical(now.state, old state)

  @servers[bus].state = state
  prove every other: Bus {
    deeds(old @servers, other).is_prefix_of(deeds(@servers, other))
  }
}

proof fn learning_stays_true(network: Network, bus: Bus, now: State, entries: [Entry]) {
  require network.servers.has(bus), now.is_consistent()
  require now.journal.extends(network.servers[bus].state.journal)
  require adds_only(entries, bus, network.servers[bus].state, now)
  require every entry in entries {
    deeds(network.servers, entry.bus).get(entry.number - 1) == entry.event
  }

  claim keeps_door_rule(now.journal, bus)
  claim has_acted_fairly(network.servers[bus].setup, network.servers[bus].state, now)
  claim every other: Bus {
    if other != bus {
      now.journal.history(other).is_prefix_of(deeds(network.servers, other))
    }
  } by {
    was = network.servers[bus].state.journal.history(other)
    (heard, own) = (now.journal.history(other), deeds(network.servers, other))
    prove was.is_prefix_of(own) and was.is_prefix_of(heard)
    prove every at in was.size..heard.size { at < own.size and heard[at] == own[at] }
  }

  door_rule_lasts(network.servers[bus].state.journal, now.journal, bus)
}

proof fn seats_stay_sound(setup: Setup, was: State, now: State) {
  require is_sound(setup, was), now.is_consistent(), now.journal.continues(was.journal)
  require has_acted_fairly(setup, was, now)
  require every other: Bus {
    every at in was.journal.history(other).size..now.journal.history(other).size {
      if other != setup.bus { waits_for_answers(now.trip, now.journal, other, at) }
    }
  }

  claim is_in_order(now.trip, now.journal) and keeps_offers_current(setup, now.trip)
  claim undo_spares_offers(now, setup.bus) and invents_no_excusal(now.journal.history(setup.bus))

  own_events_keep_order(setup, was, now)
  order_is_kept(was, now)
  offers_stay_current(setup, was, now)
  offers_stay_spared(setup, was, now)
  excusals_stay_real(setup, was, now)
}

// Two servers with the same events have the same seats, groups and transfers, however they came by
// them.
pub proof fn servers_converge(network: Network, one: Bus, other: Bus) {
  require network.servers.has(one), network.servers.has(other)

  spec (ours, theirs) = (network.servers[one].state, network.servers[other].state)

  require every bus: Bus {
    ours.journal.history(bus).size == theirs.journal.history(bus).size
  }

  claim every student: Student, bus: Bus {
    ours.trip.is_aboard(student, bus) == theirs.trip.is_aboard(student, bus)
  }

  claim every student: Student, home: Bus?, bus: Bus {
    ours.trip.groups.is_member(student, home, bus)
        == theirs.trip.groups.is_member(student, home, bus)
      and ours.trip.groups.is_excused(student, bus) == theirs.trip.groups.is_excused(student, bus)
      and ours.trip.is_due(student, home, bus) == theirs.trip.is_due(student, home, bus)
  }

  claim every id: TransferId { ours.trip.transfers.row(id) == theirs.trip.transfers.row(id) }

  prove have_same_events(ours.journal, theirs.journal)
  same_events_give_same_seats(ours, theirs)
}

// Whether the receiving chaperone accepted the transfer, or both chaperones called it off.
spec fn Network.is_agreed(self, id: TransferId, to: Bus) -> Bool {
  deeds(@servers, to).has(:accepted(id))
    or (deeds(@servers, to).has(:called_off(id)) and deeds(@servers, id.0).has(:called_off(id)))
}

// While a bus is cleared, every offer that it has made is agreed. So is every offer that another
// bus has made to it, whether or not a message about it ever arrived.
pub proof fn cleared_bus_owes_nothing(network: Network, bus: Bus, id: TransferId, to: Bus) {
  require network.servers.has(bus), network.servers.has(id.0), network.servers.has(to)
  require may_leave(network.servers[bus].setup, network.servers[bus].state)
  require offers(deeds(network.servers, id.0)).get(id.1 - 1) is some(made) and made.is_offer_to(to)
  require bus == id.0 or bus == to

  claim network.is_agreed(id, to)

  cleared = network.servers[bus].state
  if bus != id.0 {
    prove network.servers[bus].setup.peers.has(id.0)
    no_offer_is_on_its_way(network.servers[id.0].state, cleared, id.0, to)
    offer_is_in_prefix(cleared.journal.history(id.0), deeds(network.servers, id.0), id.1 - 1, to)
  }

  prove cleared.trip.transfers.row(id) is some(offer) and offer.to == to and offer.is_settled()
  prove cleared.journal.history(to).is_prefix_of(deeds(network.servers, to))
  prove cleared.journal.history(id.0).is_prefix_of(deeds(network.servers, id.0))
  prove cleared.journal.history(to).has(:accepted(id))
    or (cleared.journal.history(to).has(:called_off(id))
      and cleared.journal.history(id.0).has(:called_off(id)))
}

// While a bus is cleared, each member of its group is aboard it, or its own chaperone excused them.
pub proof fn cleared_bus_has_its_group(network: Network, bus: Bus, student: Student) {
  require network.servers.has(bus)

  spec (setup, state) = (network.servers[bus].setup, network.servers[bus].state)

  require may_leave(setup, state)
  require setup.roster.get(student) is some(listing)
    and state.trip.groups.is_member(student, listing.home, bus)

  claim state.trip.is_aboard(student, bus)
    or (place_in(state.trip, student, bus).is_excused
      and deeds(network.servers, bus).has(:excused(student)))
}

proof fn offer_is_in_prefix(heard: [Event], own: [Event], index: Int, to: Bus) {
  require heard.is_prefix_of(own)
  require every at, event in own {
    if event.is_offer_to(to) { at < heard.size }
  }

  require offers(own).get(index) is some(made) and made.is_offer_to(to)

  claim offers(heard).get(index) == offers(own).get(index)
}

import ./fleet { Fleet }

// Has `to` poll `from`, and delivers the answer.
fn Network.pass(edit self, from: Bus, to: Bus) {
  server = copy @servers[to]
  @answer_poll(from, to, server.setup.buses().map(bus => server.state.journal.mark(bus)))
  @deliver(@sent.size - 1, to)
}

fn Network.is_cleared(self, bus: Bus) -> Bool {
  departure.holds(@servers[bus].setup, @servers[bus].state).is_empty()
}

// The proofs would also hold of a network whose steps did nothing.
test "in the network that the proofs are about, a transfer holds a bus and then clears it" {
  buses: List<Bus> = ["blue", "red"]
  var network = Network(buses, Fleet(buses).servers.map((_, server) => server.setup))
  network.type_command("red", :sign_in("s1"))
  network.type_command("red", :offer("s1", "blue"))
  network.type_command("blue", :close_doors)
  network.pass("blue", "red")
  network.pass("red", "blue")
  expect not network.is_cleared("blue")

  for command in [Command.open_doors, :accept("s1", "red"), :close_doors] {
    network.type_command("blue", command)
  }

  network.pass("blue", "red")
  network.pass("red", "blue")
  expect network.is_cleared("blue")
  expect network.servers["red"].state.trip.buses_of("s1").keys() == ["blue"]
}

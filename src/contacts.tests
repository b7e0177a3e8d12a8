import ./state { State }

test "in whatever order saves run, a dispute that ended and began again stays saved" {
  var logbook = Logbook(Disputes {}), saves = List<Disputes>()
  for standing in [Standing.disputed("red"), :in_step, :disputed("blue")] {
    logbook.note("red", standing, Clock.monotonic())
    saves.insert(each(0..=saves.size), logbook.disputes())
  }

  var state = State()
  for known in saves { state.update_disputes(known) }
  expect state.disputes.about == Map.of_pairs([("red", "blue")])
}

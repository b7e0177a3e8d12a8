fn journal_of(sign_ins: [(Bus, names.Student)]) -> Journal {
  var journal = Journal()
  for (bus, student) in sign_ins { journal.append(bus, :signed_in(student)) }
  journal
}

test "what another server lacks comes in the order that it was learned" {
  ahead = journal_of([("red", "s1"), ("red", "s2"), ("blue", "s3"), ("red", "s4"), ("blue", "s5")])
  behind = journal_of([("red", "s1")])
  buses: List<Bus> = ["blue", "red"]
  marks = Map.of(buses, bus => (bus, behind.mark(bus)))
  lacking: List<Text> = ["red 2", "blue 1", "red 3", "blue 2"]
  limit = each(0..=5)
  expect ahead.entries_after(marks, limit).map(entry => "{entry.bus} {entry.number}")
    == lacking.first_items(limit)
}

type Maker = red | blue | green

test "what another server lacks is the journal without what it has" (
  makers: List<Maker>,
  had: (u8, u8, u8),
  limit: u8,
) {
  var journal = Journal(), learned = List<Entry>(), marks = Map<Bus, Mark>()
  for maker in makers {
    bus = Bus.of(maker.name) else panic("that's a bus")
    journal.append(bus, :closed_doors)
    learned.push(Entry {
      bus,
      number: learned.count(entry => entry.bus == bus) + 1,
      event: :closed_doors,
    })
  }

  marks["red"] = Mark { count: had.0 % 4 }
  marks["blue"] = Mark { count: had.1 % 4 }
  marks["green"] = Mark { count: had.2 % 4 }
  expect journal.entries_after(marks, limit)
    == learned.filter(entry => entry.number > marks[entry.bus].count).first_items(limit)
}

test "a mark is contradicted by any earlier event that differs" {
  journal = journal_of([("red", "s1"), ("red", "s2")])
  expect not journal.contradicts("red", Mark {})
  expect not journal.contradicts("red", journal_of([("red", "s1")]).mark("red"))
  expect journal.contradicts("red", journal_of([("red", "s9"), ("red", "s2")]).mark("red"))
}

test "rewriting an event breaks the store's rule, and adding one doesn't" {
  before = journal_of([("red", "s1")])
  var after = copy before
  after.append("red", :signed_in("s2"))
  expect after.only_adds_to(before)
  expect after.rows.update(("red", 1), row => { row.event = :signed_in("s3") })
  expect not after.only_adds_to(before)
}

// If this changed, a server that fetched its lost records would dispute the copies already saved.
test "the events from before there were groups keep their digests" {
  var journal = Journal()
  events: List<Event> = [
    :signed_in("s1"),
    :signed_out("s1"),
    :offered("s1", "blue"),
    :accepted(("blue", 1)),
    :called_off(("blue", 1)),
    :closed_doors,
    :opened_doors,
    :saw_doors("blue", 1),
  ]
  for event in events { journal.append("red", event) }
  expect journal.mark("red").digest == 5_369_480_558_383_625_317
}

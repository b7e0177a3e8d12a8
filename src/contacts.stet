// When this server last heard from each of the others. It only tells a chaperone how fresh a count
// is, and why a bus is silent. No decision depends on it.
import ./names { Bus }

// Only the server with more events can see a dispute. To the other, its polls look fine, and would
// hide its complaints.
const dispute_lasts = 2s

pub type Standing = in_step | other_trip | disputed(Bus)

// The latest message from a bus.
pub data Contact { standing: Standing, age: Duration }

pub type Logbook { latest: Map<Bus, (Standing, MonotonicTime)> = Map() }

pub shared port Contacts = Logbook { note, as_of }

pub fn Logbook.new() -> Logbook { Logbook {} }

pub fn Logbook.note(edit self, bus: Bus, standing: Standing, now: MonotonicTime) {
  if standing is :in_step
      and @latest.get(bus) is some((:disputed(_), heard))
      and now - heard < dispute_lasts {
    return
  }

  @latest[bus] = (standing, now)
}

pub fn Logbook.as_of(self, now: MonotonicTime) -> Map<Bus, Contact> {
  var contacts = Map<Bus, Contact>()
  for bus, (standing, heard) in @latest { contacts[bus] = Contact { standing, age: now - heard } }
  contacts
}

pub spec fn has_dispute(heard: Map<Bus, Contact>) -> Bool {
  any _, contact in heard { contact.standing is :disputed(_) }
}

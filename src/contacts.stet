// What this server has heard from each of the others since it started. It tells a chaperone how
// fresh a count is, and why a bus is silent. Of all that, only a dispute holds a bus.
import ./names { Bus }

// What a message shows about its sender.
pub type Standing =
  | heard    // nothing wrong, but it may be late, or stand for events that can't be checked here
  | in_step  // since the latest dispute, it has had only events that this server has too
  | other_trip
  | disputed(Bus)

// The latest message from a bus, or its dispute if that hasn't ended.
pub data Contact { standing: Standing, age: Duration }

pub type Logbook { current_token: Int, latest: Map<Bus, (Standing, MonotonicTime)> = Map() }

pub shared port Contacts = Logbook { token, is_disputing, note, as_of }

pub fn Logbook.new() -> Logbook { Logbook { current_token: Random.below(Int.max_value()) } }

// A report that repeats this was made since the server started, and since the latest dispute.
pub fn Logbook.token(self) -> Int { @current_token }

pub fn Logbook.is_disputing(self, bus: Bus) -> Bool { @latest.get(bus) is some((:disputed(_), _)) }

pub fn Logbook.note(edit self, bus: Bus, standing: Standing, now: MonotonicTime) {
  if standing is :heard | :other_trip and @is_disputing(bus) { return }
  if standing is :disputed(_) { @current_token = @current_token +% 1 }
  @latest[bus] = (standing, now)
}

pub fn Logbook.as_of(self, now: MonotonicTime) -> Map<Bus, Contact> {
  var contacts = Map<Bus, Contact>()
  for bus, (standing, heard) in @latest { contacts[bus] = Contact { standing, age: now - heard } }
  contacts
}

pub spec fn has_dispute(heard: Map<Bus, Contact>) -> Bool {
  any _, contact in heard { contact.standing is :disputed(_) }
}

// A message's form on the network. It's sealed with the trip's key, since anyone can forge a
// sender's address, and a forged event could clear a bus.
import bytes { Bytes }
import keys
import ./exchange { Message, News }
import ./names { Bus }
import ./setup { Setup }
import ./trip { Event }

pub const max_size = 1_400

// Only the bus that a datagram is for can open it. Any other would take the count in `News.yours`
// for its own, and think that it had lost its records.
fn context(recipient: Bus) -> Text { "bus headcount 2 to {recipient}" }

pub data Envelope is Bytes { fingerprint: u64, sender: Bus, message: Message }

// Returns none if the task was canceled, or the host didn't answer.
pub fn seal(key: keys.Key, recipient: Bus, envelope: Envelope) -> Text? {
  :ok(sealed) = Keys.seal(key, context(recipient), bytes.encode(envelope)) else return none
  sealed
}

// Returns none unless the datagram is known to have been sealed with this key, for this bus.
pub fn open(key: keys.Key, recipient: Bus, datagram: [u8]) -> Envelope? {
  plain = keys.unseal(key, context(recipient), try datagram.utf8()) catch _ { return none }
  bytes.try_decode<Envelope>(try plain)
}

// Whether a server on this trip could have written the message.
pub fn is_well_formed(setup: Setup, message: Message) -> Bool {
  buses = setup.buses()
  match message {
    :poll(marks) | :report(_, marks) => marks.size == buses.size
    :inquiry(_) => true
    :news(news) =>
      is_in_sequence(buses, news) and news.entries.all(entry => belongs(setup, entry.event))
    :dispute(dispute) => buses.has(dispute.bus)
  }
}

fn is_in_sequence(buses: [Bus], news: News) -> Bool {
  if news.after.size != buses.size { return false }
  var counts = news.after.map(mark => mark.count)
  for entry in news.entries {
    index = buses.find(entry.bus) else return false
    if entry.number != counts[index] + 1 { return false }
    counts[index] = entry.number
  }

  true
}

fn belongs(setup: Setup, event: Event) -> Bool {
  match event {
    :signed_in(student) | :signed_out(student) | :excused(student) => setup.roster.has(student)
    :accepted((from, _)) | :called_off((from, _)) => setup.buses().has(from)
    :saw_doors(bus, _) => setup.buses().has(bus)
    :undid(:sign_in(student, _) | :sign_out(student) | :excusal(student)) =>
      setup.roster.has(student)
    :closed_doors | :opened_doors | :unloaded | :undid(:stop) => true
    else => event.offer() is some(offer)
      and setup.roster.has(offer.student)
      and setup.buses().has(offer.to)
  }
}

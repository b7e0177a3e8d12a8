// What a server is told when it starts.
import bytes
import sha256
import ./names { Bus }
import ./roster { Roster }

// A message has a mark for each bus, and has to fit in one datagram.
pub const max_buses = 32

pub data Setup {
  trip_name: Text,
  roster: Roster,
  bus: Bus,          // the one that this server speaks for
  peers: List<Bus>,  // all the others
}

// Every server on the trip gets the same list.
pub fn Setup.buses(self) -> List<Bus> { (@peers + [@bus]).sorted() }

// Servers exchange events only if their fingerprints match. One that didn't know of some bus could
// be cleared without hearing from it, and one with other names would list the wrong child as
// missing.
pub fn Setup.fingerprint(self) -> u64 {
  students = @roster.map((student, listing) => (student, listing.name)).sorted()
  @with_groups(digest(bytes.encode((@trip_name, @buses(), students))))
}

// A data folder only opens if this matches. It leaves out the students' names, so that a spelling
// can be corrected during a count.
pub fn Setup.folder_fingerprint(self) -> u64 {
  @with_groups(digest(bytes.encode((@trip_name, @buses(), @roster.keys().sorted()))))
}

// A roster with no groups adds nothing, so the folders from before there were groups still open.
fn Setup.with_groups(self, fingerprint: u64) -> u64 {
  homes = @roster.filter_map((student, listing) => listing.home.map(bus => (student, bus)))
  if homes.is_empty() { fingerprint } else { digest(bytes.encode((fingerprint, homes.sorted()))) }
}

fn digest(encoded: [u8]) -> u64 {
  sha256.sha256(encoded).be64(0) else panic("a hash has 32 bytes")
}

// Every event that a server knows of. Each bus numbers its own events from 1, and they never
// change, so two servers can tell what the other lacks by comparing counts.
import bytes
import sha256
import server/store
import ./names { Bus }
import ./trip { Event }

pub data Entry { bus: Bus, number: Size, event: Event }

// Stands for the first `count` events of one bus. The digest shows up a bus that has used a number
// twice, as it may after losing its disk.
pub data Mark { count: Size = 0, digest: u64 = 0 }

// `position` is how many events, of any bus, this server had before this one.
data Row { event: Event, digest: u64, position: Size }

pub type Journal { rows: store.Table<(Bus, Int), Row> = store.Table() }

pub Journal is store.Tables

pub fn Journal.new() -> Journal { Journal {} }

pub fn Journal.count(self, bus: Bus) -> Size { @rows.count_under(bus) }

pub fn Journal.mark(self, bus: Bus) -> Mark {
  count = @count(bus)
  if count == 0 { return Mark {} }
  last = @rows.get((bus, count)) else panic("a bus's events have no gaps")
  Mark { count, digest: last.digest }
}

pub fn Journal.event(self, bus: Bus, number: Int) -> Event? { @rows.get((bus, number))?.event }

// Whether this journal has other events under the numbers that the mark stands for.
pub fn Journal.contradicts(self, bus: Bus, mark: Mark) -> Bool {
  @rows.get((bus, mark.count)) is some(row) and row.digest != mark.digest
}

pub fn Journal.append(edit self, bus: Bus, event: Event) {
  previous = @mark(bus)
  hash = sha256.sha256(bytes.encode((previous.digest, event)))
  digest = hash.be64(0) else panic("a hash has 32 bytes")
  @rows.insert((bus, previous.count + 1), Row { event, digest, position: @rows.size() })
}

// Returns the first `limit` entries that a server with these marks lacks, in the order that this
// server learned them. So no event comes before one that led to it, even on another bus.
pub fn Journal.entries_after(self, marks: Map<Bus, Mark>, limit: Size) -> List<Entry> {
  var found = List<(Size, Entry)>()
  for bus, mark in marks {
    for ((_, number), row) in @rows.all()
        .under(bus)
        .after((bus, mark.count))
        .limit(limit)
        .to_list() {
      found.push((row.position, Entry { bus, number, event: row.event }))
    }
  }

  found.sort_by(((position, _)) => position)
  found.first_items(limit).map(((_, entry)) => entry)
}

pub fn Journal.only_adds_to(self, earlier: Journal) -> Bool {
  @rows.all_old_rows(earlier.rows, _ => false)
}

// Every event that a server knows of. Each bus numbers its own events from 1, and they never
// change, so two servers can tell what the other lacks by comparing counts.
import bytes
import sha256
import server/store
import ./names { Bus }
import ./trip { Event }

pub data Entry { bus: Bus, number: Size, event: Event }

// Stands for the first `count` events of one bus. The digest shows up a bus that has used a number
// twice, as it may after losing its disk.
pub data Mark { count: Size = 0, digest: u64 = 0 }

// `position` is how many events, of any bus, this server had before this one.
data Row { event: Event, digest: u64, position: Size }

pub type Journal { rows: store.Table<(Bus, Int), Row> = store.Table() }

pub Journal is store.Tables

pub fn Journal.new() -> Journal { Journal {} }

pub fn Journal.count(self, bus: Bus) -> Size {
  claim result == @history(bus).size

  @rows.count_under(bus)
}

pub fn Journal.mark(self, bus: Bus) -> Mark {
  claim result.count == @history(bus).size

  count = @count(bus)
  if count == 0 { return Mark {} }
  last = @rows.get((bus, count)) else panic("a bus's events have no gaps")
  Mark { count, digest: last.digest }
}

pub fn Journal.event(self, bus: Bus, number: Int) -> Event? {
  claim if @is_numbered() { result == @history(bus).get(number - 1) }

  @rows.get((bus, number))?.event
}

// The event at this index of a bus's history.
pub fn Journal.event_at(self, bus: Bus, at: Size) -> Event {
  claim if at < @history(bus).size { result == @history(bus)[at] }

  @event(bus, at + 1) else panic("a bus's events have no gaps")
}

// Whether this journal has other events under the numbers that the mark stands for.
pub fn Journal.contradicts(self, bus: Bus, mark: Mark) -> Bool {
  @rows.get((bus, mark.count)) is some(row) and row.digest != mark.digest
}

pub fn Journal.append(edit self, bus: Bus, event: Event) {
  claim @history(bus) == (old self).history(bus) + [event]
  claim every other: Bus { other == bus or @history(other) == (old self).history(other) }
  claim if (old self).is_numbered() { @is_numbered() and @continues(old self) }

  previous = @mark(bus)
  hash = sha256.sha256(bytes.encode((previous.digest, event)))
  digest = hash.be64(0) else panic("a hash has 32 bytes")
  @rows.insert((bus, previous.count + 1), Row { event, digest, position: @rows.size() })
  prove every other: Bus {
    every at in 0..(old self).history(other).size {
      @position(other, at) == (old self).position(other, at)
    }
  }
}

// Returns the first `limit` entries that a server with these marks lacks, in the order that this
// server learned them. So no event comes before one that led to it, even on another bus.
pub fn Journal.entries_after(self, marks: Map<Bus, Mark>, limit: Size) -> List<Entry> {
  claim if @is_numbered() {
    every entry in result { @has(entry) }
      and every bus, mark in marks { @skips_none(result, bus, mark.count) }
  }

  // It only stops short of the limit when it has them all.
  claim if @is_numbered() and result.size < limit {
    every bus, mark in marks {
      every at in mark.count..@history(bus).size { includes(result, bus, at) }
    }
  }

  var counts = @counts_behind(marks), found = List<Entry>()
  while found.size < limit {
    invariant if @is_numbered() {
      every entry in found { @has(entry) } and every bus, mark in marks {
        @skips_none(found, bus, mark.count) and every at in mark.count..@history(bus).size {
          includes(found, bus, at) or (counts.get(bus) is some(count) and count <= at)
        }
      }
    }

    entry = @earliest_after(counts) else break
    counts[entry.bus] = entry.number
    found.push(entry)
  }

  found
}

// Leaves out the buses that have nothing to add, which is usually all of them.
fn Journal.counts_behind(self, marks: Map<Bus, Mark>) -> Map<Bus, Size> {
  claim every bus, mark in marks {
    if @is_numbered() and mark.count < @history(bus).size { result.get(bus) == mark.count }
  }

  var counts = Map<Bus, Size>()
  for bus, mark in marks {
    if @rows.has((bus, mark.count + 1)) { counts[bus] = mark.count }
  }

  counts
}

// Of the events that follow these counts, the one that was learned first.
fn Journal.earliest_after(self, counts: Map<Bus, Size>) -> Entry? {
  claim if @is_numbered() and result is some(entry) {
    @has(entry) and counts.get(entry.bus) == entry.number - 1
  }

  claim if @is_numbered() {
    every bus, count in counts {
      every at in count..@history(bus).size {
        result is some(entry) and @position(entry.bus, entry.number - 1) <= @position(bus, at)
      }
    }
  }

  var earliest: (Size, Entry)? = none
  for bus, count in counts {
    invariant if @is_numbered() and earliest is some((position, entry)) {
      @has(entry)
        and counts.get(entry.bus) == entry.number - 1
        and position == @position(entry.bus, entry.number - 1)
    }

    invariant if @is_numbered() {
      every other, done in counts {
        _rest.has(other)
          or done >= @history(other).size
          or (earliest is some((position, _)) and position <= @position(other, done))
      }
    }

    row = @rows.get((bus, count + 1)) else continue
    if earliest is some((position, _)) and position < row.position { continue }
    earliest = (row.position, Entry { bus, number: count + 1, event: row.event })
  }

  earliest?.1
}

pub fn Journal.only_adds_to(self, earlier: Journal) -> Bool {
  @rows.all_old_rows(earlier.rows, _ => false)
}

// The rest of this file defines the terms that the claims use.

// One bus's events, in the order that it made them.
pub spec fn Journal.history(self, bus: Bus) -> [Event] {
  opaque

  claim result.size == @rows.count_in(:under(bus))
  claim every index, event in result { event == @event_or_filler(bus, index + 1) }

  range_list(0, @rows.count_in(:under(bus))).map(index => @event_or_filler(bus, index + 1))
}

// Only a journal with gaps would need the filler.
spec fn Journal.event_or_filler(self, bus: Bus, number: Int) -> Event {
  if 1 <= number <= Int.max_value() and @rows.row((bus, number)) is some(row) {
    row.event
  } else {
    :closed_doors
  }
}

// When this server learned the event at this index of a bus's history.
pub spec fn Journal.position(self, bus: Bus, at: Int) -> Int {
  if 0 <= at < Int.max_value() and @rows.row((bus, at + 1)) is some(row) {
    row.position
  } else {
    -1
  }
}

// Each bus's events are numbered without gaps, and were learned in that order.
pub spec fn Journal.is_numbered(self) -> Bool {
  every bus: Bus, number: Int {
    (@rows.row((bus, number)) is not none) == (1 <= number <= @rows.count_in(:under(bus)))
  }
    and every bus: Bus {
      every at in 0..@history(bus).size {
        @position(bus, at) < @rows.count_in(:all)
          and every earlier in 0..at { @position(bus, earlier) < @position(bus, at) }
      }
    }
}

pub spec fn Journal.has(self, entry: Entry) -> Bool {
  @history(entry.bus).get(entry.number - 1) == entry.event
}

pub spec fn Journal.has_all_before(self, entries: [Entry], position: Int) -> Bool {
  every entry in entries {
    @has(entry) and @position(entry.bus, entry.number - 1) < position
  }
}

// Whether this journal has all of the other's events, under the same numbers.
pub spec fn Journal.extends(self, earlier: Journal) -> Bool {
  every bus: Bus { earlier.history(bus).is_prefix_of(@history(bus)) }
}

// Whether this journal is the earlier one with more events, all learned later.
pub spec fn Journal.continues(self, earlier: Journal) -> Bool {
  @extends(earlier) and every bus: Bus {
    every at in 0..earlier.history(bus).size {
      @position(bus, at) == earlier.position(bus, at) and every other: Bus {
        every later in earlier.history(other).size..@history(other).size {
          @position(bus, at) < @position(other, later)
        }
      }
    }
  }
}

// Whether each entry comes after all that this server had learned from the bus before it, leaving
// aside the bus's first `count` events. So the entries can be cut off anywhere.
pub spec fn Journal.skips_none(self, entries: [Entry], bus: Bus, count: Int) -> Bool {
  every index, entry in entries {
    every at in count..@history(bus).size {
      if @position(bus, at) < @position(entry.bus, entry.number - 1) {
        includes(entries[..index], bus, at)
      }
    }
  }
}

pub spec fn includes(entries: [Entry], bus: Bus, at: Int) -> Bool {
  any entry in entries { entry.bus == bus and entry.number == at + 1 }
}

// A bus can't tell a lost offer from no offer. So before it leaves, it closes its doors, and waits
// until it knows that no other bus can have made one. `can_offer` and `has_all_offers` are the two
// halves of that rule, and have to change together. door_rule.stet proves that it's enough.
import server/store
import ./names { Bus }

// `turn` counts the openings and closings, so that a late acknowledgment doesn't count for a later
// closing.
pub data Door { is_closed: Bool = false, turn: Size = 0 }

pub type Doors {
  doors: store.Table<Bus, Door> = store.Table(),
  // The latest turn of the second bus's doors that the first has acknowledged.
  seen: store.Table<(Bus, Bus), Size> = store.Table(),
}

pub Doors is store.Tables

pub fn Doors.new() -> Doors { Doors {} }

pub fn Doors.of(self, bus: Bus) -> Door { @doors.get(bus) else Door {} }

pub fn Doors.turn_seen(self, witness: Bus, bus: Bus) -> Size { @seen.get((witness, bus)) else 0 }

pub fn Doors.has_seen(self, witness: Bus, bus: Bus) -> Bool {
  @turn_seen(witness, bus) == @of(bus).turn
}

// After reopening, a bus has to be acknowledged again, since the other may be relying on its having
// closed.
pub fn Doors.can_offer(self, from: Bus, to: Bus) -> Bool {
  not @of(from).is_closed and not @of(to).is_closed and @has_seen(to, from)
}

// Whether `to` knows of every offer that `from` has made to it. The second case lets the last bus
// leave after the others have driven out of range.
pub fn Doors.has_all_offers(self, from: Bus, to: Bus) -> Bool {
  @of(to).is_closed and (@has_seen(from, to) or @of(from).is_closed)
}

pub fn Doors.turn(edit self, bus: Bus, is_closed: Bool) {
  @doors.put(bus, Door { is_closed, turn: @of(bus).turn + 1 })
}

pub fn Doors.acknowledge(edit self, witness: Bus, bus: Bus, turn: Size) {
  @seen.put((witness, bus), turn)
}

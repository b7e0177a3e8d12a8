// What one server knows about the trip. It changes only by applying the events of each bus.
import bytes { Bytes }
import server/store
import ./doors { Doors }
import ./groups { Groups }
import ./names { Bus, Student }
import ./transfer { Answer, Transfer, TransferId }

// Something that a bus did.
pub type Event =
  | signed_in(Student)
  | signed_out(Student)
  | offered(student: Student, to: Bus)
  | accepted(TransferId)
  | called_off(TransferId)
  | closed_doors
  | opened_doors
  | saw_doors(bus: Bus, turn: Size)
  | excused(Student)
  | unloaded
  // An offer of a member of the bus's own group. A new field in `offered` would change the digests
  // of the events that are already saved. Other modules see either as an `Offer`.
  | offered_member(student: Student, to: Bus)
  | undid(Slip)

// A command that can be taken back.
pub type Slip =
  | sign_in(student: Student, was_excused: Bool)
  | sign_out(Student)
  | excusal(Student)
  | stop  // Those who got off might not fit in a datagram, so each server works them out.

pub Event is Bytes

// `is_member` is whether the student is in the offering bus's group.
pub data Offer { student: Student, to: Bus, is_member: Bool }

pub fn Offer.event(self) -> Event {
  claim result.offer() == self

  if @is_member { :offered_member(@student, @to) } else { :offered(@student, @to) }
}

pub fn Event.offer(self) -> Offer? {
  match self {
    :offered(student, to) => Offer { student, to, is_member: false }
    :offered_member(student, to) => Offer { student, to, is_member: true }
    else => none
  }
}

pub fn Event.is_offer(self) -> Bool { @offer() is not none }

pub spec fn Event.is_offer_to(self, bus: Bus) -> Bool {
  @offer() is some(offer) and offer.to == bus
}

pub type Trip {
  // The buses that have each student signed in.
  seats: store.Table<Student, Set<Bus>> = store.Table(),
  pub readonly transfers: store.Table<TransferId, Transfer> = store.Table(),
  pub readonly doors: Doors = Doors(),
  pub readonly groups: Groups = Groups(),
}

pub Trip is store.Tables

pub fn Trip.new() -> Trip { Trip {} }

pub fn Trip.buses_of(self, student: Student) -> Set<Bus> { @seats.get(student) else Set() }

pub fn Trip.is_aboard(self, student: Student, bus: Bus) -> Bool { @buses_of(student).has(bus) }

// `home` is the student's bus in the roster.
pub fn Trip.is_due(self, student: Student, home: Bus?, bus: Bus) -> Bool {
  @groups.is_member(student, home, bus)
    and not @is_aboard(student, bus)
    and not @groups.is_excused(student, bus)
}

pub fn Trip.due_on(self, student: Student, home: Bus?) -> List<Bus> {
  claim every bus: Bus { result.has(bus) == @is_due(student, home, bus) }

  @groups.of(student, home).filter(bus => @is_due(student, home, bus))
}

pub fn Trip.transfer(self, id: TransferId) -> Transfer {
  @transfers.get(id) else panic("an offer is learned before anything that's said about it")
}

pub fn Trip.unsettled_transfers(self, bus: Bus) -> List<Transfer> {
  claim result.is_empty() == @has_settled_all(bus)

  @transfers.all().values().filter(offer => offer.involves(bus) and not offer.is_settled())
}

pub spec fn Trip.has_settled_all(self, bus: Bus) -> Bool {
  every id: TransferId {
    if @transfers.row(id) is some(offer) and (offer.from == bus or offer.to == bus) {
      offer.is_settled()
    }
  }
}

// A bus has at most one unsettled offer of a student.
pub fn Trip.open_offer(self, student: Student, from: Bus) -> (TransferId, Transfer)? {
  claim (result is none) == not @is_on_offer(student, from)
  claim if result is some((id, offer)) {
    id.0 == from and @transfers.row(id) == offer and @is_open(id, student)
  }

  for row in @transfers.all().under(from).reversed() {
    offer = row.value()
    if offer.student == student and not offer.is_settled() { return (row.key(), offer) }
  }

  none
}

pub spec fn Trip.is_on_offer(self, student: Student, from: Bus) -> Bool {
  any id: TransferId { id.0 == from and @is_open(id, student) }
}

pub spec fn Trip.is_open(self, id: TransferId, student: Student) -> Bool {
  @transfers.row(id) is some(offer) and offer.student == student and not offer.is_settled()
}

// If the event undoes a stop, `got_off` is who got off at it.
pub fn Trip.apply(edit self, bus: Bus, event: Event, got_off: [Student] = []) {
  // A transfer's answer is final. Only the receiving bus gives it, and only the other cancels.
  claim every id: TransferId {
    if (old self).transfers.row(id) is some(was) {
      @transfers.row(id) is some(now)
        and now.student == was.student
        and now.from == was.from
        and now.to == was.to
        and now.is_member == was.is_member
        and (now.answer == was.answer
          or (was.answer is :awaited and bus == was.to and says(event, id, now.answer)))
        and (now.is_canceled == was.is_canceled
          or (now.is_canceled and bus == was.from and event == :called_off(id)))
    }
  }

  // A new transfer starts with nothing agreed.
  claim every id: TransferId {
    if (old self).transfers.row(id) is none and @transfers.row(id) is some(now) {
      now.answer is :awaited and not now.is_canceled
    }
  }

  // An offer makes one transfer, from the bus that made it to the bus that it names, and nothing
  // else makes any.
  claim every id: TransferId {
    if event.offer() is some(offer) and id == (bus, (old self).offer_count(bus) + 1) {
      (old self).transfers.row(id) is none
        and @transfers.row(id) is some(now)
        and now.student == offer.student
        and now.from == bus
        and now.to == offer.to
        and now.is_member == offer.is_member
    } else {
      (@transfers.row(id) is none) == ((old self).transfers.row(id) is none)
    }
  }

  // What a transfer's own buses say about it takes effect.
  claim if event is :accepted(id) | :called_off(id) {
    (old self).transfers.row(id) is some(was)
      and @transfers.row(id) is some(now)
      and (if bus == was.to and was.answer is :awaited {
        says(event, id, now.answer) and now.answer is not :awaited
      })
      and (if bus == was.from and event is :called_off(_) { now.is_canceled })
  }

  // A sign-in or a sign-out changes that one seat, and a stop empties that one bus. An acceptance
  // moves its student from the offering bus to the receiving one. An undo moves its own students
  // back. Nobody else moves, and no other event moves anyone.
  claim @has_moved_by(old self, bus, event, got_off)

  claim @has_regrouped_by(old self, bus, event) and @has_excused_by(old self, bus, event)

  // Nobody leaves a group except for that of a bus which has just accepted them.
  claim every student: Student, home: Bus?, group: Bus {
    if (old @groups).is_member(student, home, group)
        and not @groups.is_member(student, home, group) {
      (old self).completed_by(bus, event) is some(offer)
        and offer.student == student
        and offer.from == group
        and @groups.is_member(student, home, bus)
    }
  }

  claim every other: Bus {
    @offer_count(other)
      == (old self).offer_count(other) + if other == bus and event.is_offer() { 1 } else { 0 }
  }

  // Only a bus's own events move its doors, or acknowledge another's.
  claim every other: Bus {
    was = (old @doors).of(other)
    if other == bus and event is :closed_doors | :opened_doors {
      @doors.of(other).turn == was.turn + 1
        and @doors.of(other).is_closed == (event is :closed_doors)
    } else {
      @doors.of(other) == was
    }
  }

  claim every witness: Bus, other: Bus {
    @doors.turn_seen(witness, other)
      == if witness == bus and event is :saw_doors(seen, turn) and seen == other {
        turn
      } else {
        (old @doors).turn_seen(witness, other)
      }
  }

  // Nothing that's said about a transfer after its answer moves anyone.
  claim if event is :accepted(id) | :called_off(id)
      and (old self).transfers.row(id)?.answer != Answer.awaited {
    identical(@seats, old @seats) and identical(@groups, old @groups)
  }

  match event {
    :signed_in(student) => @board(student, bus)
    :signed_out(student) => @unseat(student, bus)
    :offered(student, to) | :offered_member(student, to) => {
      offer = Transfer(student, bus, to, is_member: event is :offered_member(_, _))
      @transfers.insert((bus, @transfers.count_under(bus) + 1), offer)
    }
    :accepted(id) => {
      var offer = @transfer(id)
      if offer.accept(bus) { @hand_over(offer) }
      @transfers.put(id, offer)
    }
    :called_off(id) => {
      var offer = @transfer(id)
      offer.call_off(bus)
      @transfers.put(id, offer)
    }
    :closed_doors => @doors.turn(bus, is_closed: true)
    :opened_doors => @doors.turn(bus, is_closed: false)
    :saw_doors(other, turn) => @doors.acknowledge(bus, other, turn)
    :excused(student) => @groups.excuse(student, bus)
    :unloaded => @unload(bus)
    :undid(:sign_in(student, was_excused)) => {
      @unseat(student, bus)
      if was_excused { @groups.excuse(student, bus) }
    }
    :undid(:sign_out(student)) => @seat(student, bus)
    :undid(:excusal(student)) => @groups.end_excusal(student, bus)
    :undid(:stop) => @reload(bus, got_off)
  }
}

pub spec fn Trip.has_moved_by(self, was: Trip, bus: Bus, event: Event, got_off: [Student]) -> Bool {
  every student: Student, seat: Bus {
    gets_on = event == :signed_in(student)
      or event == :undid(:sign_out(student))
      or (event is :undid(:stop) and got_off.has(student))
    gets_off = event == :signed_out(student)
      or event is :unloaded
      or (event is :undid(:sign_in(named, _)) and named == student)
    @is_aboard(student, seat)
      == if gets_on and seat == bus {
        true
      } else if gets_off and seat == bus {
        false
      } else if was.completed_by(bus, event) is some(offer)
          and offer.student == student
          and offer.involves(seat) {
            seat == offer.to
          } else {
            was.is_aboard(student, seat)
          }
  }
}

// A stop adds those aboard to that bus's group, and an acceptance moves a member between groups.
pub spec fn Trip.has_regrouped_by(self, was: Trip, bus: Bus, event: Event) -> Bool {
  every student: Student, group: Bus {
    if event is :unloaded and group == bus and was.is_aboard(student, bus) {
      @groups.change(student, group) == true
    } else if was.completed_by(bus, event) is some(offer)
        and offer.student == student
        and offer.is_member
        and offer.involves(group) {
      @groups.change(student, group) == (group == offer.to)
    } else {
      @groups.change(student, group) == was.groups.change(student, group)
    }
  }
}

// Only a bus's own events excuse a student from it, and that lasts until they board it, or it's
// undone. Undoing a sign-in can bring it back.
pub spec fn Trip.has_excused_by(self, was: Trip, bus: Bus, event: Event) -> Bool {
  every student: Student, group: Bus {
    has_boarded = event == :signed_in(student) or was.completed_by(bus, event)?.student == student
    begins = event == :excused(student) or event == :undid(:sign_in(student, true))
    @groups.is_excused(student, group)
      == if group == bus and (begins or has_boarded or event == :undid(:excusal(student))) {
        begins
      } else {
        was.groups.is_excused(student, group)
      }
  }
}

pub spec fn Trip.offer_count(self, bus: Bus) -> Int { @transfers.count_in(:under(bus)) }

// The transfer that this event would complete.
pub spec fn Trip.completed_by(self, bus: Bus, event: Event) -> Transfer? {
  :accepted(id) = event else return none
  offer = try @transfers.row(id)
  if offer.to == bus and offer.answer is :awaited { offer } else { none }
}

spec fn says(event: Event, id: TransferId, answer: Answer) -> Bool {
  if answer is :accepted { event == :accepted(id) } else { event == :called_off(id) }
}

fn Trip.board(edit self, student: Student, bus: Bus) {
  @seat(student, bus)
  @groups.end_excusal(student, bus)
}

fn Trip.seat(edit self, student: Student, bus: Bus) {
  var buses = @buses_of(student)
  buses.add(bus)
  @seats.put(student, buses)
}

fn Trip.unseat(edit self, student: Student, bus: Bus) {
  var buses = @buses_of(student)
  buses.swap_remove(bus)
  @seats.put(student, buses)
}

fn Trip.hand_over(edit self, offer: Transfer) {
  @unseat(offer.student, offer.from)
  @board(offer.student, offer.to)
  if offer.is_member {
    @groups.set_member(offer.student, offer.from, false)
    @groups.set_member(offer.student, offer.to, true)
  }
}

fn Trip.unload(edit self, bus: Bus) {
  claim identical(@transfers, old @transfers) and identical(@doors, old @doors)
  claim @has_moved_by(old self, bus, :unloaded, [])
    and @has_regrouped_by(old self, bus, :unloaded)
    and @has_excused_by(old self, bus, :unloaded)

  aboard = @seats.all().keys().filter(student => @is_aboard(student, bus))
  for done, rider in aboard {
    invariant every student: Student, seat: Bus {
      @groups.is_excused(student, seat) == (old @groups).is_excused(student, seat)
        and if seat == bus and aboard[..done].has(student) {
          not @is_aboard(student, seat) and @groups.change(student, seat) == true
        } else {
          @is_aboard(student, seat) == (old self).is_aboard(student, seat)
            and @groups.change(student, seat) == (old @groups).change(student, seat)
        }
    }

    @unseat(rider, bus)
    @groups.set_member(rider, bus, true)
  }
}

// Whoever joined the group at the stop stays in it, since only a transfer takes anyone out.
fn Trip.reload(edit self, bus: Bus, got_off: [Student]) {
  claim identical(self, Trip { ..old self, seats: @seats })
  claim @has_moved_by(old self, bus, :undid(:stop), got_off)

  for done, rider in got_off {
    invariant every student: Student, seat: Bus {
      @is_aboard(student, seat)
        == ((old self).is_aboard(student, seat) or (seat == bus and got_off[..done].has(student)))
    }

    @seat(rider, bus)
  }
}

// Works out what an undo takes back. It goes by the bus's events alone, so it needs nothing that a
// recovered folder, or one from before there was an `undo`, would lack.
import ./history { answer_in, latest_command_at, offers }
import ./journal { Journal }
import ./names { Bus, Student }
import ./seats { are_those_who_got_off, place_after }
import ./transfer { TransferId }
import ./trip { Slip, Trip }

// Returns none if the bus's latest command can't be taken back, or there is none.
pub fn latest_slip(trip: Trip, journal: Journal, bus: Bus) -> Slip? {
  claim result == slip_to_undo(trip, journal, bus)

  for at in reverse 0..journal.count(bus) {
    invariant latest_command_at(journal.history(bus)) < at

    match journal.event_at(bus, at) {
      :saw_doors(_, _) => {}  // The server did this by itself.
      :signed_in(student) => {
        return :sign_in(student, replay(trip, journal, bus, at).excused.has(student))
      }
      :signed_out(student) => return :sign_out(student)
      :excused(student) => return :excusal(student)
      :unloaded => return :stop
      else => return none
    }
  }

  none
}

// Who got off at the bus's latest stop, unless that has been undone.
pub fn got_off(trip: Trip, journal: Journal, bus: Bus) -> List<Student> {
  claim are_those_who_got_off(result, trip, journal, bus)

  replay(trip, journal, bus, journal.count(bus)).got_off.keys()
}

// How one bus stood after some of its events.
type Past {
  aboard: Set<Student> = Set(),
  excused: Set<Student> = Set(),
  got_off: Set<Student> = Set(),
  offer_count: Size = 0,
  answered: Set<TransferId> = Set(),  // Only the first answer to an offer counts.
}

fn replay(trip: Trip, journal: Journal, bus: Bus, count: Size) -> Past {
  proved require count <= journal.history(bus).size

  claim result.follows(trip, journal, bus, count)

  var past = Past {}
  for at in 0..count {
    invariant past.follows(trip, journal, bus, at)

    past.apply(trip, journal, bus, at)
  }

  past
}

fn Past.apply(edit self, trip: Trip, journal: Journal, bus: Bus, at: Size) {
  proved require at < journal.history(bus).size, @follows(trip, journal, bus, at)

  claim @follows(trip, journal, bus, at + 1)

  match journal.event_at(bus, at) {
    :signed_in(student) => @board(student)
    :signed_out(student) => @aboard.swap_remove(student)
    // The bus does nothing to a student on offer, so an acceptance can count from the offer.
    event if event.is_offer() => {
      @offer_count += 1
      offer = trip.transfer((bus, @offer_count))
      if offer.answer is :accepted { @aboard.swap_remove(offer.student) }
    }
    :accepted(id) => {
      offer = trip.transfer(id)
      if @answered.add(id) and offer.to == bus { @board(offer.student) }
    }
    :called_off(id) => @answered.add(id)
    :excused(student) => @excused.add(student)
    :unloaded => @got_off = replace(edit @aboard, Set())
    :undid(:sign_in(student, was_excused)) => {
      @aboard.swap_remove(student)
      if was_excused { @excused.add(student) }
    }
    :undid(:sign_out(student)) => @aboard.add(student)
    :undid(:excusal(student)) => @excused.swap_remove(student)
    :undid(:stop) => {
      // Moving the set keeps a replay quick, however many stops were undone.
      @got_off.add_all(@aboard)
      @aboard = replace(edit @got_off, Set())
    }
    else => {}  // The doors move nobody.
  }
}

fn Past.board(edit self, student: Student) {
  @aboard.add(student)
  @excused.swap_remove(student)
}

// The rest of this file defines the terms that the claims use.

pub spec fn slip_to_undo(trip: Trip, journal: Journal, bus: Bus) -> Slip? {
  at = latest_command_at(journal.history(bus))
  match try journal.history(bus).get(at) {
    :signed_in(student) =>
      :sign_in(student, place_after(trip, journal, bus, at, student).is_excused)
    :signed_out(student) => :sign_out(student)
    :excused(student) => :excusal(student)
    :unloaded => :stop
    else => none
  }
}

// Whether this is what the bus's first `count` events add up to.
spec fn Past.follows(self, trip: Trip, journal: Journal, bus: Bus, count: Int) -> Bool {
  if not (0 <= count <= journal.history(bus).size) { return false }
  events = journal.history(bus)[..count]
  @offer_count == offers(events).size
    and every id: TransferId { @answered.has(id) == (answer_in(events, id) is not :awaited) }
    and every student: Student {
      place = place_after(trip, journal, bus, count, student)
      @aboard.has(student) == place.is_aboard
        and @excused.has(student) == place.is_excused
        and @got_off.has(student) == place.got_off
    }
}

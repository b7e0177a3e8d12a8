// Works out what an undo takes back. It goes by the bus's events alone, so it needs nothing that a
// recovered folder, or one from before there was an `undo`, would lack.
import ./journal { Journal }
import ./names { Bus, Student }
import ./transfer { TransferId }
import ./trip { Event, Slip, Trip }

// Returns none if the bus's latest command can't be taken back, or there is none.
pub fn latest_slip(trip: Trip, journal: Journal, bus: Bus) -> Slip? {
  for at in reverse 0..journal.count(bus) {
    match journal.event_at(bus, at) {
      :saw_doors(_, _) => {}  // The server did this by itself.
      :signed_in(student) => {
        return :sign_in(student, replay(trip, journal, bus, at).excused.has(student))
      }
      :signed_out(student) => return :sign_out(student)
      :excused(student) => return :excusal(student)
      :unloaded => return :stop
      else => return none
    }
  }

  none
}

// Who got off at the bus's latest stop, unless that has been undone.
pub fn got_off(trip: Trip, journal: Journal, bus: Bus) -> List<Student> {
  replay(trip, journal, bus, journal.count(bus)).got_off.keys()
}

// How one bus stood after some of its events.
type Past {
  aboard: Set<Student> = Set(),
  excused: Set<Student> = Set(),
  got_off: Set<Student> = Set(),
  offer_count: Size = 0,
  answered: Set<TransferId> = Set(),  // Only the first answer to an offer counts.
}

fn replay(trip: Trip, journal: Journal, bus: Bus, count: Size) -> Past {
  var past = Past {}
  for at in 0..count { past.apply(trip, bus, journal.event_at(bus, at)) }
  past
}

fn Past.apply(edit self, trip: Trip, bus: Bus, event: Event) {
  match event {
    :signed_in(student) | :undid(:sign_out(student)) => @board(student)
    :signed_out(student) => @aboard.swap_remove(student)
    // The bus does nothing to a student on offer, so an acceptance can count from the offer.
    :offered(_, _) | :offered_member(_, _) => {
      @offer_count += 1
      offer = trip.transfer((bus, @offer_count))
      if offer.answer is :accepted { @aboard.swap_remove(offer.student) }
    }
    :accepted(id) => {
      offer = trip.transfer(id)
      if @answered.add(id) and offer.to == bus { @board(offer.student) }
    }
    :called_off(id) => @answered.add(id)
    :excused(student) => @excused.add(student)
    :unloaded => @got_off = replace(edit @aboard, Set())
    :undid(:sign_in(student, was_excused)) => {
      @aboard.swap_remove(student)
      if was_excused { @excused.add(student) }
    }
    :undid(:excusal(student)) => @excused.swap_remove(student)
    :undid(:stop) => {
      // Moving the set keeps a replay quick, however many stops were undone.
      @got_off.add_all(@aboard)
      @aboard = replace(edit @got_off, Set())
    }
    :closed_doors | :opened_doors | :saw_doors(_, _) => {}
  }
}

fn Past.board(edit self, student: Student) {
  @aboard.add(student)
  @excused.swap_remove(student)
}

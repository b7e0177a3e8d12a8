// Works out what an undo takes back. It goes by the bus's events alone, so it needs nothing that a
// recovered folder, or one from before there was an `undo`, would lack.
import ./journal { Journal }
import ./names { Bus, Student }
import ./transfer { TransferId }
import ./trip { Event, Slip, Trip }

// Returns none if the bus's latest command can't be taken back, or there is none.
pub fn latest_slip(trip: Trip, journal: Journal, bus: Bus) -> Slip? {
  for at in reverse 0..journal.count(bus) {
    match journal.event_at(bus, at) {
      :saw_doors(_, _) => {}  // The server did this by itself.
      :signed_in(student) => {
        return :sign_in(student, replay(trip, journal, bus, at).excused.has(student))
      }
      :signed_out(student) => return :sign_out(student)
      :excused(student) => return :excusal(student)
      else => return none
    }
  }

  none
}

// How one bus stood after some of its events.
type Past {
  excused: Set<Student> = Set(),
  answered: Set<TransferId> = Set(),  // Only the first answer to an offer counts.
}

fn replay(trip: Trip, journal: Journal, bus: Bus, count: Size) -> Past {
  var past = Past {}
  for at in 0..count { past.apply(trip, bus, journal.event_at(bus, at)) }
  past
}

fn Past.apply(edit self, trip: Trip, bus: Bus, event: Event) {
  match event {
    :signed_in(student) | :undid(:sign_out(student)) => @board(student)
    :accepted(id) => {
      offer = trip.transfer(id)
      if @answered.add(id) and offer.to == bus { @board(offer.student) }
    }
    :called_off(id) => @answered.add(id)
    :excused(student) => @excused.add(student)
    :undid(:sign_in(student, was_excused)) => if was_excused { @excused.add(student) }
    :undid(:excusal(student)) => @excused.swap_remove(student)
    else => {}
  }
}

fn Past.board(edit self, student: Student) { @excused.swap_remove(student) }

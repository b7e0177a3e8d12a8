// Decides whether a chaperone's command is allowed, and which event it makes.
import ./controls { Command }
import ./names { Student }
import ./setup { Setup }
import ./trip { Event, Trip }

pub table Refusal | advice: Str {
  unknown_student | "that identifier isn't on the roster"
  already_aboard  | "that student is already signed in on this bus"
  not_aboard      | "that student isn't signed in on this bus"
}

pub fn decide(setup: Setup, trip: Trip, command: Command) -> Event fails Refusal {
  match command {
    :sign_in(id) => {
      student = find_student(setup, id)
      if trip.is_aboard(student, setup.bus) { fail :already_aboard }
      :signed_in(student)
    }
    :sign_out(id) => {
      student = find_student(setup, id)
      if not trip.is_aboard(student, setup.bus) { fail :not_aboard }
      :signed_out(student)
    }
  }
}

fn find_student(setup: Setup, id: Str) -> Student fails Refusal {
  student = Student.of(id) else fail :unknown_student
  if not setup.roster.has(student) { fail :unknown_student }
  student
}

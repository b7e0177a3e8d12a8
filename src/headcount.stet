// Counts the trip. It goes through the roster and not through what buses have reported, so no
// number of reports can count a student twice.
import ./names { Bus, Student }
import ./roster { home_of, Roster }
import ./trip { Trip }

pub fn total(roster: Roster, trip: Trip) -> Int {
  // Each student is either counted once, or missing.
  claim result + missing(roster, trip).size == roster.size

  roster.keys().count(student => not trip.buses_of(student).is_empty())
}

pub fn missing(roster: Roster, trip: Trip) -> List<Student> {
  // Each student who is on no bus is listed once, and nobody else.
  claim every student: Student {
    result.count_of(student)
      == if roster.has(student) and trip.buses_of(student).is_empty() { 1 } else { 0 }
  }

  roster.keys().filter(student => trip.buses_of(student).is_empty())
}

pub fn conflicts(roster: Roster, trip: Trip) -> List<Student> {
  // No sign-in on two buses goes unnoticed.
  claim every student: Student, one: Bus, other: Bus {
    if roster.has(student)
        and one != other
        and trip.is_aboard(student, one)
        and trip.is_aboard(student, other) {
      result.has(student)
    }
  }

  // Nobody else is listed.
  claim every student in result { roster.has(student) and trip.buses_of(student).size >= 2 }

  roster.keys().filter(student => trip.buses_of(student).size > 1)
}

pub fn aboard(roster: Roster, trip: Trip, bus: Bus) -> List<Student> {
  // Each student on the bus is listed once, and nobody else.
  claim every student: Student {
    result.count_of(student)
      == if roster.has(student) and trip.is_aboard(student, bus) { 1 } else { 0 }
  }

  roster.keys().filter(student => trip.is_aboard(student, bus))
}

pub fn due(roster: Roster, trip: Trip, bus: Bus) -> List<Student> {
  // Each student who is due on the bus is listed, and nobody else.
  claim every student: Student {
    result.has(student)
      == (roster.has(student) and trip.is_due(student, home_of(roster, student), bus))
  }

  roster.filter_map((student, listing) => {
    if trip.is_due(student, listing.home, bus) { student } else { none }
  })
}

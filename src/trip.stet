// What one server knows about the trip. It changes only by applying the events of each bus.
import bytes { Bytes }
import server/store
import ./names { Bus, Student }

// Something that a bus did.
pub type Event = signed_in(Student) | signed_out(Student)

pub Event is Bytes

pub type Trip {
  // The buses that have each student signed in.
  seats: store.Table<Student, Set<Bus>> = store.Table(),
}

pub Trip is store.Tables

pub fn Trip.new() -> Trip { Trip {} }

pub fn Trip.buses_of(self, student: Student) -> Set<Bus> { @seats.get(student) else Set() }

pub fn Trip.is_aboard(self, student: Student, bus: Bus) -> Bool { @buses_of(student).has(bus) }

pub fn Trip.apply(edit self, bus: Bus, event: Event) {
  match event {
    :signed_in(student) => @seat(student, bus)
    :signed_out(student) => @unseat(student, bus)
  }
}

fn Trip.seat(edit self, student: Student, bus: Bus) {
  var buses = @buses_of(student)
  buses.add(bus)
  @seats.put(student, buses)
}

fn Trip.unseat(edit self, student: Student, bus: Bus) {
  var buses = @buses_of(student)
  buses.swap_remove(bus)
  @seats.put(student, buses)
}

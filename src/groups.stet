// Whom each bus waits for.
import server/store
import ./names { Bus, Student }

pub type Groups { excusals: store.Table<Student, Set<Bus>> = store.Table() }

pub Groups is store.Tables

pub fn Groups.new() -> Groups { Groups {} }

pub fn Groups.excused_by(self, student: Student) -> Set<Bus> { @excusals.get(student) else Set() }

pub fn Groups.is_excused(self, student: Student, bus: Bus) -> Bool { @excused_by(student).has(bus) }

pub fn Groups.excuse(edit self, student: Student, bus: Bus) {
  var buses = @excused_by(student)
  buses.add(bus)
  @excusals.put(student, buses)
}

pub fn Groups.end_excusal(edit self, student: Student, bus: Bus) {
  var buses = @excused_by(student)
  if buses.swap_remove(bus) { @excusals.put(student, buses) }
}

// Whom each bus waits for. The roster says which group a student starts in, which is their `home`,
// so only what has changed since is kept here.
import server/store
import ./names { Bus, Student }

pub type Groups {
  // For each group that a student has ever joined or left, whether they're in it now.
  changes: store.Table<Student, Map<Bus, Bool>> = store.Table(),
  excusals: store.Table<Student, Set<Bus>> = store.Table(),
}

pub Groups is store.Tables

pub fn Groups.new() -> Groups { Groups {} }

fn Groups.changes_of(self, student: Student) -> Map<Bus, Bool> { @changes.get(student) else Map() }

// Whether the student is in the bus's group, or none if that's still as the roster has it.
pub fn Groups.change(self, student: Student, bus: Bus) -> Bool? { @changes_of(student).get(bus) }

pub fn Groups.is_member(self, student: Student, home: Bus?, bus: Bus) -> Bool {
  @change(student, bus) else (home == bus)
}

// The buses whose groups the student is in.
pub fn Groups.of(self, student: Student, home: Bus?) -> List<Bus> {
  claim every bus: Bus { result.has(bus) == @is_member(student, home, bus) }

  var buses = @changes_of(student).keys()
  if home is some(bus) { _ = buses.push_unique(bus) }
  buses.filter(bus => @is_member(student, home, bus))
}

pub fn Groups.set_member(edit self, student: Student, bus: Bus, is_member: Bool) {
  var changes = @changes_of(student)
  changes[bus] = is_member
  @changes.put(student, changes)
}

pub fn Groups.excused_by(self, student: Student) -> Set<Bus> { @excusals.get(student) else Set() }

pub fn Groups.is_excused(self, student: Student, bus: Bus) -> Bool { @excused_by(student).has(bus) }

pub fn Groups.excuse(edit self, student: Student, bus: Bus) {
  var buses = @excused_by(student)
  buses.add(bus)
  @excusals.put(student, buses)
}

pub fn Groups.end_excusal(edit self, student: Student, bus: Bus) {
  var buses = @excused_by(student)
  if buses.swap_remove(bus) { @excusals.put(student, buses) }
}

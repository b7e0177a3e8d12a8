// One offer of a student by one bus to another. Each side has a field of its own, and sets it once,
// so it doesn't matter in which order a server hears from them.
import server/store
import ./names { Bus, Student }

// The offering bus numbers its offers, so an answer to one can't be taken for a later one's.
pub type TransferId = (Bus, Int)

pub type Answer = awaited | accepted | declined

pub type Transfer {
  pub readonly student: Student,
  pub readonly from: Bus,
  pub readonly to: Bus,
  pub readonly is_member: Bool = false,    // of `from`'s group, and so of `to`'s once accepted
  pub readonly is_canceled: Bool = false,  // by `from`
  pub readonly answer: Answer = :awaited,  // by `to`
}

pub Transfer is store.Row

pub table Stage | is_settled: Bool {
  offered       | false
  canceled      | false
  declined      | false
  off           | true
  completed     | true
}

// An acceptance wins over a cancellation that crossed it, since the student has already boarded.
table stage_of(answer: Answer, is_canceled: Bool) -> Stage {
  :awaited  | false => :offered
  :awaited  | true  => :canceled
  :declined | false => :declined
  :declined | true  => :off
  :accepted | _     => :completed
}

pub fn Transfer.new(student: Student, from: Bus, to: Bus, is_member: Bool) -> Transfer {
  Transfer { student, from, to, is_member }
}

pub fn Transfer.stage(self) -> Stage { stage_of(@answer, @is_canceled) }

pub fn Transfer.is_settled(self) -> Bool {
  claim result == (@answer is :accepted or (@answer is :declined and @is_canceled))

  @stage().is_settled
}

pub fn Transfer.involves(self, bus: Bus) -> Bool { bus == @from or bus == @to }

// Returns whether this completed the transfer.
pub fn Transfer.accept(edit self, bus: Bus) -> Bool {
  if bus != @to or @answer is not :awaited { return false }
  @answer = :accepted
  true
}

pub fn Transfer.call_off(edit self, bus: Bus) {
  if bus == @from { @is_canceled = true }
  if bus == @to and @answer is :awaited { @answer = :declined }
}

// The lines that a chaperone can type.

pub type Command =
  | sign_in(student: Text)
  | sign_out(student: Text)
  | excuse(student: Text)
  | offer(student: Text, to: Text)
  | accept(student: Text, from: Text)
  | decline(student: Text, from: Text)
  | cancel(student: Text)
  | unload
  | undo
  | close_doors
  | open_doors

pub type Query = aboard | due | count | missing | transfers | leave | help
pub type Request = command(Command) | query(Query)

pub const help: [Str] = [
  "in STUDENT           sign a student in on this bus",
  "out STUDENT          sign a student out",
  "excuse STUDENT       stop waiting for a student who is due, until they next board",
  "offer STUDENT BUS    offer one of this bus's students to another bus",
  "accept STUDENT BUS   take the student that a bus has offered",
  "decline STUDENT BUS  turn down a bus's offer, or confirm its cancellation",
  "cancel STUDENT       withdraw an offer, or confirm that a declined one is off",
  "unload               at a stop, sign everyone out, and wait for them to come back",
  "undo                 take back the latest command, if it was in, out, excuse or unload",
  "close                close the doors, to get ready to leave",
  "open                 open them again",
  "leave                whether this bus may leave, or why not",
  "transfers            the transfers to and from this bus",
  "aboard               who is on this bus",
  "due                  who this bus is waiting for",
  "count                the trip's total, each bus's count, and any conflicts",
  "missing              who isn't on any bus",
]

pub fn parse(line: [u8]) -> Request? {
  match (try line.utf8()).words().list() {
    ["in", student] => :command(:sign_in(student))
    ["out", student] => :command(:sign_out(student))
    ["excuse", student] => :command(:excuse(student))
    ["offer", student, bus] => :command(:offer(student, bus))
    ["accept", student, bus] => :command(:accept(student, bus))
    ["decline", student, bus] => :command(:decline(student, bus))
    ["cancel", student] => :command(:cancel(student))
    ["unload"] => :command(:unload)
    ["undo"] => :command(:undo)
    ["close"] => :command(:close_doors)
    ["open"] => :command(:open_doors)
    ["transfers"] => :query(:transfers)
    ["aboard"] => :query(:aboard)
    ["due"] => :query(:due)
    ["count"] => :query(:count)
    ["missing"] => :query(:missing)
    ["leave"] => :query(:leave)
    ["help"] => :query(:help)
    else => none
  }
}

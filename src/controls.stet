// The lines that a chaperone can type.

pub type Command = sign_in(student: Text) | sign_out(student: Text)
pub type Query = aboard | count | missing | help
pub type Request = command(Command) | query(Query)

pub const help: [Str] = [
  "in STUDENT           sign a student in on this bus",
  "out STUDENT          sign a student out",
  "aboard               who is on this bus",
  "count                the trip's total, each bus's count, and any conflicts",
  "missing              who isn't on any bus",
]

pub fn parse(line: [u8]) -> Request? {
  match (try line.utf8()).words().list() {
    ["in", student] => :command(:sign_in(student))
    ["out", student] => :command(:sign_out(student))
    ["aboard"] => :query(:aboard)
    ["count"] => :query(:count)
    ["missing"] => :query(:missing)
    ["help"] => :query(:help)
    else => none
  }
}

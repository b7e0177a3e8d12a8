// The lines that a chaperone can type.

pub type Command = sign_in(student: Text) | sign_out(student: Text)
pub type Query = aboard | help
pub type Request = command(Command) | query(Query)

pub const help: [Str] = [
  "in STUDENT           sign a student in on this bus",
  "out STUDENT          sign a student out",
  "aboard               who is on this bus",
]

pub fn parse(line: [u8]) -> Request? {
  match (try line.utf8()).words().list() {
    ["in", student] => :command(:sign_in(student))
    ["out", student] => :command(:sign_out(student))
    ["aboard"] => :query(:aboard)
    ["help"] => :query(:help)
    else => none
  }
}

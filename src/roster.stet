// The students on the trip, read from a CSV file with the columns `id`, `name` and perhaps `bus`.
import csv
import unicode
import ./names { Bus, Student }

const byte_order_mark = "\u{feff}"

// A name is printed on one line of a reply.
type Name = Text where it.bytes.all(byte => byte >= ' '), "must be on one line"

data Row is csv.Csv { id: Student, name: Name, bus: Text = "" }

// `home` is the bus whose group the student starts in.
pub data Listing { name: Text, home: Bus? }

// In the order of the file.
pub type Roster = Map<Student, Listing>

pub type InvalidRoster =
  | empty
  | repeated(Student)
  | unknown_bus(student: Student, bus: Text)
  | ditto_mark(line: Int)

InvalidRoster is Shown {
  fn text(self) -> LogLine {
    match self {
      :empty => "it has no students"
      :repeated(student) => "it lists {student} twice"
      :unknown_bus(student, bus) => "it puts {student} on {bus}, which isn't a bus on this trip"
      :ditto_mark(line) => "line {line} opens a quote that runs on, so write out any ditto marks"
    }
  }
}

pub fn parse(text: Str, buses: [Bus]) -> Roster {
  if find_ditto_mark(text.trim_prefix(byte_order_mark)) is some(line) {
    fail InvalidRoster.ditto_mark(line)
  }

  var roster = Map<Student, Listing>(), reader = csv.named_reader(text, ',')
  reader.rename_columns(match_heading)
  while reader.next() {
    if reader.row.all(cell => cell.is_empty()) { continue }  // A spreadsheet's blank row.
    row = reader.decode<Row>(csv.RecordOptions { allow_missing: ["bus"] })

    // Two children with one identifier would be counted as one.
    if roster.has(row.id) { fail InvalidRoster.repeated(row.id) }
    roster[row.id] = Listing { name: row.name, home: find_home(row, buses) }
  }

  if roster.is_empty() { fail InvalidRoster.empty }
  roster
}

pub fn home_of(roster: Roster, student: Student) -> Bus? { (try roster.get(student)).home }

// CSV takes a ditto mark for the start of a quoted cell, which swallows the rows up to the next
// one. Returns the line of the first cell that spans lines, and whose opening quote could be a
// whole cell.
fn find_ditto_mark(text: [u8]) -> Int? {
  var line = 1, is_quoted = false, could_be_ditto = false
  for at, byte in text {
    if byte == '\n' {
      if is_quoted and could_be_ditto { return line }
      line += 1
    }

    if byte != '"' { continue }
    is_quoted = not is_quoted
    if not is_quoted { continue }
    match text.get(at - 1) {
      none | some(',' | '\n') => could_be_ditto = ends_cell(text[at + 1..])
      some('"') => {}      // A doubled quote is part of its cell.
      else => return none  // The reader refuses a quote in the middle of a cell.
    }
  }

  none
}

fn ends_cell(rest: [u8]) -> Bool {
  rest.starts_with(",") or rest.starts_with("\n") or rest.starts_with("\r\n")
}

// Any other heading is left as it is, so that `note` and `Note` aren't refused as one.
fn match_heading(heading: Str) -> Text {
  plain = unicode.trim(heading).lower_ascii()
  if plain is "id" | "name" | "bus" { plain } else { heading }
}

fn find_home(row: Row, buses: [Bus]) -> Bus? {
  if row.bus.is_blank() { return none }
  buses.first_where(bus => bus == row.bus) else fail InvalidRoster.unknown_bus(row.id, row.bus)
}

expect parse("name,class,id\r\n\"Lee, Ann\",4b,s1\r\n", [])
  == Map.of_pairs([("s1", Listing { name: "Lee, Ann", home: none })])

expect parse("bus,id,name\nred,s1,Ann\n,s2,Bo\n ,s3,Cy\n", ["red"]).values().map(row => row.home)
  == ["red", none, none]

expect parse("id,name\ns1,Ann\ns1,Bo\n", []) fails InvalidRoster.repeated(_)
expect parse("id,name\n", []) fails InvalidRoster.empty
expect parse("id,name\ns 1,Ann\n", []) fails csv.RecordError(_)
expect parse("id,name\ns1,\"Ann\nLee\"\n", []) fails csv.RecordError(_)

expect parse("id,name,height\ns1,Ann,4'2\"\ns2,Bo,\n", []) fails csv.ParseError {
  kind: :bare_quote,
  ..,
}

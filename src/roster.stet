// The students on the trip, read from a CSV file with the columns `id`, `name` and perhaps `bus`.
import csv
import unicode
import ./names { Bus, Student }

// A name is printed on one line of a reply.
type Name = Text where it.bytes.all(byte => byte >= ' '), "must be on one line"

data Row is csv.Csv { id: Student, name: Name, bus: Text = "" }

// `home` is the bus whose group the student starts in.
pub data Listing { name: Text, home: Bus? }

// In the order of the file.
pub type Roster = Map<Student, Listing>

pub type InvalidRoster = empty | repeated(Student) | unknown_bus(student: Student, bus: Text)

InvalidRoster is Shown {
  fn text(self) -> LogLine {
    match self {
      :empty => "it has no students"
      :repeated(student) => "it lists {student} twice"
      :unknown_bus(student, bus) => "it puts {student} on {bus}, which isn't a bus on this trip"
    }
  }
}

pub fn parse(text: Str, buses: [Bus]) -> Roster {
  var roster = Map<Student, Listing>(), reader = csv.named_reader(text, ',')
  reader.rename_columns(match_heading)
  while reader.next() {
    if reader.row.all(cell => cell.is_empty()) { continue }  // A spreadsheet's blank row.
    row = reader.decode<Row>(csv.RecordOptions { allow_missing: ["bus"] })

    // Two children with one identifier would be counted as one.
    if roster.has(row.id) { fail InvalidRoster.repeated(row.id) }
    roster[row.id] = Listing { name: row.name, home: find_home(row, buses) }
  }

  if roster.is_empty() { fail InvalidRoster.empty }
  roster
}

pub fn home_of(roster: Roster, student: Student) -> Bus? { (try roster.get(student)).home }

// Any other heading is left as it is, so that `note` and `Note` aren't refused as one.
fn match_heading(heading: Str) -> Text {
  plain = unicode.trim(heading).lower_ascii()
  if plain is "id" | "name" | "bus" { plain } else { heading }
}

fn find_home(row: Row, buses: [Bus]) -> Bus? {
  if row.bus.is_blank() { return none }
  buses.first_where(bus => bus == row.bus) else fail InvalidRoster.unknown_bus(row.id, row.bus)
}

expect parse("name,class,id\r\n\"Lee, Ann\",4b,s1\r\n", [])
  == Map.of_pairs([("s1", Listing { name: "Lee, Ann", home: none })])

expect parse("bus,id,name\nred,s1,Ann\n,s2,Bo\n ,s3,Cy\n", ["red"]).values().map(row => row.home)
  == ["red", none, none]

expect parse("id,name\ns1,Ann\ns1,Bo\n", []) fails InvalidRoster.repeated(_)
expect parse("id,name\n", []) fails InvalidRoster.empty
expect parse("id,name\ns 1,Ann\n", []) fails csv.RecordError(_)
expect parse("id,name\ns1,\"Ann\nLee\"\n", []) fails csv.RecordError(_)

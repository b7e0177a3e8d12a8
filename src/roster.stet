// The students on the trip, read from a CSV file with the columns `id` and `name`.
import csv
import ./names { Student }

// A name is printed on one line of a reply.
type Name = Text where it.bytes.all(byte => byte >= ' '), "must be on one line"

data Row is csv.Csv { id: Student, name: Name }

// Each student's name, in the order of the file.
pub type Roster = Map<Student, Text>

pub type InvalidRoster = empty | repeated(Student)

InvalidRoster is Shown {
  fn text(self) -> LogLine {
    match self {
      :empty => "it has no students"
      :repeated(student) => "it lists {student} twice"
    }
  }
}

pub fn parse(text: Str) -> Roster {
  var roster = Map<Student, Text>()
  for row in csv.decode<Row>(text, ',') {
    // Two children with one identifier would be counted as one.
    if roster.has(row.id) { fail InvalidRoster.repeated(row.id) }
    roster[row.id] = row.name
  }

  if roster.is_empty() { fail InvalidRoster.empty }
  roster
}

expect parse("name,class,id\r\n\"Lee, Ann\",4b,s1\r\n").entry_list().map(e => "{e.key}={e.value}")
  == ["s1=Lee, Ann"]

expect parse("id,name\ns1,Ann\ns1,Bo\n") fails InvalidRoster.repeated(_)
expect parse("id,name\n") fails InvalidRoster.empty
expect parse("id,name\ns 1,Ann\n") fails csv.RecordError(_)
expect parse("id,name\ns1,\"Ann\nLee\"\n") fails csv.RecordError(_)

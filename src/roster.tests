// How someone typed a heading.
data Style { capitals: [Bool; 4], before: Padding, after: Padding, is_quoted: Bool }

table Padding | spaces: Str {
  bare        | ""
  single      | " "
  several     | " \t "
  no_break    | "\u{a0}"
}

fn Style.spell(self, heading: Str) -> Text {
  var spelled = "{@before.spaces}"
  for at in 0..heading.size {
    letter = heading[at..at + 1]
    spelled.add(if @capitals[at] { letter.upper_ascii() } else { letter })
  }

  spelled.add(@after.spaces)
  if @is_quoted { "\"{spelled}\"" } else { spelled }
}

const ann_and_bo: Roster = Map.of_pairs([
  ("s1", Listing { name: " ann", home: "red" }),
  ("S1", Listing { name: "BO ", home: none }),
])

// The other columns differ only in case, which doesn't matter, since they aren't read.
test "however the headings are typed, a roster has the same students and groups" (
  id: Style,
  name: Style,
  bus: Style,
) {
  headings = "note,{bus.spell("bus")},{id.spell("id")},Note,{name.spell("name")}"
  expect parse("{headings}\nx,red,s1,y, ann\n,,,,\n,,S1,,BO \n", ["red"]) == ann_and_bo
}

test "however a heading is typed twice, the roster is refused" (first: Style, second: Style) {
  (heading, others) = each(("id", "name,bus"), ("name", "id,bus"), ("bus", "id,name"))
  text = "{first.spell(heading)},{others},{second.spell(heading)}\nred,red,red,red\n"
  expect parse(text, ["red"]) fails csv.ParseError { kind: :duplicate_column, .. }
}

// Each is as it's written in the file.
table Note        | cell: Str {
  plain           | "lunch"
  ditto           | "\""
  empty           | "\"\""
  comma           | "\",\""
  quotation       | "\",\"\"a\"\",\""
  lines           | "\"nuts\neggs\""
  inches_and_more | "\"5\"\",\n\"\"\n6\""
}

type Column = first | middle | last

fn Column.line(self, student: Str, name: Str, note: Str) -> Text {
  match self {
    :first => "{note},{student},{name}\n"
    :middle => "{student},{note},{name}\n"
    :last => "{student},{name},{note}\n"
  }
}

test "whatever the notes are, every child is read, or the first ditto mark is named" (
  notes: List<Note>,
  column: Column,
  has_crlf: Bool,
  has_byte_order_mark: Bool,
) {
  var text: Text = if has_byte_order_mark { "\u{feff}" } else { "" }
  text.add(column.line("id", "name", "\"note\""))
  var children = Map<Student, Listing>(), ditto_line: Int? = none
  for index, note in notes + [:plain] {
    if note is :ditto and ditto_line is none { ditto_line = text.count("\n") + 1 }
    student = Student.of("s{index}") else panic("that's a student")
    children[student] = Listing { name: "Kid {index}", home: none }
    text.add(column.line(student, "Kid {index}", note.cell))
  }

  if has_crlf { text = text.replace("\n", "\r\n") }
  if ditto_line is some(line) {
    expect parse(text, []) fails e and "{e}".contains("line {line} ") and "{e}".contains("ditto")
  } else {
    expect parse(text, []) == children
  }
}

// How someone typed a heading.
data Style { capitals: [Bool; 4], before: Padding, after: Padding, is_quoted: Bool }

table Padding | spaces: Str {
  bare        | ""
  single      | " "
  several     | " \t "
  no_break    | "\u{a0}"
}

fn Style.spell(self, heading: Str) -> Text {
  var spelled = "{@before.spaces}"
  for at in 0..heading.size {
    letter = heading[at..at + 1]
    spelled.add(if @capitals[at] { letter.upper_ascii() } else { letter })
  }

  spelled.add(@after.spaces)
  if @is_quoted { "\"{spelled}\"" } else { spelled }
}

const ann_and_bo: Roster = Map.of_pairs([
  ("s1", Listing { name: " ann", home: "red" }),
  ("S1", Listing { name: "BO ", home: none }),
])

// The other columns differ only in case, which doesn't matter, since they aren't read.
test "however the headings are typed, a roster has the same students and groups" (
  id: Style,
  name: Style,
  bus: Style,
) {
  headings = "note,{bus.spell("bus")},{id.spell("id")},Note,{name.spell("name")}"
  expect parse("{headings}\nx,red,s1,y, ann\n,,,,\n,,S1,,BO \n", ["red"]) == ann_and_bo
}

test "however a heading is typed twice, the roster is refused" (first: Style, second: Style) {
  (heading, others) = each(("id", "name,bus"), ("name", "id,bus"), ("bus", "id,name"))
  text = "{first.spell(heading)},{others},{second.spell(heading)}\nred,red,red,red\n"
  expect parse(text, ["red"]) fails csv.ParseError { kind: :duplicate_column, .. }
}

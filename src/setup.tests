import ./roster

// There are few of each, so that two rosters often agree, or nearly do.
type Id = s1 | s2 | s3

table Child | spelling: Str {
  ann       | "Ann"
  lower     | "ann"
  spaced    | "Ann "
  bo        | "Bo"
  joined    | "AnnBo"
  blank     | ""
}

// How a roster was exported.
data Layout { is_reversed: Bool, has_names_first: Bool, is_quoted: Bool, has_crlf: Bool }

fn read_back(children: Map<Id, Child>, layout: Layout) -> Setup {
  rows = children.map((id, child) => (id, child))
  var text = layout.line("id", "name")
  for (id, child) in if layout.is_reversed { rows.reversed() } else { rows } {
    text.add(layout.line(id.name, child.spelling))
  }

  text.add(layout.line("s9", "Zed"))  // A roster can't be empty.
  Setup { trip_name: "zoo", roster: roster.parse(text), bus: "red", peers: ["blue"] }
}

fn Layout.line(self, id: Str, name: Str) -> Text {
  cells = if @has_names_first { "{name},class,{id}" } else { "{id},{name}" }
  line = if @is_quoted { "\"{cells.replace(",", "\",\"")}\"" } else { cells }
  if @has_crlf { "{line}\r\n" } else { "{line}\n" }
}

test "two servers talk exactly when their rosters give the same identifiers the same names" (
  ours: Map<Id, Child>,
  edits: List<(Id, Child)>,
  layouts: (Layout, Layout),
) {
  var theirs = copy ours
  for (id, child) in edits { theirs[id] = child }
  (red, blue) = (read_back(ours, layouts.0), read_back(theirs, layouts.1))
  expect (red.fingerprint() == blue.fingerprint()) == (ours == theirs)
}

// If this changed, no data folder that's already written would open.
test "a data folder's fingerprint stays as it was saved" {
  students = roster.parse("id,name\ns1,Ann\ns2,Bo\n")
  red = Setup { trip_name: "zoo", roster: students, bus: "red", peers: ["blue"] }
  expect red.folder_fingerprint() == 1_816_966_262_421_077_832
}

import ./roster

// There are few of each, so that two rosters often agree, or nearly do.
type Id = s1 | s2 | s3

table Child | spelling: Str {
  ann       | "Ann"
  lower     | "ann"
  spaced    | "Ann "
  bo        | "Bo"
  joined    | "AnnBo"
  blank     | ""
}

// How a roster was exported.
data Layout { is_reversed: Bool, has_names_first: Bool, is_quoted: Bool, has_crlf: Bool }

fn read_back(children: Map<Id, Child>, layout: Layout) -> Setup {
  rows = children.map((id, child) => (id, child))
  var text = layout.line("id", "name")
  for (id, child) in if layout.is_reversed { rows.reversed() } else { rows } {
    text.add(layout.line(id.name, child.spelling))
  }

  text.add(layout.line("s9", "Zed"))  // A roster can't be empty.
  red_with(text)
}

fn red_with(text: Str) -> Setup {
  Setup {
    trip_name: "zoo",
    roster: roster.parse(text, ["blue", "red"]),
    bus: "red",
    peers: ["blue"],
  }
}

fn Layout.line(self, id: Str, name: Str) -> Text {
  cells = if @has_names_first { "{name},class,{id}" } else { "{id},{name}" }
  line = if @is_quoted { "\"{cells.replace(",", "\",\"")}\"" } else { cells }
  if @has_crlf { "{line}\r\n" } else { "{line}\n" }
}

test "two servers talk exactly when their rosters give the same identifiers the same names" (
  ours: Map<Id, Child>,
  edits: List<(Id, Child)>,
  layouts: (Layout, Layout),
) {
  var theirs = copy ours
  for (id, child) in edits { theirs[id] = child }
  (red, blue) = (read_back(ours, layouts.0), read_back(theirs, layouts.1))
  expect (red.fingerprint() == blue.fingerprint()) == (ours == theirs)
}

type Home = red | blue

fn with_homes(homes: Map<Id, Home>, order: [Id]) -> Setup {
  rows = order.map(id => "{id.name},Ann,{homes.get(id)?.name else ""}\n")
  red_with("id,name,bus\n{rows.join("")}")
}

test "servers talk, and a folder opens, exactly when the rosters have the same groups" (
  ours: Map<Id, Home>,
  edits: List<(Id, Home)>,
) {
  var theirs = copy ours
  for (id, home) in edits { theirs[id] = home }
  (one, other) = (with_homes(ours, Id.all), with_homes(theirs, Id.all.reversed()))
  expect (one.fingerprint() == other.fingerprint()) == (ours == theirs)
  expect (one.folder_fingerprint() == other.folder_fingerprint()) == (ours == theirs)
}

test "a bus that isn't on the trip is refused, with the student's identifier" {
  bus = each("pink", "Red", " red", "big red", "r".repeat(40))
  expect red_with("id,name,bus\ns1,Ann,red\ns2,Bo,{bus}\n") fails roster.InvalidRoster.unknown_bus(
    "s2",
    _,
  )
}

// If this changed, no data folder that's already written would open.
test "a data folder's fingerprint stays as it was saved" {
  red = red_with(each("id,name\ns1,Ann\ns2,Bo\n", "id,name,bus\ns1,Ann,\ns2,Bo,\n"))
  expect red.folder_fingerprint() == 1_816_966_262_421_077_832
}

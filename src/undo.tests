import ./fleet { Fleet, grouped }

// What every bus says about where the students are, once the news has got through.
fn Fleet.views(edit self) -> List<List<Text>> {
  @settle()
  var replies = List<List<Text>>()
  for bus in @servers.keys() {
    for query in ["aboard", "due", "missing", "count"] { replies.push(@ask(bus, query)) }
  }

  replies
}

test "an undo puts everyone back, whether or not the other bus had heard of the slip" {
  var buses = Fleet(["red", "blue"], grouped)
  buses.tell("red", ["in s1"])
  before = buses.views()
  (slip, undone) = each(
    ("in s2", "in s2 (Bo)"),
    ("in s3", "in s3 (Cy)"),
    ("out s1", "out s1 (Ann)"),
    ("excuse s2", "excuse s2 (Bo)"),
    ("unload", "unload, 1 back aboard"),
  )
  buses.tell("red", [slip])
  if each(false, true) { expect buses.views() != before }
  expect buses.ask("red", "undo") == ["OK undone: {undone}"]
  expect buses.ask("red", "undo") == ["ERR cannot_undo"]
  expect buses.views() == before
}

test "undoing a sign-in brings back an excusal only if that sign-in ended it" {
  var buses = Fleet(["red", "blue"], grouped)
  (lines, standing) = each(
    ("excuse s1", "excused by red"),
    ("excuse s1,unload,close,open,in s2", "excused by red"),
    ("excuse s1,in s1,undo", "excused by red"),
    ("excuse s1,undo", "due on red"),
    ("excuse s1,in s1,out s1", "due on red"),
    ("excuse s2", "due on red"),
  )
  buses.tell("red", lines.split(',').list())
  buses.tell("red", ["in s1", "undo"])
  buses.settle()
  expect buses.ask("blue", "missing")[1] == "s1 (Ann): {standing}"
}

test "undoing a sign-in doesn't bring back an excusal that an acceptance ended" {
  var buses = Fleet(["red", "blue"], grouped)
  buses.tell("red", ["excuse s1"])
  buses.tell("blue", ["in s1", "offer s1 red"])
  buses.settle()
  buses.tell("red", ["accept s1 blue", "out s1", "in s1", "undo"])
  expect buses.ask("red", "missing")[1] == "s1 (Ann): due on red"
}

test "no transfer command can be undone, nor the command before it" {
  var buses = Fleet(["red", "blue"], grouped)
  buses.tell("blue", ["offer s3 red"])
  buses.tell("red", ["offer s2 blue", "in s1"])
  buses.settle()
  buses.tell("red", [each("offer s1 blue", "accept s3 blue", "decline s3 blue", "cancel s2")])
  before = buses.views()
  expect buses.ask("red", "undo") == ["ERR cannot_undo"]
  expect buses.views() == before
}

test "an undo leaves alone a transfer that was completed since the slip" {
  var buses = Fleet(["red", "blue"], grouped)
  buses.tell("red", ["in s1", "in s2", "offer s1 blue", "out s2"])
  buses.settle()
  buses.tell("blue", ["accept s1 red", "close"])
  buses.settle()
  expect buses.ask("red", "undo") == ["OK undone: out s2 (Bo)"]
  expect buses.ask("red", "aboard") == ["OK 1 aboard red", "s2 (Bo)"]
}

test "undoing a stop brings back just those who got off at it" {
  var buses = Fleet(["red", "blue"], grouped)
  (lines, back) = each<(Str, List<Text>)>(
    ("in s1,unload", []),
    ("in s1,unload,in s2", ["s2 (Bo)"]),
    ("in s1,unload,undo,in s2", ["s1 (Ann)", "s2 (Bo)"]),
    ("in s1,unload,unload,undo", []),
    ("in s1,in s2,out s1", ["s2 (Bo)"]),
    ("in s1,out s1,undo,in s2,undo,excuse s2", ["s1 (Ann)"]),
  )
  buses.tell("red", lines.split(',').list())
  before = buses.views()
  buses.tell("red", ["unload"])
  expect buses.ask("red", "undo") == ["OK undone: unload, {back.size} back aboard"]
  expect buses.ask("red", "aboard")[1..] == back
  expect buses.views() == before
}

test "undoing a stop goes by how earlier transfers ended, and a new offer doesn't prevent it" {
  var buses = Fleet(["red", "blue"], grouped)
  buses.tell("red", ["in s1", "in s2", "offer s1 blue", "offer s2 blue", "cancel s1"])
  buses.settle()
  buses.tell("blue", ["decline s1 red", "accept s2 red", "offer s3 red"])
  buses.settle()
  buses.tell("red", ["accept s3 blue", "unload"])
  buses.tell("blue", ["offer s2 red"])
  buses.settle()
  expect buses.ask("red", "undo") == ["OK undone: unload, 2 back aboard"]
  expect buses.ask("red", "aboard") == ["OK 2 aboard red", "s1 (Ann)", "s3 (Cy)"]
}

test "a student who joined the group at a stop stays in it when the stop is undone" {
  var buses = Fleet(["red", "blue"], grouped)
  buses.tell("red", ["in s4", "unload", "undo", "out s4"])
  buses.settle()
  expect buses.ask(each("red", "blue"), "missing").has("s4 (Di): due on red")
}

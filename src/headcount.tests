test "a student on two buses counts once, and is a conflict until one signs them out" {
  students = roster.parse("id,name\ns1,Ann\ns2,Bo\ns3,Cy\n", [])
  var known = Trip()
  known.apply("red", :signed_in("s1"))
  known.apply("red", :signed_in("s2"))
  known.apply("blue", :signed_in("s1"))
  expect total(students, known) == 2
  expect missing(students, known) == ["s3"]
  expect conflicts(students, known) == ["s1"]

  known.apply("red", :signed_out("s1"))
  expect total(students, known) == 2
  expect conflicts(students, known).is_empty()
  expect aboard(students, known, "blue") == ["s1"]

  known.apply("blue", :signed_out("s1"))
  expect missing(students, known) == ["s1", "s3"]
}

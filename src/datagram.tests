import ./fleet { Fleet }
import ./journal { Entry, Mark }

test "news is refused if it skips a number, or names a stranger" {
  red = Fleet(["red", "blue"]).servers["red"].setup
  after: List<Mark> = [Mark {}, Mark {}]
  good = Entry { bus: "blue", number: 1, event: :signed_in("s1") }
  expect is_well_formed(red, :news(News { after, entries: [good] }))
  expect not is_well_formed(red, :news(News { after: [], entries: [good] }))
  expect not is_well_formed(red, :poll([Mark {}]))

  bad = each(
    Entry { ..good, number: 2 },
    Entry { ..good, bus: "pink" },
    Entry { ..good, event: :signed_in("s9") },
    Entry { ..good, event: :excused("s9") },
    Entry { ..good, event: :undid(:sign_in("s9", false)) },
    Entry { ..good, event: :undid(:sign_out("s9")) },
    Entry { ..good, event: :undid(:excusal("s9")) },
    Entry { ..good, event: :offered_member("s9", "red") },
    Entry { ..good, event: :offered_member("s1", "pink") },
  )
  expect not is_well_formed(red, :news(News { after, entries: [bad] }))
}

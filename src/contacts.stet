// What this server has heard from each of the others. It tells a chaperone how fresh a count is,
// and why a bus is silent. Of all that, only a dispute holds a bus, so only disputes are saved.
import server/rules
import ./names { Bus }
import ./state { database, Disputes }

// What a message shows about its sender.
pub type Standing =
  | heard    // nothing wrong, but it may be late, or stand for events that can't be checked here
  | in_step  // since the latest dispute, it has had only events that this server has too
  | other_trip
  | disputed(Bus)

// The latest message from a bus since this server started, apart from any during a dispute.
pub data Contact { is_other_trip: Bool, age: Duration }

pub type Logbook {
  first_token: Int,
  later_tokens: Map<Bus, Int> = Map(),
  known: Disputes,  // The saved ones lag behind these until `save_disputes` succeeds.
  latest: Map<Bus, (Standing, MonotonicTime)> = Map(),
}

pub shared port Contacts = Logbook { token, disputes, is_disputing, note, as_of }

pub fn Logbook.new(saved: Disputes) -> Logbook {
  Logbook { first_token: Random.below(Int.max_value()), known: saved }
}

// A report that repeats this was made since the server started, and since its latest dispute with
// that bus.
pub fn Logbook.token(self, bus: Bus) -> Int { @later_tokens.get(bus) else @first_token }

pub fn Logbook.disputes(self) -> Disputes { @known }

pub fn Logbook.is_disputing(self, bus: Bus) -> Bool { @known.about.has(bus) }

pub fn Logbook.note(edit self, bus: Bus, standing: Standing, now: MonotonicTime) {
  // A dispute lasts until that same bus is in step.
  claim every other: Bus {
    @known.about.has(other)
      == if other != bus or standing is :heard | :other_trip {
        (old @known).about.has(other)
      } else {
        standing is :disputed(_)
      }
  }

  // A bus's reports go out of date exactly when it's disputed, whatever the others say.
  claim every other: Bus {
    (@token(other) != (old self).token(other)) == (other == bus and standing is :disputed(_))
  }

  // No change to the disputes can be taken for one that's already saved.
  claim identical(@known, old @known) or @known.revision > (old @known).revision

  if standing is :disputed(about) {
    @later_tokens[bus] = @token(bus) +% 1
    if @known.about.get(bus) == about { return }
    @known.revision += 1
    @known.about[bus] = about
    return
  }

  if @is_disputing(bus) {
    if standing is not :in_step { return }
    @known.revision += 1
    _ = @known.about.swap_remove(bus)
  }

  @latest[bus] = (standing, now)
}

pub fn Logbook.as_of(self, now: MonotonicTime) -> Map<Bus, Contact> {
  var contacts = Map<Bus, Contact>()
  for bus, (standing, heard) in @latest {
    contacts[bus] = Contact { is_other_trip: standing is :other_trip, age: now - heard }
  }

  contacts
}

// Brings the saved disputes up to date. If that fails, the next call tries again.
pub fn save_disputes() {
  // They may change again while they're being saved.
  loop {
    known = Contacts.disputes()
    if known.revision == database.state().disputes.revision { return }
    database.change(rules.no_caller(), (state, tx) => {
      tx.allow_when_full()
      state.update_disputes(known)
    }) catch failure {
      return Log.line("can't save the start or the end of a dispute: {failure}")
    }
  }
}

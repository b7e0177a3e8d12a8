// What this server has heard from each of the others. It shows how old a count is, why a bus is
// silent, and which reports are fresh. Only a dispute holds a bus, so only disputes are saved.
import server/rules
import server/saved_state
import ./names { Bus }
import ./state { database, Disputes, State }

// What a message shows about its sender.
pub type Standing =
  | heard    // nothing wrong, but it may be late, or stand for events that can't be checked here
  | in_step  // since the latest dispute, it has had only events that this server has too
  | other_trip
  | disputed(Bus)

// The latest message from a bus since this server started, apart from any during a dispute.
pub data Contact { is_other_trip: Bool, age: Duration }

pub type Logbook {
  id: Int,  // drawn afresh each time that the server starts
  times_disputed: Map<Bus, Int> = Map(),
  known: Disputes,  // The saved ones lag behind these until `save_disputes` succeeds.
  latest: Map<Bus, (Standing, MonotonicTime)> = Map(),
}

pub shared port Contacts = Logbook { run_id, dispute_count, disputes, is_disputing, note, as_of }

pub fn Logbook.new(saved: Disputes) -> Logbook {
  Logbook { id: Random.below(Int.max_value()), known: saved }
}

pub fn Logbook.run_id(self) -> Int { @id }

pub fn Logbook.dispute_count(self, bus: Bus) -> Int { @times_disputed.get(bus) else 0 }

pub fn Logbook.disputes(self) -> Disputes { @known }

pub fn Logbook.is_disputing(self, bus: Bus) -> Bool { @known.about.has(bus) }

pub fn Logbook.note(edit self, bus: Bus, standing: Standing, now: MonotonicTime) {
  // A dispute lasts until that same bus is in step.
  claim every other: Bus {
    @known.about.has(other)
      == if other != bus or standing is :heard | :other_trip {
        (old @known).about.has(other)
      } else {
        standing is :disputed(_)
      }
  }

  // A bus's reports go out of date exactly when it's disputed, whatever the others say.
  claim @run_id() == (old self).run_id() and every other: Bus {
    (@dispute_count(other) != (old self).dispute_count(other))
      == (other == bus and standing is :disputed(_))
  }

  // No change to the disputes can be taken for one that's already saved.
  claim identical(@known, old @known) or @known.revision > (old @known).revision

  if standing is :disputed(about) {
    @times_disputed[bus] = @dispute_count(bus) +% 1
    if @known.about.get(bus) == about { return }
    @known.revision += 1
    @known.about[bus] = about
    return
  }

  if @is_disputing(bus) {
    if standing is not :in_step { return }
    @known.revision += 1
    _ = @known.about.swap_remove(bus)
  }

  @latest[bus] = (standing, now)
}

pub fn Logbook.as_of(self, now: MonotonicTime) -> Map<Bus, Contact> {
  var contacts = Map<Bus, Contact>()
  for bus, (standing, heard) in @latest {
    contacts[bus] = Contact { is_other_trip: standing is :other_trip, age: now - heard }
  }

  contacts
}

// A server asks for a report with this, and only believes one that repeats it. Such a report was
// made since the server started, since its latest dispute with that bus, and since its latest
// recovery began.
pub fn current_token(peer: Bus) -> Int {
  claim last Contacts.run_id() returned run_id
    and last Contacts.dispute_count(peer) returned disputes
    and last saved_state.Database<State>.state(_) returned saved
    and result == run_id +% disputes +% saved.recovery_number()

  Contacts.run_id() +% Contacts.dispute_count(peer) +% database.state().recovery_number()
}

// Brings the saved disputes up to date. If that fails, the next call tries again.
pub fn save_disputes() {
  // They may change again while they're being saved.
  loop {
    known = Contacts.disputes()
    if known.revision == database.state().disputes.revision { return }
    database.change(rules.no_caller(), (state, tx) => {
      tx.allow_when_full()
      state.update_disputes(known)
    }) catch failure {
      return Log.line("can't save the start or the end of a dispute: {failure}")
    }
  }
}

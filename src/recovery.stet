// How a server that has lost its folder gets its records back. This file follows the three stages.
//
// 1. A recovery begins with `--recover`, or when a poll or news shows that events are lost.
// 2. The server fetches events, by ordinary polls. It also asks each other bus for a report of what
//    it has, and waits for that bus until it has as much. Meanwhile it makes no events, or it could
//    use a number twice.
// 3. Nobody can know what was lost, so the bus is held until its chaperone closes the doors afresh.
part of state

// The latest recovery, apart from the buses that it's waiting for.
data Recovery {
  // How many have begun in this folder.
  number: Int = 0,
  // What has to be fetched from each bus that has reported, and is still waited for.
  goals: Map<Bus, List<Mark>> = Map(),
  needs_fresh_close: Bool = false,
}

Recovery is store.Row { needs_fresh_close as "needs_check" }

// Stage 1: the start.

// This is `--recover`. An empty folder looks like the start of a count, so only the chaperone can
// say that it was lost.
pub fn recover_lost_folder(setup: Setup) {
  // Once it has this bus's events again, a restart mustn't wait for buses that may have left.
  if database.state().journal.count(setup.bus) > 0 {
    Log.line("ignoring --recover, since the data folder isn't empty")
    return
  }

  database.change(rules.no_caller(), (state, _) => state.begin_recovery(setup.peers))
}

// Here and below, `count` is how many of this bus's own events another server has.
pub fn State.has_lost_events(self, setup: Setup, count: Size) -> Bool {
  count > @journal.count(setup.bus)
}

// Begins a recovery if events are lost, and none is under way. All news is checked by this.
pub fn State.notice_loss(edit self, setup: Setup, count: Size) {
  if @has_lost_events(setup, count) and not @is_recovering() { @begin_recovery(setup.peers) }
}

// Returns the count if a poll shows a loss, and its sender isn't yet waited for. That goes through
// the inbox to `notice_polled_loss`, so that the bus isn't cleared while it's being saved.
pub fn State.loss_in_poll(self, setup: Setup, peer: Bus, marks: [Mark]) -> Size? fails Dispute {
  count = exchange.check_marks(setup, self, marks)[setup.bus].count
  if @has_lost_events(setup, count) and not @recovering_from.has(peer) { count } else { none }
}

// A recovery that's under way may have finished with this peer, and then waits for it again.
pub fn State.notice_polled_loss(edit self, setup: Setup, peer: Bus, count: Size) {
  // The events may have been fetched since the poll came.
  if not @has_lost_events(setup, count) { return }
  @notice_loss(setup, count)
  _ = @recovering_from.push_unique(peer)
}

pub fn State.begin_recovery(edit self, peers: [Bus]) {
  // Nothing that was reported before counts for this one.
  claim @recovery.goals.is_empty() and @recovery.number > old @recovery.number
  claim @recovering_from == peers and (@is_recovering() or @needs_fresh_close())

  @recovery = Recovery { number: @recovery.number + 1 }
  @wait_for_only(peers)
}

// Stage 2: fetching.

pub fn State.is_recovering(self) -> Bool { not @recovering_from.is_empty() }

// The buses that may still have events which this server had. `Link.poll` asks each for a report.
pub fn State.awaited_buses(self) -> [Bus] { @recovering_from }

// `contacts.current_token` uses this, so a report only counts in the recovery that asked for it.
pub fn State.recovery_number(self) -> Int { @recovery.number }

// Takes in a report that has the peer's current token.
pub fn save_report(setup: Setup, peer: Bus, marks: [Mark]) fails Dispute {
  number = database.state().recovery.number
  database.change(rules.no_caller(), (state, _) => {
    // Another recovery may have begun in a change that isn't yet on disk.
    if state.recovery.number == number { state.advance_recovery(setup, peer, marks) }
  }) catch error.Error(failure) {
    Log.line("can't save the progress of a recovery: {failure}")
  }
}

// Stops waiting for a peer once this server has all that the peer had when it first reported. The
// marks have to be from since this recovery began.
pub fn State.advance_recovery(edit self, setup: Setup, peer: Bus, marks: [Mark]) fails Dispute {
  claim @journal.extends(old @journal) and adds_only([], setup.bus, old self, self)
  claim if (old self).is_consistent() { @is_consistent() and @journal.continues(old @journal) }
  claim if has_acknowledged(setup, old self) { has_acknowledged(setup, self) }

  // Only this peer's wait can end. By then this server has as many of each bus's events as the peer
  // has reported in this recovery, and all of its own that the peer has now.
  claim every other in old @recovering_from {
    @recovering_from.has(other) or (other == peer and has_caught_up(setup, old self, peer, marks))
  }

  // A goal is made only of what that peer has reported.
  claim every other, goal in @recovery.goals {
    (old @recovery.goals).get(other) == goal
      or (other == peer and is_reported(goal, old self, peer, marks))
  }

  _ = exchange.check_marks(setup, self, marks)
  if not @recovering_from.has(peer) { return }
  goal = @goal_for(setup, peer, marks)
  if not exchange.has_all(setup, self, goal) { return @set_goal(peer, goal) }
  @stop_waiting_for(peer)
  exchange.acknowledge_doors(setup, edit self)
}

// The peer may go on signing students in, so a goal doesn't grow with its reports, except for this
// bus's own events. It does give way if the peer has lost its own folder, and those events with it.
fn State.goal_for(self, setup: Setup, peer: Bus, marks: [Mark]) -> List<Mark> {
  claim is_reported(result, self, peer, marks)
  claim every index, bus in setup.buses() {
    if bus == setup.bus { result.get(index) == marks.get(index) }
  }

  earlier = @recovery.goals.get(peer) else return marks
  var goal = List<Mark>()
  for index, bus in setup.buses() {
    (first, latest) = (earlier[index], marks[index])
    still_stands = first.count < latest.count and not @journal.contradicts(bus, first)
    goal.push(if still_stands and bus != setup.bus { first } else { latest })
  }

  goal
}

fn State.set_goal(edit self, peer: Bus, goal: [Mark]) { @recovery.goals[peer] = goal }

fn State.stop_waiting_for(edit self, peer: Bus) {
  _ = @recovery.goals.swap_remove(peer)
  @wait_for_only(@recovering_from.filter(bus => bus != peer))
}

// The last stage begins when no bus is left to wait for.
fn State.wait_for_only(edit self, take buses: List<Bus>) {
  @recovering_from = buses
  if not @is_recovering() { @recovery.needs_fresh_close = true }
}

// Stage 3: the fresh `close`.

// Whether the fetching has ended, and the chaperone hasn't closed the doors since.
pub fn State.needs_fresh_close(self) -> Bool {
  @recovery.needs_fresh_close and not @is_recovering()
}

pub fn State.note_fresh_close(edit self) { @recovery.needs_fresh_close = false }

// The rest of this file defines the terms that the claims use.

// Whether a change only gets a bus past the last stage by a closing that's made in that stage.
spec fn keeps_recovery_hold(before: State, after: State) -> Bool {
  if after.is_recovering() or after.needs_fresh_close() { return true }
  not before.is_recovering()
    and if before.needs_fresh_close() {
      any bus: Bus {
        after.journal.history(bus) == before.journal.history(bus) + [:closed_doors]
      }
    }
}

// Whether each mark is from this report of the peer's, or from an earlier one in this recovery.
spec fn is_reported(goal: [Mark], state: State, peer: Bus, marks: [Mark]) -> Bool {
  every index, mark in goal {
    marks.get(index) == mark
      or (state.recovery.goals.get(peer) is some(earlier) and earlier.get(index) == mark)
  }
}

spec fn has_caught_up(setup: Setup, state: State, peer: Bus, marks: [Mark]) -> Bool {
  if not has_no_repeats(setup.buses()) { return true }
  every index, bus in setup.buses() {
    count = state.journal.history(bus).size
    (marks.get(index) is some(latest) and latest.count <= count)
      or (bus != setup.bus
        and state.recovery.goals.get(peer) is some(earlier)
        and earlier.get(index) is some(first)
        and first.count <= count)
  }
}

# Reviews

## 2027-01-06, at 248d74f (after `undo`)

**No bug found.** All of this was tried on the built program:

- About 54,000 random commands on three buses, against an independent model, with 30% of datagrams lost and others repeated late. They included 2,400 undos and 270 kills. All agreed afterward, and again after one bus's `--recover`. Few of those trips reached a clearance, so departures were tried by hand.
- Ten callers undoing at once, 60 kills during an `undo`, junk and replayed datagrams, one-way links, and cut-off, long and misspelled lines.
- Rosters with a byte order mark, blank or ragged rows, other encodings and line endings, odd identifiers and differing names.
- Data files cut short, altered or removed, and a folder that's linked, shared or removed while in use.
- 2,000 students through 25 undone stops (the other bus caught up in seconds), and 32 buses of 50 closing at once (8 s).

### For the owner to decide

Each of these could hurt a user, worst first. README.md or NOTES.md allows for them, except where it says "new". The roster is `s1,Ann,red`, `s2,Bo,red`, `s3,Cy,blue` and `s4,Di,`.

1. **A recovered bus can be cleared with its children off it.** Red does `in s1`, `in s2` and `close`. Out of range, it does `open` and `unload`, and loses its folder. After `--recover`, `leave` says `CLEARED red may leave with 2 aboard`. No reply says that commands may have been lost. An `accept` can be lost in the same way. NOTES.md says to repeat them, but also that rules 6 and 11 hold with `--recover`. Should a recovered bus be held until its chaperone has checked it?
2. **After a recovery, `undo` can take back a real stop.** Red does `in s1`, `in s2` and `unload`. Out of range, it does `in s1`, and loses its folder. After `--recover`, an `undo` meant for that `in` says `OK undone: unload, 2 back aboard`, and red can close and be cleared. Should `undo` reach back past a recovery?
3. **A slightly wrong heading turns groups off without a word.** With `id,name,Bus` or `id,name, bus`, red's `close` and `leave` give `CLEARED red may leave with 0 aboard`. Should that roster be refused?
4. **Two buses can both be cleared with the same child.** Both sign in their groups and close, in range. Out of range, each does `open`, `in s4` and `close`. Each is `CLEARED`, with `4 of 4 aboard, 0 missing, 0 in conflict`, on the strength of the other's earlier closing. Should a clearance say how old its news is?
5. **A reused trip name brings back the last trip** (new). After a trip, empty red's folder but not blue's, and start both with the same command lines and key. With nothing typed, red's `leave` says `CLEARED red may leave with 2 aboard`. Should the chaperone be told of a recovery that they didn't ask for?
6. **A loss that nobody notices can clear a bus.** With three buses, red's `offer s1 blue` reaches only green. Red loses its folder, restarts without `--recover`, and acknowledges blue's closing, as green had earlier. Blue is `CLEARED` until it hears from green. Also (new), if red is killed after the `unload` in 1, and those two commands are cut off the end of `state.1`, it restarts and is `CLEARED`, with only a line in the log. The same cut after a clean stop is refused.
7. **A child who isn't due holds no bus.** Red does `in s4` and `out s4`, and is cleared without her. Or red does `excuse s2`, blue does `in s2` and `out s2`, and both are cleared without him. The clearance gives only the number missing.
8. **`undo` doesn't wholly take back an `unload`** (NOTES.md's open question). Red does `in s3`, `unload`, `undo` and `out s3`, and blue does `in s3`. Red is held, with `s3 (Cy) is due on this bus`, though the ticket puts students back "as they were". And an `unload` that's typed twice can't be taken back: `undo` says `0 back aboard`.
9. **A bus can be held for good by one that has left.** Red closes, and then opens and closes out of range. Blue closes and is cleared, but red waits for it. Replayed datagrams from an ended dispute also hold a cleared bus, even through a restart. So does a conflict with a bus that has left, unless the child is signed out. Do you want an override?
10. **Some replies leave out a warning** (new). An `in` or an `undo` that makes a known conflict says just `OK`. A recovering server answers `aboard` with `OK 0 aboard red`. If red's datagrams are lost but blue's arrive, red's `count` goes on saying `blue: 0 aboard, 1 due (heard 0s ago)` after blue has signed two in.

### What's called proved

In a scratch copy, `stet prove` passed with each of these slips, so README.md now says that those parts are only tested: leaving some students out of the group that the roster gives them, overlooking some digests that differ, ending a dispute on any message from that bus, and taking commands while recovering from just one bus.

## 2027-01-06, at 7fd87c9 (a second look)

**Two bugs found.** In each, a bus is cleared while one of its children is also signed in on another bus, though that news had reached it.

### 1. `--recover` clears a bus that was held for a conflict

**Input.** There are three buses, and the roster puts s1 to s50 on red, s51 to s100 on blue, and s101 to s150 on green. News has time to arrive between steps, so every event has reached every bus.

1. Red signs in its fifty, and closes.
2. Blue and green sign in theirs.
3. Blue does `in s1`. Red's `leave` says `HOLD`, for the conflict.
4. Kill red, empty its folder, and start it with `--recover`. Keep asking it `leave`. It's easiest to see with each datagram delayed by 50 ms.

**The right answer** is `HOLD` throughout, first for the recovery and then for the conflict, which nobody has ended. NOTES.md says that a conflict holds the buses that it names, and that rules 2 and 6 hold with `--recover`. Unlike in the last review's gap 1, no event was lost, and there's no command to repeat.

**What it did.** Red says `CLEARED red may leave with 50 aboard`, and `the trip has 76 of 150 aboard, 74 missing, 0 in conflict`. Twice it said `150 of 150 aboard, 0 missing, 0 in conflict`, so nothing looked wrong. It was cleared in 25 of 30 tries: for about 2 ms with no delay, 0.2 s with the delay, and up to 0.9 s with 30% of datagrams lost as well. If red goes out of range just then, it stays cleared until it's back, even through a restart. Two buses of fifty are enough, with eight-digit identifiers.

A completed transfer can go back in the same way. Have red do `offer s1 blue` in place of closing, and blue do `accept s1 red` in step 3. Red's `transfers` says `completed`. Cut red off as soon as its recovery ends, and it says `waiting for blue to accept or decline`, and `cancel s1` gets `OK`. Back in range, it's `completed` again.

### 2. A bus with a full disk stays cleared after it's told of a conflict

**Input.** Red and blue stay in range, with the last review's roster. Red does `in s1`, `in s2` and `close`, and is cleared. Its disk then fills up. Blue does `in s1`, and red asks `leave`. I made the data files' writes fail with `ENOSPC` through strace. `EIO`, a failing sync, or a file size limit of 0 on the running server does the same.

**The right answer** is `HOLD`, or an error such as the `ERR not_saved` that an unsaved dispute gets. SPEC.md says that a sign-in on two buses is raised as a conflict. README.md says that a clearance goes by what the server has heard, and this one is told again and again.

**What it did.** Red says `CLEARED red may leave with 2 aboard`, with `0 in conflict`, until its disk works again (I waited 30 s). Its `count` says `blue: 0 aboard, 1 due (heard 0s ago)`, while blue is held for the conflict. Only the log says `can't save another bus's news`.

### What else was tried

All on the built program, and nothing more was wrong:

- About 26,000 random steps of transfers and doors on four buses, with loss, reordering, one-way cuts and 142 kills. None of the 7,875 `CLEARED` replies came with a transfer pending. All agreed after 110 recoveries, of up to three buses at once, with a kill soon after starting.
- Two buses that hear each other only through a third, and a trip of one bus.
- Local host names and IPv6 in `--peer`, ports in use, a wrong key, a `--peer` that points at itself, and odd bus names.
- Commands on a full, failing or slow disk, a restart after `ERR unsure`, and a server paused for 75 s.
- Folders written by four earlier builds, then opened, undone and recovered by this one.
- 2,000 idle or half-typed control connections, a client that never reads, and an HTTP request.
- README.md's limit of 250,000 students with the longest identifiers: `unload`, `undo` and a restart each took under 2 s, and a recovery under 30 s. With 32 buses of 50 and a stop, a recovery took 7 s.

Not tried: a real network, and a slow or failing name server.

### For the owner to decide

Worst first, with the last review's roster.

1. **Two servers for one bus make a dispute come and go.** Red does `in s1`. Start a second red on a new folder, without `--recover`, at an address that blue doesn't know, and have it do `offer s2 blue`. Blue does `in s3` and `close`. Its `leave` keeps changing between `HOLD` and `CLEARED` (133 of 500 times), while that offer waits. Should README.md warn against a spare laptop?
2. **A bus on the previous build falls behind without a word.** Blue runs ed5e5d8, and does `in s3` and `close`. Red does `in s4`, `undo` and `in s3`. Blue stays `CLEARED`, with `red: 0 aboard, 2 due (heard 0s ago)`, until it's upgraded. README.md asks for the same build, but only under "A name is wrong". Should `count` say that builds differ?
3. **Ditto marks can drop a child from the roster.** With the columns `id,name,bus,note`, the rows `s2,Bo,red,"` and `s3,Cy,red,"` are read as one, so Cy is never due or missing. That's valid CSV, but could be typed by hand. Should a cell that spans lines get a warning?
4. **A stalled disk delays a conflict.** As in bug 2, but with one sync that takes 40 s, red stays `CLEARED` until it ends. Should `leave` wait for news that's being saved?
5. **`DATA_THERE=1` refuses `--recover`.** README.md suggests both, but with an empty folder the server exits with code 2. Should README.md say to unset it for a recovery?

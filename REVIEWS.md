# Reviews

## 2027-01-06, at 248d74f (after `undo`)

**No bug found.** All of this was tried on the built program:

- About 54,000 random commands on three buses, against an independent model, with 30% of datagrams lost and others repeated late. They included 2,400 undos and 270 kills. All agreed afterward, and again after one bus's `--recover`. Few of those trips reached a clearance, so departures were tried by hand.
- Ten callers undoing at once, 60 kills during an `undo`, junk and replayed datagrams, one-way links, and cut-off, long and misspelled lines.
- Rosters with a byte order mark, blank or ragged rows, other encodings and line endings, odd identifiers and differing names.
- Data files cut short, altered or removed, and a folder that's linked, shared or removed while in use.
- 2,000 students through 25 undone stops (the other bus caught up in seconds), and 32 buses of 50 closing at once (8 s).

### For the owner to decide

Each of these could hurt a user, worst first. README.md or NOTES.md allows for them, except where it says "new". The roster is `s1,Ann,red`, `s2,Bo,red`, `s3,Cy,blue` and `s4,Di,`.

1. **A recovered bus can be cleared with its children off it.** Red does `in s1`, `in s2` and `close`. Out of range, it does `open` and `unload`, and loses its folder. After `--recover`, `leave` says `CLEARED red may leave with 2 aboard`. No reply says that commands may have been lost. An `accept` can be lost in the same way. NOTES.md says to repeat them, but also that rules 6 and 11 hold with `--recover`. Should a recovered bus be held until its chaperone has checked it?
2. **After a recovery, `undo` can take back a real stop.** Red does `in s1`, `in s2` and `unload`. Out of range, it does `in s1`, and loses its folder. After `--recover`, an `undo` meant for that `in` says `OK undone: unload, 2 back aboard`, and red can close and be cleared. Should `undo` reach back past a recovery?
3. **A slightly wrong heading turns groups off without a word.** With `id,name,Bus` or `id,name, bus`, red's `close` and `leave` give `CLEARED red may leave with 0 aboard`. Should that roster be refused?
4. **Two buses can both be cleared with the same child.** Both sign in their groups and close, in range. Out of range, each does `open`, `in s4` and `close`. Each is `CLEARED`, with `4 of 4 aboard, 0 missing, 0 in conflict`, on the strength of the other's earlier closing. Should a clearance say how old its news is?
5. **A reused trip name brings back the last trip** (new). After a trip, empty red's folder but not blue's, and start both with the same command lines and key. With nothing typed, red's `leave` says `CLEARED red may leave with 2 aboard`. Should the chaperone be told of a recovery that they didn't ask for?
6. **A loss that nobody notices can clear a bus.** With three buses, red's `offer s1 blue` reaches only green. Red loses its folder, restarts without `--recover`, and acknowledges blue's closing, as green had earlier. Blue is `CLEARED` until it hears from green. Also (new), if red is killed after the `unload` in 1, and those two commands are cut off the end of `state.1`, it restarts and is `CLEARED`, with only a line in the log. The same cut after a clean stop is refused.
7. **A child who isn't due holds no bus.** Red does `in s4` and `out s4`, and is cleared without her. Or red does `excuse s2`, blue does `in s2` and `out s2`, and both are cleared without him. The clearance gives only the number missing.
8. **`undo` doesn't wholly take back an `unload`** (NOTES.md's open question). Red does `in s3`, `unload`, `undo` and `out s3`, and blue does `in s3`. Red is held, with `s3 (Cy) is due on this bus`, though the ticket puts students back "as they were". And an `unload` that's typed twice can't be taken back: `undo` says `0 back aboard`.
9. **A bus can be held for good by one that has left.** Red closes, and then opens and closes out of range. Blue closes and is cleared, but red waits for it. Replayed datagrams from an ended dispute also hold a cleared bus, even through a restart. So does a conflict with a bus that has left, unless the child is signed out. Do you want an override?
10. **Some replies leave out a warning** (new). An `in` or an `undo` that makes a known conflict says just `OK`. A recovering server answers `aboard` with `OK 0 aboard red`. If red's datagrams are lost but blue's arrive, red's `count` goes on saying `blue: 0 aboard, 1 due (heard 0s ago)` after blue has signed two in.

### What's called proved

In a scratch copy, `stet prove` passed with each of these slips, so README.md now says that those parts are only tested: leaving some students out of the group that the roster gives them, overlooking some digests that differ, ending a dispute on any message from that bus, and taking commands while recovering from just one bus.

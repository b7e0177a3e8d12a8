# Notes

## Open questions
- Should a bus be held while another's polls show that it's behind? A server that can't save is only sent one datagram's worth of news from each bus. For now a clearance goes by the news that was sent. So once that much is saved, the bus can be cleared until the rest arrives, or for good if the sender has gone.

## Rules that must always hold
These assume that a restarted server has its folder, or is given `--recover`.

1. A student counts once in the trip total, however many messages or chaperones report them, and anyone who isn't counted is listed as missing.
2. A student who is signed in on two buses is raised as a conflict. A transfer by itself never looks like one.
3. Neither bus is cleared while a transfer between them awaits acceptance, unless both sides have confirmed that it's off. That holds even for a bus that the offer never reached.
4. Silence never counts as agreement. No amount of waiting accepts a transfer, calls one off or clears a bus.
5. A late or repeated message can't undo a completed transfer.
6. What my server told me or another bus is still true after it restarts.
7. Once messages get through again, every bus has the same count.
8. Restarting a server never clears a bus that it had held for a dispute.
9. A server never takes in news from one whose roster gives an identifier a different name.
10. Once two buses' records and rosters agree again, and messages get through, neither is still held or ignored for having differed.
11. A bus is never cleared while a member of its group is neither aboard it nor excused by its own chaperone.
12. A student leaves a group only by an accepted transfer, so one who has a group is never left with none.
13. Once messages get through, every bus agrees on who is due where, in whatever order the news came.
14. An undo is all or nothing, even through a crash.
15. Once messages get through, every bus agrees on what an undo did, whether or not it had heard of the slip.
16. A recovery never ends with less than the other buses knew when it began. It still ends while they go on signing students in.
17. A bus is never cleared on a closing from before it lost its records.
18. A running server never clears its bus while it has news that it hasn't saved.

## Other rules
- A bus is cleared only with its doors closed. It can't close them on a transfer that it knows is unsettled, and while they're closed it can only open them. If an offer crosses the closing, the bus is held until it opens and answers.
- No offer can be made to a bus that's known to be closed, or, after reopening, to one that hasn't heard so yet.
- A clearance can be withdrawn, if another bus later signs in one of this bus's students, or reopens before it has heard that this one closed.
- A missing student in no group holds no bus. Every clearance says how many are missing.
- A member of a bus's group is due there unless they're aboard it or it has excused them, even if they're signed in on another bus.
- A student joins a group by the roster's column `bus`, by being aboard at an `unload`, or by a completed transfer from a bus whose group they were in. So they can be in several.
- An excusal lasts through later stops, until the student boards that bus by `in` or `accept`, or it's undone. Undoing that `in` brings it back. It leaves them in the group, and they can't be offered meanwhile.
- `unload` is all or nothing, and is refused whenever `close` would be.
- Undoing an `unload` brings back just those who got off at it, and changes no group. One whom it added to the group stays in it.
- Another bus's offer to this one doesn't stop an `undo`, even of an `unload`.
- A due student can be offered, and stays due until accepted. Acceptance signs them in on the receiving bus, which raises a conflict if a third bus has them signed in.
- A conflict holds the buses that it names, even if one has left.
- Calling off a transfer takes both chaperones, and not just their servers.
- There's no override for a bus that's gone for good.
- An acceptance wins over a cancellation that crosses it. Once the cancellation has arrived, the offer can only be declined.
- While a bus has a student on offer, it can't sign them in or out, excuse them, offer them again or accept them from another bus. For one who is aboard, `in` says `already_aboard` and `excuse` says `not_due`.
- Signing in a student who is on another bus isn't refused. It raises the conflict.
- Identifiers and bus names match exactly, including case, and are one word of at most 64 and 32 bytes. A trip has at most 32 buses, so that a message fits in one datagram. A roster that's empty or repeats an identifier is refused.
- The cells of the column `bus` match exactly too. A cell of only spaces is blank, and a roster without the column is all blanks. A roster that names a bus that isn't on the trip is refused.
- The trip's name, identifiers, buses and column `bus` are fixed for a count. A server with different ones is ignored, and a data folder with different ones is refused.
- Students' names match exactly too, including case and spaces. A server with different ones is ignored, but a data folder still opens. The order of rows or columns, other columns, quoting and line endings don't matter.
- A new folder doesn't wait for the other buses, unless it's given `--recover`.
- A recovery holds a bus for a fresh `close` even if nothing was lost, or it's the only bus. While one is under way, `leave` gives the buses that it's waiting for in place of that reason.
- A lost event that reaches another bus only after the recovery can still cause a dispute. `--recover` is ignored if the folder has any of this bus's events.
- A recovery doesn't wait for events that the other bus has since lost too.
- A recovery or a dispute only ends on an answer that the server asked for, and never on a late message or on silence.
- A late datagram may start an ended dispute again.
- Once `leave` or `count` has shown a dispute, or shown that it has ended, that outlasts any restart or crash. Neither is shown until it's saved. While a new dispute can't be saved, `leave` says `ERR not_saved` where it would have said `CLEARED`.
- A poll that shows a server to have lost events counts as news, until the start of its recovery is saved. News that it already has doesn't.
- A server doesn't answer another's recovery while it has unsaved events of that bus, so its failing disk can hold that recovery up.
- A datagram that reaches the wrong bus, by a replay or a wrong `--peer` address, is ignored.
- Anyone on a chaperone's machine can use its controls, and anyone with the trip's key can speak for any bus. A line that isn't a command closes the connection.

# Notes

## Open questions
There are none.

## Rules that must always hold
These assume that a restarted server has its folder, or is given `--recover`.

1. A student counts once in the trip total, however many messages or chaperones report them, and anyone who isn't counted is listed as missing.
2. A student who is signed in on two buses is raised as a conflict. A transfer by itself never looks like one.
3. Neither bus is cleared while a transfer between them awaits acceptance, unless both sides have confirmed that it's off. That holds even for a bus that the offer never reached.
4. Silence never counts as agreement. No amount of waiting accepts a transfer, calls one off or clears a bus.
5. A late or repeated message can't undo a completed transfer.
6. A bus is never cleared while a member of its group is neither aboard it nor excused by its own chaperone.
7. A student leaves a group only by an accepted transfer, so one who has a group is never left with none.
8. Once messages get through, every bus agrees on the count, on who is due where and on what each undo did, in whatever order the news came.
9. What a server told its chaperone or another bus is still true after any restart or crash. That includes a dispute, and its end, so a restart never clears a bus that was held for one.
10. An `unload` or an `undo` is all or nothing, even through a crash.
11. A running server never clears its bus while it has news that it hasn't saved.
12. A server never takes in news from one whose roster gives an identifier a different name.
13. Once two buses' records and rosters agree again, and messages get through, neither is still held or ignored for having differed.
14. A recovery never ends with less than the other buses knew when it began, unless they've since lost it too. It still ends while they go on signing students in.
15. A bus is never cleared on a closing from before it lost its records.

## Other rules
SPEC.md and README.md give the rest.

**Doors and clearances**
- A bus can't `close` or `unload` on a transfer that it knows is unsettled, and while its doors are closed it can only open them. If an offer crosses the closing, the bus is held until it opens and answers.
- No offer can be made to a bus that's known to be closed, or, after reopening, to one that hasn't heard so yet.
- A clearance can be withdrawn, if another bus later signs in one of this bus's students, or reopens before it has heard that this one closed.
- A missing student in no group holds no bus.

**Students and transfers**
- Signing in a student who is on another bus isn't refused, and nor is accepting one who is on a third. Either raises the conflict.
- An acceptance wins over a cancellation that crosses it. Once the cancellation has arrived, the offer can only be declined.
- While a bus has a student on offer, it can't sign them in or out, excuse them, offer them again or accept them from another bus. For one who is aboard, `in` says `already_aboard` and `excuse` says `not_due`.
- An excused student stays in the group, and can't be offered. Undoing the `in` that ended an excusal brings it back.

**Rosters and names**
- Identifiers and bus names are one word of at most 64 and 32 bytes, and a trip has at most 32 buses. A roster is refused if it's empty, repeats an identifier or names a bus that isn't on the trip.
- Identifiers, bus names, students' names and the cells of the column `bus` match exactly, including case and spaces. But a `bus` cell of only spaces is blank, and a roster without that column is all blanks.
- The trip's name, identifiers and buses are fixed for a count. A server with different ones is ignored, and a data folder with different ones is refused. The order of a roster's rows or columns, its other columns, its quoting and its line endings don't matter.

**Recoveries and disputes**
- A new folder doesn't wait for the other buses unless it's given `--recover`, which is ignored if the folder has any of this bus's events.
- A recovery holds a bus for a fresh `close` even if nothing was lost, or it's the only bus. While one is under way, `leave` gives the buses that it's waiting for in place of that reason.
- A recovery or a dispute only ends on an answer that the server asked for, and never on a late message or on silence.
- A lost event that reaches another bus only after the recovery can still cause a dispute.
- A server doesn't answer another's recovery while it has unsaved events of that bus, so its failing disk can hold that recovery up.
- A poll that shows a server to have lost events counts as unsaved news, until the start of its recovery is saved. News that it already has doesn't.
- Neither a dispute nor its end is shown until it's saved. While a new dispute can't be saved, `leave` says `ERR not_saved` where it would have said `CLEARED`.

**Access**
- Anyone on a chaperone's machine can use its controls, and anyone with the trip's key can speak for any bus. A line that isn't a command closes the connection.
- A datagram that reaches the wrong bus, by a replay or a wrong `--peer` address, is ignored.

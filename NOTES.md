# Notes

## Open questions
- **Does a missing student hold a bus?** The spec only holds buses for transfers, and the roster doesn't say who belongs on which bus. So no, but every clearance says how many are missing.
- **Does a conflict hold a bus?** The spec only says that it's raised. It holds the buses that it names, since one of them has counted a child who isn't there. If the bus that's wrong has already gone out of range, the other can only leave by signing out a child whom it has.
- **Who confirms that a transfer is off?** Both chaperones, and not just their servers, since the student may be walking between the buses.
- **What if another bus's server is gone for good?** There's no override, since silence isn't agreement. The others stay held, unless they heard that its doors were closed. That can follow a proper departure, since a bus doesn't wait to be heard by one that has closed. A server that's recovering stays held in either case.
- **Must the rules survive a data folder that's lost unnoticed?** They assume that a restarted server has its folder, or is given `--recover`. Otherwise it can't tell that it lost anything until it hears from a bus that has some of its events. If its chaperone acts before that, or it acknowledges another bus's doors, there are two records of that bus. Servers that hear of this dispute ignore each other and are held, but one that hasn't heard since it started may be cleared with a transfer pending. Empty the folder again and use `--recover`, or, if a third bus has taken up the new events, start a new count. The alternative is for every new folder to wait for all buses, so that nobody could be signed in until the last bus was in range.
- **Should rosters have to agree on names?** Only their identifiers are compared, so a spelling can be corrected during a count. But two rosters that give one identifier to different children aren't noticed.

## Rules that must always hold
1. A student counts once in the trip total, however many messages or chaperones report them, and anyone who isn't counted is listed as missing.
2. A student who is signed in on two buses is raised as a conflict. A transfer by itself never looks like one.
3. Neither bus is cleared while a transfer between them awaits acceptance, unless both sides have confirmed that it's off. That holds even for a bus that the offer never reached.
4. Silence never counts as agreement. No amount of waiting accepts a transfer, calls one off or clears a bus.
5. A late or repeated message can't undo a completed transfer.
6. What my server told me or another bus is still true after it restarts.
7. Once messages get through again, every bus has the same count.

## Other rules
- A bus is cleared only with its doors closed. It can't close them on a transfer that it knows is unsettled, and while they're closed it can only open them. If an offer crosses the closing, the bus is held until it opens and answers.
- No offer can be made to a bus that's known to be closed, or, after reopening, to one that hasn't heard so yet.
- A clearance can be withdrawn, if another bus later signs in one of this bus's students, or reopens before it has heard that this one closed.
- An acceptance wins over a cancellation that crosses it. Once the cancellation has arrived, the offer can only be declined.
- While a bus has a student on offer, it can't sign them out, offer them again or accept them from another bus.
- Signing in a student who is on another bus isn't refused. It raises the conflict.
- Identifiers and bus names match exactly, including case, and are one word of at most 64 and 32 bytes. A trip has at most 32 buses, so that a message fits in one datagram. A roster that's empty or repeats an identifier is refused.
- The trip's name, identifiers and buses are fixed for a count. A server with different ones is ignored, and a data folder with different ones is refused. For the way home, use a new trip name and new folders.
- A recovery gets back only the events that had reached another bus, so the chaperone has to repeat the rest. One that arrives there after the recovery can still cause a dispute. `--recover` is ignored if the folder has any of this bus's events.
- A recovery or a dispute only ends on an answer that the server asked for, and never on a late message or on silence. A restart forgets a dispute, until the other bus is heard again.
- A datagram that reaches the wrong bus, by a replay or a wrong `--peer` address, is ignored.
- Anyone on a chaperone's machine can use its controls, and anyone with the trip's key can speak for any bus. A line that isn't a command closes the connection.

# Notes

## Open questions
- **Does a missing student hold a bus?** The spec only holds buses for transfers, and the roster doesn't say who belongs on which bus. So no, but every clearance says how many are missing.
- **Does a conflict hold a bus?** The spec only says that it's raised. It holds the buses that it names, since one of them has counted a child who isn't there.
- **Who confirms that a transfer is off?** Both chaperones, and not just their servers, since the student may be walking between the buses.
- **What if another bus's server is gone for good?** There's no override, since silence isn't agreement. The others stay held, unless they heard that its doors were closed.
- **Must the rules survive a lost data folder?** They assume that a restarted server has its folder. Without it, a server gets back only the events that reached another bus, and can't tell that it lost any until it hears from a bus that has some. If its chaperone acts before that, or it acknowledges the doors of a bus that has none of them, then it and any bus that has them ignore each other, and `count` says so. Empty the folder again and wait, or, if a third bus has taken up the new events, start a new count.

## Rules that must always hold
1. A student counts once in the trip total, however many messages or chaperones report them, and anyone who isn't counted is listed as missing.
2. A student who is signed in on two buses is raised as a conflict. A transfer by itself never looks like one.
3. Neither bus is cleared while a transfer between them awaits acceptance, unless both sides have confirmed that it's off. That holds even for a bus that the offer never reached.
4. Silence never counts as agreement. No amount of waiting accepts a transfer, calls one off or clears a bus.
5. A late or repeated message can't undo a completed transfer.
6. What my server told me or another bus is still true after it restarts.
7. Once messages get through again, every bus has the same count.

## Other rules
- A bus is cleared only with its doors closed. It can't close them on a transfer that it knows is unsettled, and while they're closed it can only open them. If an offer crosses the closing, the bus is held until it opens and answers.
- No offer can be made to a bus that's known to be closed, or, after reopening, to one that hasn't heard so yet.
- A clearance can be withdrawn, if another bus later signs in one of this bus's students, or reopens before it has heard that this one closed.
- An acceptance wins over a cancellation that crosses it. Once the cancellation has arrived, the offer can only be declined.
- While a bus has a student on offer, it can't sign them out, offer them again or accept them from another bus.
- Signing in a student who is on another bus isn't refused. It raises the conflict.
- Identifiers and bus names match exactly, including case, and are one word of at most 64 and 32 bytes. A trip has at most 32 buses, so that a message fits in one datagram. A roster that's empty or repeats an identifier is refused.
- The trip's name, students and buses are fixed for a count. A server with different ones is ignored, and a data folder with different ones is refused. For the way home, use a new trip name and new folders.
- A datagram that reaches the wrong bus, by a replay or a wrong `--peer` address, is ignored.
- Anyone on a chaperone's machine can use its controls, and anyone with the trip's key can speak for any bus. A line that isn't a command closes the connection.

# Notes

## Open questions
- **Does a missing student hold a bus?** The spec only holds buses for transfers, and the roster doesn't say who belongs on which bus. So no, but every clearance says how many are missing.
- **Does a conflict hold a bus?** The spec only says that it's raised. It holds the buses that it names, since one of them has counted a child who isn't there.
- **Who confirms that a transfer is off?** Both chaperones, and not just their servers, since the student may be walking between the buses.
- **What if another bus's server is gone for good?** There's no override, since silence isn't agreement. The others stay held, unless they heard that its doors were closed.

## Rules that must always hold
1. A student counts once in the trip total, however many messages or chaperones report them, and anyone who isn't counted is listed as missing.
2. A student who is signed in on two buses is raised as a conflict. A transfer by itself never looks like one.
3. Neither bus is cleared while a transfer between them awaits acceptance, unless both sides have confirmed that it's off. That holds even for a bus that the offer never reached.
4. Silence never counts as agreement. No amount of waiting accepts a transfer, calls one off or clears a bus.
5. A late or repeated message can't undo a completed transfer.
6. What my server told me or another bus is still true after it restarts.
7. Once messages get through again, every bus has the same count.

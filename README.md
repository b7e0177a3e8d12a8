# Bus headcount

On a school trip, each bus's chaperone runs a copy of this server. The copies talk over UDP, agree on who is aboard which bus, and hold a bus back until its transfers are settled and its own children are aboard. NOTES.md has the rules.

## Running it

Build it with `stet build`. Every bus needs the same roster, trip name and secret key, and a `--peer` for each other bus. This runs two on one machine. On a real network, listen on `0.0.0.0:PORT`.

    printf 'id,name,bus\ns1,Ann,red\ns2,Bo,red\n' > tmp/roster.csv
    export TRIP_KEY=$(openssl rand -hex 16)
    tmp/main --trip zoo --roster tmp/roster.csv --bus red --data tmp/red \
      --control 7101 --listen 127.0.0.1:7001 --peer blue=127.0.0.1:7002 &
    tmp/main --trip zoo --roster tmp/roster.csv --bus blue --data tmp/blue \
      --control 7102 --listen 127.0.0.1:7002 --peer red=127.0.0.1:7001 &

The headings `id`, `name` and `bus` match whatever their case, and whatever spaces are around them. A roster in which two headings match the same one is refused. The column `bus` is optional. It puts each student in that bus's *group*, or in none if it's blank. A member is *due* on their bus unless they're aboard it or it has excused them, and a bus isn't cleared while anyone is due on it.

Don't use ditto marks in the roster, since CSV reads all that's between two of them as one cell. A roster is refused if it has a cell that spans lines, and whose opening quote is followed directly by a comma or the end of the line. The server exits with code 2, and names the line where that cell begins. Other cells may span lines, so a ditto mark with a space after it isn't noticed.

A chaperone connects to their own control port on 127.0.0.1, with a TCP client such as nc or telnet, and types commands. A reply begins with `OK`, `ERR`, `CLEARED` or `HOLD`, and ends with an empty line.

| Command | What it does |
|-|-|
| `in STUDENT`, `out STUDENT` | Signs a student in or out. `out` on the wrong bus ends a conflict |
| `unload` | At a stop, signs out everyone aboard this bus, and adds them to its group |
| `excuse STUDENT` | Stops waiting for a student who is due, until they next board this bus |
| `undo` | Takes back this bus's latest command, if that was `in`, `out`, `excuse` or `unload` |
| `offer STUDENT BUS` | Offers a student who is aboard or due, and who stays so until the other bus accepts |
| `accept STUDENT BUS` | Signs in the student that a bus has offered. A member of that bus's group moves to this one's |
| `decline STUDENT BUS`, `cancel STUDENT` | Calls a transfer off. It takes both: the receiving bus declines and the offering bus cancels, in either order |
| `close`, `open` | Closes the doors, which a bus must do to be cleared, or opens them again |
| `leave` | Says whether this bus may leave, or why not |
| `count` | Gives the trip's total, any conflicts, and each bus's count and when it was last heard from |
| `aboard`, `due`, `missing`, `transfers`, `help` | Lists those |

    red>  in s1
    OK s1 (Ann) is aboard
    red>  offer s1 blue
    OK s1 (Ann) from red to blue: waiting for blue to accept or decline
    blue> leave
    HOLD blue may not leave
      the doors are open
      s1 (Ann) from red to blue: waiting for blue to accept or decline
    blue> accept s1 red
    OK s1 (Ann) from red to blue: completed
    blue> close
    OK the doors are closed, but ask leave before you go
    blue> leave
    CLEARED blue may leave with 1 aboard
      the trip has 1 of 2 aboard, 1 missing, 0 in conflict

## At a stop

Open the doors, `unload`, and sign each child in as they come back. Nothing has to be restarted. Here red has arrived with Ann and Bo, blue has opened its doors too, and Bo comes back to the wrong bus.

    red>  open
    OK the doors are open
    red>  unload
    OK 2 got off, 2 due on red
    red>  in s1
    OK s1 (Ann) is aboard
    blue> in s2
    OK s2 (Bo) is aboard
      due on red
    red>  due
    OK 1 due on red
      s2 (Bo): signed in on blue
    red>  leave
    HOLD red may not leave
      the doors are open
      s2 (Bo) is due on this bus

Red can stop waiting for Bo in three ways, and then `close` and ask `leave` again.

- **He comes back.** Blue types `out s2`, and red types `in s2`.
- **He changes buses.** Red types `offer s2 blue`, and blue types `accept s2 red`. From then on he's in blue's group, and not in red's.
- **He's excused,** as a child who is ill would be. Red types `excuse s2`, and doesn't wait for him at later stops either, until he boards red again.

A child who gets off at an `unload` joins that bus's group without leaving any other, so two buses may wait for them. One `unload` has to fit in 64 MiB, which is enough for 250,000 students with the longest identifiers. Beyond that it says `ERR not_saved`, and nobody gets off.

## Taking back a slip

`undo` puts the students of this bus's latest successful command back as they were with this bus. Queries, refused commands, restarts and what other buses have done since don't count.

    red>  unload
    OK 2 got off, 2 due on red
    red>  undo
    OK undone: unload, 2 back aboard
    red>  undo
    ERR cannot_undo: only the latest command can be undone, if it was in, out, excuse or unload

A student who comes back aboard, and whom another bus has signed in meanwhile, is a conflict. One whom the `unload` added to the group stays in it, since only a transfer takes anyone out of a group.

## When something goes wrong

- **The column `bus` is wrong.** It's fixed for a count, so a server with a different one is ignored, and its folder doesn't open with another. Move the student by a transfer, or start a new count, with a new trip name and new folders. A column with another heading, such as `coach`, makes no groups, so check `due` before the first departure. A folder from a build that overlooked a heading such as `Bus` has no groups, so it opens only with that column renamed.
- **A name is wrong.** Servers whose rosters give an identifier different names ignore each other, and `count` says so. Restart every bus with the corrected file, on the folder that it has. Sign-ins stay with their identifiers, so then check `aboard` against the children on each bus. Every bus also needs the same build.
- **A disk is full, failing or slow.** While a server has news that it couldn't save, `leave` says `ERR not_saved` where it would have said `CLEARED`, even if the sender has gone out of range. While news is being saved, `leave` waits for it. The server keeps trying, so mend the disk and ask again. **A restart may forget unsaved news,** and clear the bus until it's sent again. A server that can't save is only sent the next datagram's worth from each bus, so stay in range until it has caught up.
- **A data folder is lost.** Start the server with an empty one and `--recover`, and never with an older copy. It takes no commands, confirms nothing and isn't cleared until it has checked with every other bus, and has fetched all that they knew when it began.
- **A recovery has ended.** Commands that reached no other bus are gone, and `undo` goes by the latest that came back, which may not be the last that was typed. Nobody can know what's gone. So after any recovery, asked for or not, the bus is held until a `close` succeeds, even through a restart. `open` the doors if they came back closed, check `aboard` against the children, put right what differs, and `close`. No other bus is held for this.
- **A folder is lost, and nobody notices.** The rules assume that a restarted server has its folder or is given `--recover`. Otherwise it doesn't wait for the others, and only starts to recover once it hears from a bus that has some of its events. If it acts first, even just to acknowledge another bus's doors, there are two records of that bus. This is a *dispute*. It holds the buses that hear of it, but one that hasn't heard may be cleared with a transfer pending. On a restart, `DATA_THERE=1` in the environment makes a server refuse an empty folder.
- **`leave` says that a bus has a different record of what red did.** Restarting doesn't end a dispute. Stop red's server, empty its folder, and start it with `--recover`, in range of the others. Red's chaperone then repeats what they did since the loss. If a third bus has taken up red's new events, start a new count, with a new trip name and new folders.
- **A dispute comes back.** A late datagram may start an ended dispute again, since it looks just like a second lost folder. The next fresh answer from that bus ends it. But if that bus has left for good by then, the hold stays, even through a restart.
- **A bus is gone for good.** There's no override. It holds a bus that heard neither its closing nor its acknowledgment of that bus's own, which can happen even after a proper departure. It also holds one that has an unsettled transfer or a dispute with it, or is recovering and hasn't checked with it. A conflict with it holds the other bus until that one signs the student out.

## How it works

- **Messages** (src/exchange.stet). Whatever a bus does is a numbered event, which is saved before anyone hears of it. Four times a second, each server polls the others with how many events it has from each bus, and is sent what it lacks, including a third bus's events. So a lost message is asked for again, and a repeated or late one adds nothing. Each datagram is sealed with the trip's key, for one bus.
- **Unsaved news** (src/inbox.stet). News stays in memory until it's saved, and no bus is cleared while any does.
- **Doors** (src/doors.stet). A bus can't tell a lost offer from no offer. So it's cleared only when every other bus has acknowledged its closed doors, or has closed its own. Either comes after all of that bus's offers, and stops it from making more.
- **Groups** (src/groups.stet). A server keeps what has changed since the roster. A stop is one event, however many get off, and an offer says whether its student is in the offering bus's group.
- **Undo** (src/undo.stet). An undo is one more event, and the slip stays in the record. For a stop, each server works out who got off by replaying that bus's events.
- **Restarts.** A server reads its events and its disputes from its data folder, and catches up by polling.
- **Recovery** (src/exchange.stet). A recovering server asks each other bus how many events it has. The first answer is the goal, so later sign-ins don't put off the end.

## What's proved

An *event* is one thing that a bus did, and *news* is a message that carries events. The proofs assume that the store's tables work. They say nothing of a call that panics, whose changes aren't saved. Those about groups take each student's starting group as given: that it's the one in the roster is only tested.

**Across the trip.** src/network.stet models any number of servers that run the real commands and the real exchange. Any news that was ever sent may arrive at any time, any number of times, or never. After any sequence of steps:

- While a bus is cleared, each offer from it or to it was accepted by the receiving chaperone, or called off by both. That includes an offer that it never heard of.
- While a bus is cleared, each member of its group is signed in on it, or was excused by its own chaperone and hasn't boarded since. An excusal or a sign-in that was undone doesn't count.
- Two servers with the same events and roster agree on every transfer, on what each undo did, and on each bus's group and who is aboard, excused and due there. The order in which they heard doesn't matter.
- No server has an event that its bus didn't make, and news that a server already has changes nothing there.
- Until an offer is answered, the offering bus still has the student aboard or due, and the offer is right about whether they're in its group.

These assume that no server loses what it has saved, so they don't cover a lost folder, even with `--recover`. They also assume that all have the same list of buses, and that news isn't altered on the way. They don't show that news ever gets through. The real server is proved to record events only by the model's steps, to run commands only from a chaperone's connection, and to send only events that it has saved.

**On one server.** Each of these goes by what that server has heard. So two buses that are out of touch can both be cleared with the same student signed in.

- `leave` says `CLEARED` exactly when the doors are closed, every other bus has acknowledged that or was last known to be closed itself, no unsettled transfer or conflict involves the bus, nobody is due on it, it isn't recovering or held after a recovery, its inbox of unsaved news is empty, and it has no dispute, saved or not. No other command or query is answered `CLEARED`.
- The total and the number missing add up to the roster. A student is missing exactly when no bus has them, and is a conflict exactly when two or more do.
- A command that succeeds records the one event that was asked for, and one that the rules refuse changes nothing. `ERR unsure` isn't a refusal: the save went wrong, and the command may or may not have been kept.
- A command that the rules allow isn't refused, unless the server is recovering or can't save it. For `accept`, `decline` and `cancel`, that assumes that the student is on the roster, and on just one open offer from that bus.
- An offer makes one transfer, from the bus that made it to the one that it names. An acceptance moves that student between those buses, and nobody else. An offer or a calling-off moves nobody.
- Only the receiving bus answers a transfer, and only the offering bus cancels it. An answer never changes, and nothing that's said about the transfer afterward moves anyone.
- An `unload` signs out everyone on that bus and adds just them to its group. An acceptance of a member moves them to the receiving bus's group. No other event changes a group, so nobody leaves one without being in another.
- Only a bus itself can excuse a student from it, and that lasts until they board it or it's undone. A student is listed as due exactly when they're a member who is neither aboard nor excused.
- An undo takes back the bus's latest command, if that was `in`, `out`, `excuse` or `unload`. Each of its students is then aboard that bus, or excused by it, just as before that command, whatever news has come since. It moves nobody else, and changes no group. This rests on the model's assumptions too.
- No change to the saved state removes an event or alters one.

**When something has gone wrong,** only a part of each rule is proved.

- A server ignores news from another trip, list of buses or roster. It's proved to compare fingerprints of those before it takes news in. That the fingerprints tell them apart is only tested.
- News only builds on events that both servers have. It's proved that a server records news only if it has as many events as the news follows, and then records all of it or reports a dispute. Noticing that they're different events is only tested.
- A dispute only ends on a fresh answer from that bus. It's proved that no other message is judged to be one, and that a dispute with one bus doesn't make another's answers stale. That the server acts on that judgment is only tested.
- A server that has lost events recovers them before it carries on. It's proved that news which shows the loss starts a recovery, unless it's disputed, and that no news ends one. It's also proved that it waits for each other bus until it has as many of every bus's events as one of that bus's reports gave. That the server uses just the reports which that bus made since the recovery began, and that the recovery ends at all, are only tested.
- A bus isn't cleared while it has news that it hasn't saved. It's proved that news which the server lacks goes in the inbox, and is only taken out once the call that saves it has succeeded, or it's raised as a dispute. The inbox's own bookkeeping, and that this call saves it, are only tested.
- A bus isn't cleared on a closing from before it lost its records. It's proved that once a recovery has begun, every command is refused until it ends, and that only a `close` after that lifts the hold. That `--recover` or a poll begins one is only tested.

The reasoning is in src/history.stet, src/door_rule.stet, src/seats.stet, src/seat_order.stet and src/undo_rule.stet. The server runs none of those, nor the model.

## What's only tested

- That all agree once messages get through, and that a transfer of a student who is aboard just the offering bus never makes them look missing or in conflict on any server. Three buses are compared with an observer who sees everything, on a network that loses, repeats, reorders and cuts off news.
- That what was saved survives. The real server runs through simulated crashes, power cuts, disk faults and partitions, around a sign-in, a closing, a reopening, an acknowledgment, an excusal, a stop, the undoing of a stop, which has to be all or nothing, an offer that races a closing, an acceptance that races a cancellation, and the start and the end of a dispute.
- That `leave` waits for news that's being saved, that a save which fails is tried again, and that a healthy disk never gives `ERR not_saved`. The real server is tried with full, failing and stalled disks.
- The rest of recovering a lost data folder. That a dispute is noticed, is saved before it's shown, is read back after a restart, and ends once the records agree. The real server is tried with cut and slow links, with a failing disk, and with earlier datagrams repeated.
- That fingerprints match exactly when the rosters agree on identifiers, names and groups, and that a data folder opens when only names have changed.
- Reading the roster and commands, reading the state afresh for each query, the numbers and words in replies, and sealing and checking datagrams.
- The built program on a lossy network, through a recovery and a full disk, through a stop and an undone stop with 2,000 students, and with 32 buses. slow/close_together.py, which `stet test` doesn't run, closes all 32 at once.

## What's checked as it runs

- Every save is also checked not to change or remove an event.
- News is refused if it skips a number, or answers an offer that the server doesn't have. The proofs rely on both checks. News of the second kind, which no server sends, stays unsaved.

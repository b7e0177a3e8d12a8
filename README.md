# Bus headcount

This program helps the chaperones on a school trip leave nobody behind. Each bus runs its own server, and its chaperone signs children in and out. The servers share what they know over UDP, even on a bad network. A bus is *cleared* to leave once its own children are aboard, and every transfer to it or from it is settled.

## A first trip

This runs two buses on one machine. Type it in bash, in the project's folder. Every bus needs the same roster, trip name and secret key, and a `--peer` for each other bus. On a real network, listen on `0.0.0.0:PORT`.

    stet build
    printf 'id,name,bus\ns1,Ann,red\ns2,Bo,red\ns3,Cy,blue\n' > tmp/roster.csv
    export TRIP_KEY=$(openssl rand -hex 16)
    tmp/main --trip zoo --roster tmp/roster.csv --bus red --data tmp/red \
      --control 7101 --listen 127.0.0.1:7001 --peer blue=127.0.0.1:7002 &
    tmp/main --trip zoo --roster tmp/roster.csv --bus blue --data tmp/blue \
      --control 7102 --listen 127.0.0.1:7002 --peer red=127.0.0.1:7001 &
    sleep 1

Each server logs that its folder is new and has no backup, which is as expected. A chaperone connects to their own server's control port, as in `nc 127.0.0.1 7101`, and types one command on each line. These functions do that for you, and then give the news a second to reach the other bus.

    ask() { { echo "${*:2}" >&3; sed '/^$/q' <&3; } 3<>"/dev/tcp/127.0.0.1/$1"; sleep 1; }
    red() { ask 7101 "$@"; }
    blue() { ask 7102 "$@"; }

The children board, and Bo moves to blue. Each chaperone then closes the doors, and asks to leave. A reply begins with `OK`, `ERR`, `HOLD` or `CLEARED`, and ends with an empty line, which isn't shown here.

    $ red in s1
    OK s1 (Ann) is aboard
    $ blue in s3
    OK s3 (Cy) is aboard
    $ red offer s2 blue
    OK s2 (Bo) from red to blue: waiting for blue to accept or decline
    $ red leave
    HOLD red may not leave
      the doors are open
      s2 (Bo) from red to blue: waiting for blue to accept or decline
      s2 (Bo) is due on this bus
    $ blue accept s2 red
    OK s2 (Bo) from red to blue: completed
    $ red close
    OK the doors are closed, but ask leave before you go
    $ blue close
    OK the doors are closed, but ask leave before you go
    $ red leave
    CLEARED red may leave with 1 aboard
      the trip has 3 of 3 aboard, 0 missing, 0 in conflict
    $ blue leave
    CLEARED blue may leave with 2 aboard
      the trip has 3 of 3 aboard, 0 missing, 0 in conflict

At each stop, type `open` and `unload`, and sign the children in as they come back. To end this example, type `kill $(jobs -p)`, and remove tmp/red and tmp/blue.

## What every chaperone should know

- **Never run two servers for one bus,** even on a spare laptop. Another bus may then be cleared while a transfer is waiting.
- **Every bus needs the same build.** One on an older build can fall behind without a word.
- **Each trip needs a new name,** and new data folders. Otherwise the last trip's sign-ins can come back.
- **A clearance goes by the news that was sent to your server.** It isn't held just for being behind. So two buses that are out of touch can both be cleared with the same child signed in.
- **`heard 0s ago` doesn't mean up to date,** if the link works only one way. Your server may hear another bus, and be unable to ask for its news.
- **A data file that's cut short after a kill can lose commands unnoticed.** If one may be damaged, check `aboard` against the children.
- **`ERR unsure` means that a command may or may not have been saved,** so check before you go on.

## Commands

The roster puts each student in a bus's *group*, or in none. A member is *due* on that bus until they're aboard it or it has excused them, even if they're on another bus. A student who is signed in on two buses is a *conflict*, which holds both.

| Command | What it does |
|-|-|
| `in STUDENT`, `out STUDENT` | Signs a student in or out. Signing them out of the wrong bus ends a conflict. |
| `excuse STUDENT` | Stops waiting for a student who is due, even at later stops, until they next board this bus. |
| `offer STUDENT BUS` | Offers a student who is aboard or due, and who stays so until the other bus accepts. |
| `accept STUDENT BUS` | Signs in the student that a bus has offered. A member of that bus's group moves to this one's. |
| `decline STUDENT BUS`, `cancel STUDENT` | Calls a transfer off. The receiving chaperone has to decline and the offering one has to cancel, in either order. |
| `unload` | Signs everyone out, and adds them to this bus's group. They stay in any other, so two buses may wait for them. |
| `undo` | Takes back this bus's latest command, if that was `in`, `out`, `excuse` or `unload`. |
| `close`, `open` | Closes the doors, which a bus must do to be cleared, or opens them again. |
| `leave` | Says whether this bus may leave, or why not. |
| `count` | Gives the trip's total, any conflicts, and each bus's count and when it was last heard from. |
| `aboard`, `due`, `missing`, `transfers`, `help` | Lists those students, transfers or commands. |

Queries, refused commands, restarts and what other buses have done don't stop an `undo`. It puts its students back as they were with this bus, which is a conflict if another has signed them in meanwhile. One whom an `unload` added to the group stays in it.

One `unload` has to fit in 64 MiB, which is enough for 250,000 students. Beyond that it says `ERR not_saved`, and nobody gets off.

## The roster

The roster is a CSV file with the columns `id`, `name` and, if there are groups, `bus`. Those headings match whatever their case and the spaces around them, but each may appear only once. A heading such as `coach` makes no groups, so check `due` before the first departure.

Don't use ditto marks, since CSV reads all that's between two of them as one cell. The server refuses a cell that spans lines if its opening quote is followed directly by a comma or the line's end. It exits with code 2, and names the line. A ditto mark with a space after it isn't noticed.

## When something goes wrong

- **A name is wrong.** Servers whose rosters differ in a name ignore each other, and `count` says so. Restart every bus with the corrected file, on the folder that it has. Sign-ins stay with their identifiers, so then check `aboard` against the children.
- **The column `bus` is wrong.** A server with a different one is ignored, and a folder doesn't open with another. Move the student by a transfer, or start again as a new trip. A folder from a build that overlooked a heading such as `Bus` only opens with that column renamed.
- **A disk is full, failing or slow.** `leave` waits for news that's being saved. If it can't be saved, `leave` says `ERR not_saved` in place of `CLEARED`. The server keeps trying, so mend the disk and ask again. **Don't restart it,** or it may forget that news and clear the bus. It's only sent one datagram's worth from each bus meanwhile, so stay in range until it has caught up. Otherwise it can be cleared without the rest.
- **A data folder is lost.** Start the server with an empty one and `--recover`, and never with an older copy. **`DATA_THERE` has to be unset for `--recover`.** The server takes no commands and confirms nothing until it has fetched all that every other bus knew.
- **A recovery has ended.** Commands that reached no other bus are gone, and `undo` goes by the latest that came back. So that bus alone is held until a fresh `close`, even through a restart. Open the doors if they're closed, check `aboard` against the children, put right what differs, and close them.
- **A folder is lost, and nobody notices.** Without `--recover`, the server only starts to recover once it hears from a bus that has some of its records. If it acts first, even just to acknowledge another bus's doors, there are two records of that bus. This is a *dispute*. It holds the buses that hear of it, but one that hasn't may be cleared with a transfer pending. To prevent that, set `DATA_THERE=1` in the environment when you restart a server, and it will refuse an empty folder.
- **`leave` says that a bus has a different record of what red did.** That's a dispute, and restarting doesn't end it. Stop red's server, empty its folder, and start it with `--recover`, in range of the others. Red's chaperone then repeats what they did since the loss. If a third bus has taken up red's new record, start again as a new trip.
- **A dispute comes back.** A late datagram may start one again, until that bus next answers. If it has left for good, the hold stays.
- **A bus is gone for good.** There's no override. It holds a bus that heard neither its closing nor its acknowledgment of that bus's own, which can happen even after a proper departure. It also holds one that has an unsettled transfer or a dispute with it, or has yet to recover from it. A conflict with it lasts until the other bus signs the student out.

## How it works

Whatever a bus does is a numbered *event*, which is saved before anyone hears of it. Four times a second, each server polls the others, and is sent *news* of the events that it lacks (src/exchange.stet). So a lost message is asked for again, and a late one adds nothing. News waits in an inbox until it's saved (src/inbox.stet).

A bus can't tell a lost offer from no offer. So it's only cleared when every other bus has acknowledged its closed doors, or has closed its own (src/doors.stet). src/recovery.stet follows a recovery from start to end. NOTES.md has the rules, and AGENTS.md says where code and tests go.

## What's proved

The proofs assume that the store's tables work. They say nothing of a call that panics, whose changes aren't saved. They take each student's starting group as given.

**Across the trip.** src/network.stet models any number of servers that run the real commands and the real exchange, where news may arrive at any time, any number of times or never. It assumes that no server loses what it has saved, even with `--recover`, that all have the same list of buses, and that news isn't altered. The real server is proved to record events only by the model's steps, to run commands only from a chaperone's connection, and to send only events that it has saved.

- While a bus is cleared, each offer from it or to it was accepted by the receiving chaperone or called off by both, even one that it never heard of.
- While a bus is cleared, each member of its group is signed in on it, or is excused by its own chaperone.
- Two servers with the same events and roster agree on every transfer and group, and on who is aboard, excused and due.
- No server has an event that its bus didn't make, and news that it already has changes nothing.
- Until an offer is answered, the offering bus still has the student aboard or due, and the offer is right about their group.
- An undo leaves its students aboard that bus, or excused by it, just as before the slip, whatever news has come since.

**On one server,** going by what it has heard:

- `leave` says `CLEARED` exactly when the doors are closed, every other bus has acknowledged that or was last known to be closed, no unsettled transfer or conflict involves the bus, and nobody is due on it. It must also have no dispute, no unsaved news, no recovery under way and no need of a fresh `close`. No other reply says `CLEARED`.
- The total and the number missing add up to the roster. A student is missing exactly when no bus has them, a conflict exactly when several do, and due exactly when they're a member who is neither aboard nor excused.
- A command that succeeds records the one event that was asked for, and one that the rules refuse changes nothing. One that they allow is only refused if the server is recovering or can't save it. For `accept`, `decline` and `cancel`, that assumes a student on the roster with just one open offer from that bus.
- Each event moves just the students that it's about. Only an `unload` or an acceptance changes a group, and nobody leaves one without being in another. Only a bus itself can excuse a student from it.
- Only the receiving bus answers an offer, and only the offering bus cancels it. An answer never changes, and nothing that's said afterward moves anyone.
- No save removes or alters an event.

**After a mishap,** only a part of each rule is proved.

| The rule | What's proved | What's only tested |
|-|-|-|
| Another trip or roster is ignored. | Fingerprints are compared before news is taken in. | The fingerprints tell them apart. |
| News only builds on shared events. | It's recorded only if the server has as many events as it follows, and then all of it is, or it's disputed. | Events that differ are noticed. |
| A dispute only ends on a fresh answer. | No other message is judged to be one, and one bus's dispute doesn't make another's answers stale. | The server acts on that judgment. |
| Lost events are recovered first. | News that shows a loss starts a recovery, unless it's disputed, and no news ends one. It waits for each bus until it has as many events as one of that bus's reports gave. | `--recover` or a poll starts one, it uses only fresh reports, and it ends. |
| A recovered bus has to close afresh. | Every command is refused during a recovery, and only a `close` after it lifts the hold. | The chaperone is told why. |
| Unsaved news prevents a clearance. | News that the server lacks goes in the inbox, and only leaves once the call that saves it has succeeded, or it's disputed. | The inbox keeps its books right, and that call saves it. |

Some things are also checked as the server runs. Every save is checked not to change or remove an event. News is refused if it skips a number, and stays unsaved if it answers an offer that the server doesn't have. The proofs rely on those two checks of news.

## What's only tested

- All the buses agree once messages get through, and a transfer alone never makes a student look missing or in conflict. Three servers are compared with an observer who sees everything, on a network that loses, repeats, reorders and cuts off news.
- What was saved survives, and an `unload` or an `undo` is all or nothing. The real server runs through simulated crashes, power cuts, disk faults and partitions.
- `leave` waits for news that's being saved, a save that fails is tried again, and a healthy disk never gives `ERR not_saved`.
- A dispute is saved before it's shown, outlasts a restart, and ends once the records agree.
- The roster, its groups and the commands are read correctly. Each query reads the state afresh, replies have the right words and numbers, and datagrams are sealed and checked.
- The built program works on a lossy network, through a recovery and a full disk, with 2,000 students and with 32 buses. slow/close_together.py, which `stet test` doesn't run, closes all 32 at once.

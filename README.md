# Bus headcount

On a school trip, each bus's chaperone runs a copy of this server. The copies talk over UDP, agree on who is aboard which bus, and hold a bus back until its transfers are settled. NOTES.md has the rules and the open questions.

## Running it

Build it with `stet build`. Every bus needs the same roster, trip name and secret key, and a `--peer` for each other bus. This runs two on one machine. On a real network, listen on `0.0.0.0:PORT`.

    printf 'id,name\ns1,Ann\ns2,Bo\n' > tmp/roster.csv
    export TRIP_KEY=$(openssl rand -hex 16)
    tmp/main --trip zoo --roster tmp/roster.csv --bus red --data tmp/red \
      --control 7101 --listen 127.0.0.1:7001 --peer blue=127.0.0.1:7002 &
    tmp/main --trip zoo --roster tmp/roster.csv --bus blue --data tmp/blue \
      --control 7102 --listen 127.0.0.1:7002 --peer red=127.0.0.1:7001 &

A chaperone connects to their own control port on 127.0.0.1, with a TCP client such as nc or telnet, and types commands. A reply begins with `OK`, `ERR`, `CLEARED` or `HOLD`, and ends with an empty line.

| Command | What it does |
|-|-|
| `in STUDENT`, `out STUDENT` | Signs a student in or out. `out` on the wrong bus ends a conflict |
| `offer STUDENT BUS` | Offers a student, who counts on this bus until the other accepts |
| `accept STUDENT BUS` | Takes the student that a bus has offered |
| `decline STUDENT BUS`, `cancel STUDENT` | Calls a transfer off. It takes both: the receiving bus declines and the offering bus cancels, in either order |
| `close`, `open` | Closes the doors, which a bus must do to be cleared, or opens them again |
| `leave` | Says whether this bus may leave, or why not |
| `count` | Gives the trip's total, any conflicts, and each bus's count and when it was last heard from |
| `aboard`, `missing`, `transfers`, `help` | Lists those |

    red>  in s1
    OK s1 (Ann) is aboard
    red>  offer s1 blue
    OK s1 (Ann) from red to blue: waiting for blue to accept or decline
    blue> leave
    HOLD blue may not leave
      the doors are open
      s1 (Ann) from red to blue: waiting for blue to accept or decline
    blue> accept s1 red
    OK s1 (Ann) from red to blue: completed
    blue> close
    OK the doors are closed, but ask leave before you go
    blue> leave
    CLEARED blue may leave with 1 aboard
      the trip has 1 of 2 aboard, 1 missing, 0 in conflict

## How it works

- **Messages** (src/exchange.stet). Whatever a bus does is a numbered event, which is saved before anyone hears of it. Four times a second, each server polls the others with how many events it has from each bus, and is sent what it lacks, including a third bus's events. So a lost message is asked for again, and a repeated or late one adds nothing. Datagrams are sealed with the trip's key.
- **Doors** (src/doors.stet). A bus can't tell a lost offer from no offer. So it's cleared only when every other bus has acknowledged its closed doors, or has closed its own. Either comes after all of that bus's offers, and stops it from making more.
- **Restarts.** A server reads its data folder, and catches up by polling. If the folder is lost, start it with an empty one. It fetches its own events back, and takes no commands until it has checked with every other bus.

## What's proved

These are about what one server does with the events that it has. They assume that the store's tables work.

- The total and the number missing add up to the roster, and a student is missing exactly when no bus has them. A student on two buses is among the conflicts.
- Only the receiving bus's event answers a transfer, and only the offering bus's cancels it. An answer never changes, and nothing that's said about the transfer afterward moves anyone.
- A bus is cleared only if each of its transfers that it knows of was accepted, or called off by both sides.
- No bus may make an offer to one that believes it has all of that bus's offers, provided that each server has heard only what the other once said. That the exchange provides this, and delivers the earlier offers first, is only tested.

## What's only tested

- Three buses, on a network that loses, repeats and reorders, are compared with an observer who sees everything. No bus is cleared with a transfer pending, a transfer never makes a student missing or in conflict, and all agree in the end.
- The real server runs through simulated crashes, power cuts, partitions and lost disks. The built program runs on a lossy network, and with 32 buses.
- Moving an accepted student, reading commands, wording replies and sealing datagrams.

That a saved event is never changed or removed is checked on every save.

// What a server is told when it starts.
import ./names { Bus }
import ./roster { Roster }

pub data Setup {
  bus: Bus,  // the one that this server speaks for
  roster: Roster,
}

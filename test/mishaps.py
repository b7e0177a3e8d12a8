#!/usr/bin/env python3
"""Loses a bus's folder, and fills its disk, on the built program and a bad network."""
import resource
import time

from trip import MAX_WAIT_SECONDS, trip, wait_until


def recover_a_conflict():
    students = [f"s{number}" for number in range(150)]
    with trip(["red", "blue", "green"], students, loss=0.3) as buses:
        red, blue, _ = buses
        for index, student in enumerate(students):
            buses[index // 50].tell(f"in {student}")
        red.tell("close")
        blue.ask_until("count", "OK 150 of 150")
        wait_until("blue hears of the closing", lambda: "doors closed" in blue.ask("count")[3])
        blue.tell("in s0")

        red.start_afresh(buses)
        deadline = time.monotonic() + MAX_WAIT_SECONDS
        while red.is_recovering():
            assert red.ask("leave")[0].startswith("HOLD") and time.monotonic() < deadline
        red.is_deaf = True
        red.tell("open")
        assert red.ask("count")[0] == "OK 150 of 150 aboard, 0 missing, 1 in conflict"


def full_disk():
    with trip(["red", "blue"], ["s1"], loss=0.3) as buses:
        red, blue = buses
        red.tell("in s1")
        red.tell("close")
        red.ask_until("leave", "CLEARED")
        limits = resource.prlimit(red.process.pid, resource.RLIMIT_FSIZE)
        resource.prlimit(red.process.pid, resource.RLIMIT_FSIZE, (0, limits[1]))
        blue.tell("in s1")
        red.ask_until("leave", "ERR not_saved")
        red.is_deaf = True
        time.sleep(1.5)  # Any late repeats arrive meanwhile.
        assert red.ask("leave")[0].startswith("ERR not_saved")
        resource.prlimit(red.process.pid, resource.RLIMIT_FSIZE, limits)
        red.ask_until("leave", "HOLD")


if __name__ == "__main__":
    recover_a_conflict()
    full_disk()

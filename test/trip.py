#!/usr/bin/env python3
"""Runs whole trips on the built program: three on a bad network, and one at the largest sizes."""
import contextlib
import heapq
import os
import random
import select
import shutil
import socket
import subprocess
import threading
import time

HOST = "127.0.0.1"
MAX_DATAGRAM_SIZE = 1400
MAX_WAIT_SECONDS = 60


def udp_socket():
    opened = socket.socket(type=socket.SOCK_DGRAM)
    opened.bind((HOST, 0))
    return opened


def port_of(opened):
    return opened.getsockname()[1]


def wait_until(what, condition):
    deadline = time.monotonic() + MAX_WAIT_SECONDS
    while not condition():
        assert time.monotonic() < deadline, f"gave up waiting until {what}"
        time.sleep(0.05)


class Bus:
    def __init__(self, name):
        self.name = name
        self.process = None
        self.is_deaf = False  # If so, what the other buses send it is lost.
        self.relay = udp_socket()  # The other buses send here.
        self.reserved = udp_socket()  # This keeps the server's port free until it starts.
        self.port = port_of(self.reserved)

    def start(self, buses, *options):
        command = [os.environ["PROGRAM"], "--trip", "zoo", "--bus", self.name]
        command += ["--roster", "roster.csv", "--data", self.name]
        command += ["--control", "0", "--listen", f"{HOST}:{self.port}", *options]
        for other in buses:
            if other is not self:
                command += ["--peer", f"{other.name}={HOST}:{port_of(other.relay)}"]
        self.reserved.close()
        environment = dict(os.environ, TRIP_KEY="a key for this test only", BACKUP_SENT="none")
        self.process = subprocess.Popen(command, stdout=subprocess.PIPE, env=environment)
        control_port = int(self.process.stdout.readline().split()[-1])
        self.control = socket.create_connection((HOST, control_port), timeout=60).makefile("rw")

    def kill(self):
        self.process.kill()
        self.process.wait()

    def start_afresh(self, buses):
        self.kill()
        shutil.rmtree(self.name)
        self.start(buses, "--recover")

    def ask(self, line):
        print(line, file=self.control, flush=True)
        return list(iter(lambda: self.control.readline().strip(), ""))

    def tell(self, line):
        reply = self.ask(line)
        assert reply[0].startswith("OK"), (self.name, line, reply)

    def is_recovering(self):
        """A recovering server refuses every command. Any other has no such student."""
        return self.ask("in nobody")[0].startswith("ERR recovering")

    def ask_until(self, line, start):
        wait_until(f"{self.name} says {start} to {line}", lambda: self.ask(line)[0].startswith(start))


def relay(buses, loss, sizes, stop):
    """Loses that share of datagrams, and repeats, delays and garbles as many of the rest."""
    rng = random.Random(1)
    owners = {bus.relay: bus for bus in buses}
    queue = []
    while not stop.is_set():
        for ready in select.select(list(owners), [], [], 0.01)[0]:
            datagram = ready.recv(65536)
            sizes.add(len(datagram))
            bus = owners[ready]
            if bus.is_deaf or rng.random() < loss:
                continue
            heapq.heappush(queue, (0, bus.port, datagram))
            if rng.random() < loss:
                for extra in (datagram, rng.randbytes(rng.randrange(2000))):
                    heapq.heappush(queue, (time.monotonic() + rng.random(), bus.port, extra))
        while queue and queue[0][0] <= time.monotonic():
            _, port, datagram = heapq.heappop(queue)
            buses[0].relay.sendto(datagram, (HOST, port))


@contextlib.contextmanager
def trip(names, students, loss, home=None):
    heading, cell = (",bus", f",{home}") if home else ("", "")
    with open("roster.csv", "w") as roster:
        roster.write(f"id,name{heading}\n")
        roster.writelines(f"{student},Someone{cell}\n" for student in students)
    buses, sizes, stop = [Bus(name) for name in names], set(), threading.Event()
    network = threading.Thread(target=relay, args=(buses, loss, sizes, stop))
    network.start()
    try:
        for bus in buses:
            bus.start(buses)
        yield buses
        assert max(sizes.copy()) <= MAX_DATAGRAM_SIZE
        for bus in buses:
            bus.process.terminate()
        assert all(bus.process.wait(10) == 0 for bus in buses)
        for bus in buses:
            shutil.rmtree(bus.name)  # The next trip may have a bus of the same name.
    finally:
        stop.set()
        network.join()
        for bus in buses:
            if bus.process:
                bus.process.kill()


def bad_network():
    students = [f"s{number}" for number in range(150)]
    with trip(["red", "blue", "green"], students, loss=0.3) as buses:
        red, blue, green = buses
        for index, student in enumerate(students):
            buses[index % 3].tell(f"in {student}")
        green.tell("in s1")
        red.ask_until("count", "OK 150 of 150 aboard, 0 missing, 1 in conflict")
        green.tell("out s1")

        red.tell("offer s0 blue")
        red.kill()
        red.start(buses)
        assert red.ask("close")[0].startswith("ERR unsettled")
        blue.ask_until("accept s0 red", "OK")

        for bus in buses:
            bus.ask_until("close", "OK")
        for bus, aboard in zip(buses, [49, 51, 50]):
            bus.ask_until("leave", f"CLEARED {bus.name} may leave with {aboard} aboard")


def stop_out_of_range(size):
    students = [f"s{number}" for number in range(size)]
    with trip(["red", "blue"], students, loss=0.3) as buses:
        red, blue = buses
        for student in students:
            red.tell(f"in {student}")
        red.is_deaf = blue.is_deaf = True
        assert red.ask("unload") == [f"OK {size} got off, {size} due on red"]
        assert red.ask("unload") == [f"OK 0 got off, {size} due on red"]
        red.is_deaf = blue.is_deaf = False
        wait_until(
            "blue hears of the stop",
            lambda: blue.ask("count")[2].startswith(f"red: 0 aboard, {size} due"),
        )

        for student in students[:-1]:
            red.tell(f"in {student}")
        red.tell("close")
        held = ["HOLD red may not leave", f"{students[-1]} (Someone) is due on this bus"]
        wait_until("red waits for just one student", lambda: red.ask("leave") == held)


def undo_out_of_range(size):
    students = [f"s{number}" for number in range(size)]
    with trip(["red", "blue"], students, loss=0.3, home="red") as buses:
        red, blue = buses
        for student in students[:-1]:
            red.tell(f"in {student}")
        red.is_deaf = blue.is_deaf = True
        red.tell("unload")
        assert red.ask("undo") == [f"OK undone: unload, {size - 1} back aboard"]
        red.tell(f"in {students[-1]}")
        red.is_deaf = blue.is_deaf = False
        blue.ask_until("count", f"OK {size} of {size} aboard, 0 missing, 0 in conflict")


def most_buses_with_longest_names(close_together):
    students = [f"{number:064}" for number in range(32 * 20)]
    with trip([f"{number:032}" for number in range(32)], students, loss=0) as buses:
        for index, student in enumerate(students):
            buses[index % 32].tell(f"in {student}")
        buses[0].tell(f"offer {students[0]} {buses[1].name}")
        buses[1].ask_until(f"accept {students[0]} {buses[0].name}", "OK")
        for bus in buses:
            bus.ask_until("close", "OK")
            if not close_together:
                bus.ask_until("leave", "CLEARED")
        for bus in buses:
            bus.ask_until("leave", "CLEARED")
            assert bus.ask("missing") == ["OK 0 missing"]
        dispute_with_all(buses[0], buses)


def dispute_with_all(bus, buses):
    """The bus loses its folder and carries on, and is then killed while it's held."""
    def disputes():
        return sorted(line for line in bus.ask("leave") if "has a different record" in line)

    bus.is_deaf = True
    bus.kill()
    shutil.rmtree(bus.name)
    bus.start(buses)
    bus.tell("close")
    bus.is_deaf = False
    wait_until("every other bus is disputed", lambda: len(disputes()) == len(buses) - 1)
    shown = disputes()
    bus.is_deaf = True
    bus.kill()
    bus.start(buses)
    assert disputes() == shown


if __name__ == "__main__":
    bad_network()
    stop_out_of_range(2000)
    undo_out_of_range(2000)
    most_buses_with_longest_names(close_together=False)

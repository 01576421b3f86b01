#!/usr/bin/env python3
"""Measures what a million deleted messages cost, and checks that they stay deleted.

Run it in an empty folder, with the built server in PROGRAM and two free ports from PORT on.
"""
import os
import sys

sys.path.insert(0, os.path.join(os.path.dirname(os.path.abspath(__file__)), "..", "test"))
from offices import PORT, Office, id_of, timed

COUNT = 1_000_000


def print_memory(when, *offices):
    for office in offices:
        with open(f"/proc/{office.process.pid}/status") as status:
            sizes = dict(line.split()[:2] for line in status if line.startswith("Vm"))
        now, peak = (int(sizes[name]) >> 10 for name in ("VmRSS:", "VmHWM:"))
        print(f"{office.name} {when}: {now} MB, and {peak} MB at most", flush=True)


def fill_and_delete(office):
    """The office shows each message first, since CHANGES only has to remember those."""
    for first in range(0, COUNT, 50_000):
        bodies = [b"%d" % i for i in range(first, first + 50_000)]
        office.fill(bodies, folder=f"from-{first}")
        office.fill([], deleted=[id_of(body) for body in bodies])


def restart_and_exchange(what, north, south):
    for office in (north, south):
        office.kill()
    timed("starting south", south.start)
    print_memory("at rest", south)

    north.start()
    print_memory("at rest", north)
    north.kill()

    north.start(peer=south)
    assert timed(what, lambda: north.log_in().listing("SYNC")) == []
    print_memory("afterwards", north, south)
    assert timed("the next exchange", lambda: north.log_in().listing("SYNC")) == []
    for office in (north, south):
        assert office.log_in().deliver("inbox", b"7") == "ERR deleted"


def main():
    with Office("north", PORT) as north, Office("south", PORT + 1) as south:
        north.start()
        timed("filling north", lambda: fill_and_delete(north))
        restart_and_exchange("the first exchange with an empty office", north, south)
        restart_and_exchange("the first exchange after a restart", north, south)
        south.log_in().expect_delivered("inbox", b"owls", 1)


main()

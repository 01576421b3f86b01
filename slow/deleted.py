#!/usr/bin/env python3
"""Measures what a million deleted messages cost, and checks that they stay deleted.

Run it in an empty folder, with the built server in PROGRAM and two free ports from PORT on.
"""
import os
import sys

sys.path.insert(0, os.path.join(os.path.dirname(os.path.abspath(__file__)), "..", "test"))
from offices import PORT, Office, id_of, timed

COUNT = 1_000_000


def print_memory(when, *offices):
    for office in offices:
        with open(f"/proc/{office.process.pid}/status") as status:
            sizes = dict(line.split()[:2] for line in status if line.startswith("Vm"))
        now, peak = (int(sizes[name]) >> 10 for name in ("VmRSS:", "VmHWM:"))
        print(f"{office.name} {when}: {now} MB, and {peak} MB at most", flush=True)


def restart_and_exchange(what, north, south):
    for office in (north, south):
        office.kill()
    timed("starting south", south.start)
    print_memory("at rest", south)

    north.start(peer=south)
    assert timed(what, lambda: north.log_in().listing("SYNC")) == []
    print_memory("afterwards", north, south)
    assert timed("the next exchange", lambda: north.log_in().listing("SYNC")) == []
    for office in (north, south):
        assert office.log_in().ask("DELIVER inbox 1", b"7") == "ERR deleted"


def main():
    with Office("north", PORT) as north, Office("south", PORT + 1) as south:
        north.start()
        ids = [id_of(b"%d" % i) for i in range(COUNT)]
        timed("filling north", lambda: north.fill([], deleted=ids))
        restart_and_exchange("the first exchange with an empty office", north, south)
        restart_and_exchange("the first exchange after a restart", north, south)
        assert south.log_in().ask("DELIVER inbox 4", b"owls") == f"OK inbox 1 {id_of(b'owls')}"


main()

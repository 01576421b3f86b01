#!/usr/bin/env python3
"""Mail programs use a built server while it tries exchanges that don't fit in its memory.

With --largest, it has 256 MB, which takes longer.
"""
import sys
import threading
from concurrent.futures import ThreadPoolExecutor
from contextlib import contextmanager

from offices import PORT, Office, timed

SCALE = 4 if sys.argv[1:] == ["--largest"] else 1
MEMORY = SCALE * (64 << 20)


def list_inbox(client):
    assert len(client.listing("LIST inbox")) == 1000


@contextmanager
def in_use(office, requests):
    """Meanwhile, each of these is done over and over, on one connection of its own."""
    done = threading.Event()

    def repeat(request, client):
        while not done.is_set():
            request(client)

    with ThreadPoolExecutor(len(requests)) as pool:
        programs = [pool.submit(repeat, request, office.log_in()) for request in requests]
        try:
            yield
        finally:
            done.set()
        for program in programs:
            program.result()


def check_listing():
    with Office("north", PORT, MEMORY) as north, Office("south", PORT + 1) as south:
        north.start()
        north.fill([b"north %d" % i for i in range(1000)])
        north.kill()
        south.start()
        south.fill([b"south %d" % i for i in range(SCALE * 37_500)])
        north.start(peer=south)
        with in_use(north, [list_inbox] * 8):
            for _ in range(2 + 2 * SCALE):
                assert north.log_in().ask("SYNC") == "ERR peer"


def main():
    timed("listing the inbox", check_listing)


main()

#!/usr/bin/env python3
"""Mail programs use a built server while it tries exchanges that don't fit in its memory.

With --largest, it has 256 MB, which takes longer.
"""
import itertools
import socket
import sys
import threading
import time
from concurrent.futures import ThreadPoolExecutor
from contextlib import contextmanager, suppress

from offices import BATCH_HEADING, PORT, Office, answer_as_peer, delivery, id_of, timed, too_many

SCALE = 4 if sys.argv[1:] == ["--largest"] else 1
MEMORY = SCALE * (64 << 20)


def expect_reply(client, start, request, body=b""):
    reply = client.ask(request, body)
    assert reply.startswith(start), f"{request} gave {reply}"


def list_inbox(client):
    assert len(client.listing("LIST inbox")) == 1000


@contextmanager
def in_use(office, requests):
    """Meanwhile, each of these is done over and over, on one connection of its own."""
    done = threading.Event()

    def repeat(request, client):
        while not done.is_set():
            request(client)

    with ThreadPoolExecutor(len(requests)) as pool:
        programs = [pool.submit(repeat, request, office.log_in()) for request in requests]
        try:
            yield
        finally:
            done.set()
        for program in programs:
            program.result()


def check_listing():
    with Office("north", PORT, MEMORY) as north, Office("south", PORT + 1) as south:
        north.start()
        north.fill([b"north %d" % i for i in range(1000)])
        north.kill()
        south.start()
        south.fill([b"south %d" % i for i in range(SCALE * 37_500)])
        north.start(peer=south)
        with in_use(north, [list_inbox] * 8):
            for _ in range(2 + 2 * SCALE):
                assert north.log_in().ask("SYNC") == "ERR peer"


def every_request(body):
    count = itertools.count()

    def follow(client):
        expect_reply(client, "OK 1000 ", "CHANGES 0")
        assert all(client.line().startswith("MESSAGE ") for _ in range(1000))

    def fetch(client):
        assert client.fetch(id_of(body)) == body

    def write(client):
        new = b"%d" % next(count) + body
        expect_reply(client, "OK new ", *delivery("new", new))
        for request in "FLAG {} seen", "MOVE {} old", "DELETE {}", "REMOVE old":
            expect_reply(client, "OK", request.format(id_of(new)))
        assert len(client.listing("FOLDERS")) >= 2
        time.sleep(0.05)

    return [list_inbox, list_inbox, follow, fetch, write]


def check_every_request(callers, count=0, size=0, folder="theirs", deleted=0, deleted_here=0):
    """Wherever an exchange runs out of memory, or if it only just fits, mail programs are served."""
    north, south = Office("north", PORT), Office("south", PORT + 1)
    offices, body = {"north": north, "south": south}, b"x" * 200_000

    def ids(count):
        return [id_of(b"deleted %d" % i) for i in range(SCALE * count)]

    with north, south:
        north.start()
        north.fill([body] + [b"north %d" % i for i in range(999)], deleted=ids(deleted_here))
        north.stop()
        south.start()
        bodies = [(b"south %d" % i).ljust(size) for i in range(SCALE * count)]
        south.fill(bodies, folder, ids(deleted))
        north.memory = MEMORY
        north.start(peer=south if "north" in callers else None)
        with in_use(north, every_request(body)):
            if "south" in callers:
                south.kill()
                south.start(peer=north)
            with ThreadPoolExecutor() as pool:
                replies = list(pool.map(lambda name: offices[name].log_in().ask("SYNC"), callers))
    assert all(reply == "ERR peer" or reply.startswith("OK ") for reply in replies), replies
    return replies


def flood(peer, opening, line):
    """Sends a list that's too long for the office's memory, until the office hangs up."""
    with suppress(ConnectionError):
        peer.sendall(opening.encode())
        for i in range(too_many(64_000, MEMORY)):
            peer.sendall("".join(line.format(f"{i:061x}{j:03}") for j in range(1000)).encode())


def check_floods():
    """Whoever starts an exchange, one that's too large ends by itself, and mail goes on."""
    north, south = Office("north", PORT, MEMORY), Office("south", PORT + 1)
    heading = BATCH_HEADING + "\n"
    batches = [(heading, "FOLDER {} 2\n"), (heading, "DELETED {}\n")]
    answers = [("", "RENUMBER caller {} inbox 1 2\n")] + [("END\n" + h, l) for h, l in batches]

    def expect_service():
        client.expect_delivered("inbox", b"owls", 1)

    with socket.create_server(("127.0.0.1", south.port)) as listening:
        listening.settimeout(60)
        for opening, line in answers:
            with north:
                north.start(peer=south)
                client = north.log_in()
                with listening.accept()[0] as periodic_call:
                    answer_as_peer(periodic_call)
                    flood(periodic_call, "END\n" + opening, line)
                    expect_service()

                client.socket.sendall(b"SYNC\n")
                with listening.accept()[0] as requested_call:
                    answer_as_peer(requested_call)
                    flood(requested_call, "END\n" + opening, line)
                    assert client.line() == "ERR peer"
                    expect_service()

    with north:
        north.start()
        client = north.log_in()
        for opening, line in batches:
            peer = north.call_as_peer()
            flood(peer.socket, opening, line)
            expect_service()


def main():
    timed("refusing floods", check_floods)
    timed("listing the inbox", check_listing)
    assert check_every_request(["north"], count=8_000)[0].startswith("OK "), "this one fits"
    both = ["north", "south"]
    for case in [
        dict(callers=["south"], count=15_000),
        dict(callers=["north"], count=19_000),
        dict(callers=both, count=25_000),
        dict(callers=["south"], count=12_000, folder="x" * 255),
        dict(callers=both, deleted=60_000),
        dict(callers=both, deleted=200_000),
        dict(callers=["north"], deleted_here=150_000),
        dict(callers=both, count=2, size=9 << 20),
    ]:
        print(timed(str(case)[:80], lambda: check_every_request(**case)))


main()

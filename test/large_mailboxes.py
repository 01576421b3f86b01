#!/usr/bin/env python3
"""Runs two built servers against each other, at sizes that a simulation can't show.

The test runner sets PROGRAM and PORT. With --quota, it fills both offices to their quota instead.
"""
import os
import sys
from concurrent.futures import ThreadPoolExecutor

from offices import MAX_MESSAGE_SIZE, PORT, QUOTA, Office, id_of, timed

AT_QUOTA = sys.argv[1:] == ["--quota"]
COUNT = QUOTA if AT_QUOTA else 10_000


def check_collisions(north, south):
    """Every one of the offices' numbers collides."""
    mail = {o: [f"{o.name} pitch {i}".encode() for i in range(COUNT)] for o in (north, south)}
    for office, bodies in mail.items():
        office.start()
        timed(f"filling {office.name}", lambda: office.fill(bodies))

    north.kill()
    timed("restarting", lambda: north.start(peer=south))
    timed("the first exchange", lambda: north.log_in().listing("SYNC"))
    inbox = north.inbox()
    assert south.inbox() == inbox
    assert [number for number, _ in inbox] == list(range(COUNT + 1, 3 * COUNT + 1))
    for bodies in mail.values():
        ids = [id_of(body) for body in bodies]
        own = set(ids)
        assert [id for _, id in inbox if id in own] == ids, "mail was lost or reordered"

    assert timed("the second exchange", lambda: north.log_in().listing("SYNC")) == []
    south.kill()
    south.start()
    assert timed("an exchange after a restart", lambda: north.log_in().listing("SYNC")) == []
    assert north.inbox() == inbox and south.inbox() == inbox


def check_large_messages(north, south):
    bodies = [os.urandom(MAX_MESSAGE_SIZE) for _ in range(3)]
    client = north.log_in()
    for i, body in enumerate(bodies):
        client.expect_delivered("large", body, i + 1)
    timed("exchanging the largest messages", lambda: client.listing("SYNC"))

    south.kill()
    south.start()
    reader = south.log_in()
    for i, body in enumerate(bodies):
        assert reader.fetch(f"large {i + 1}") == body
    assert client.ask(f"DELIVER large {MAX_MESSAGE_SIZE + 1}") == "ERR bad"


def check_busy_offices(north, south):
    """Mail arrives at both offices while exchanges run."""

    def deliver(worker):
        office = (north, south)[worker % 2]
        client, seen = office.log_in(), []
        for i in range(20):
            body = f"rush {worker} {i}".encode()
            _, _, number, id = client.deliver("rush", body).split()
            seen.append((number, id))
            if office is north and i % 5 == 0:
                client.listing("SYNC")
        return seen

    with ThreadPoolExecutor(20) as pool:
        seen = [pair for pairs in pool.map(deliver, range(20)) for pair in pairs]

    north.log_in().listing("SYNC")
    listing = north.log_in().listing("LIST rush")
    assert south.log_in().listing("LIST rush") == listing
    now = dict(line.split() for line in listing)
    assert sorted(now.values()) == sorted(id for _, id in seen)
    assert all(now.get(number, id) == id for number, id in seen), "a number changed its meaning"


def check_quota(office):
    """Only undeleted messages count toward the quota, which stops mail programs and not the peer."""

    def deliver(body):
        return office.log_in().deliver("inbox", body)

    office.start()
    office.fill([b"%d" % i for i in range(QUOTA)])
    assert deliver(b"owls") == "ERR full"
    assert office.log_in().ask("DELETE inbox 1") == "OK"
    accepted = f"OK inbox {QUOTA + 1} {id_of(b'owls')}"
    assert deliver(b"owls") == accepted
    assert deliver(b"eels") == "ERR full"
    assert deliver(b"owls") == accepted, "a retry should still be answered"
    assert deliver(b"0") == "ERR deleted"

    office.kill()
    office.start()
    assert deliver(b"eels") == "ERR full"
    office.fill([b"eels"], folder="yes")
    assert deliver(b"eels") == f"OK yes 1 {id_of(b'eels')}"


def check_emptied(office):
    """However much mail has been deleted, an empty mailbox takes more."""
    office.start()
    office.fill([], deleted=[id_of(b"%d" % i) for i in range(QUOTA)])
    client = office.log_in()
    client.expect_delivered("inbox", b"owls", 1)
    assert client.deliver("inbox", b"0") == "ERR deleted"


def main():
    north, south = Office("north", PORT), Office("south", PORT + 1)
    with Office("emptied", PORT + 2) as emptied:
        timed("emptying a mailbox", lambda: check_emptied(emptied))
    with Office("crowded", PORT + 2) as crowded:
        timed("reaching the quota", lambda: check_quota(crowded))

    try:
        check_collisions(north, south)
        if AT_QUOTA:
            assert north.log_in().deliver("inbox", b"owls") == "ERR full"
        else:
            check_large_messages(north, south)
            timed("deliveries during exchanges", lambda: check_busy_offices(north, south))
        for office in (north, south):
            office.stop()
    finally:
        for office in (north, south):
            office.kill()


main()

#!/usr/bin/env python3
"""Runs built servers that have less memory than mail, which a simulation can't show."""
import os
import time
from concurrent.futures import ThreadPoolExecutor

from offices import MAX_MESSAGE_SIZE, PORT, Office, id_of, timed

MEMORY = 256 << 20
MAIL_SIZE = 300 << 20
CROWD = MAIL_SIZE // MAX_MESSAGE_SIZE


def small_offices():
    return Office("north", PORT, MEMORY), Office("south", PORT + 1, MEMORY)


def deliver_mail(client, size):
    """Delivers more mail than fits in memory, and returns how many messages that took."""
    count, filler = MAIL_SIZE // size, os.urandom(size - 8)
    for i in range(count):
        assert client.ask(f"DELIVER inbox {size}", b"%08d" % i + filler).startswith("OK ")
    return count


def check_every_change(size, caller_is_north):
    """Whatever is done to all of north's mail, one exchange brings south into agreement."""
    north, south = small_offices()
    caller, answerer = (north, south) if caller_is_north else (south, north)

    def exchange(folders):
        caller.log_in().listing("SYNC")
        assert [office.log_in().listing("FOLDERS") for office in (north, south)] == [folders] * 2
        assert north.inbox() == south.inbox()

    def to_all_mail(request):
        client = north.log_in()
        for number, _ in north.inbox():
            assert client.ask(request.format(number)).startswith("OK")

    with north, south:
        answerer.start()
        caller.start(peer=answerer)
        count = deliver_mail(north.log_in(), size)
        exchange([f"inbox {count} {count + 1}"])

        to_all_mail("FLAG inbox {} seen")
        exchange([f"inbox {count} {count + 1}"])

        # Every message leaves and comes back, so south has to renumber them all.
        to_all_mail("MOVE inbox {} yes")
        client = north.log_in()
        for number in range(1, count + 1):
            assert client.ask(f"MOVE yes {number} inbox").startswith("OK")
        moved = [f"inbox {count} {2 * count + 1}", f"yes 0 {count + 1}"]
        exchange(moved)

        answerer.kill()
        answerer.start()
        exchange(moved)

        to_all_mail("DELETE inbox {}")
        exchange([f"inbox 0 {2 * count + 1}", f"yes 0 {count + 1}"])


def check_crowd():
    """Many mail programs ask for the largest message at once, and are slow to read it."""
    body = os.urandom(MAX_MESSAGE_SIZE)

    def fetch(client):
        size = client.size_of_reply("FETCH inbox 1")
        time.sleep(0.2)
        assert client.input.read(size) == body

    with Office("north", PORT, MEMORY) as north:
        north.start()
        assert north.log_in().ask(f"DELIVER inbox {len(body)}", body) == f"OK inbox 1 {id_of(body)}"
        with ThreadPoolExecutor(CROWD) as pool:
            list(pool.map(fetch, [north.log_in() for _ in range(CROWD)]))


def main():
    timed("changing the largest messages", lambda: check_every_change(MAX_MESSAGE_SIZE, True))
    timed("changing many messages", lambda: check_every_change(200_000, False))
    timed("serving a crowd", check_crowd)


main()

#!/usr/bin/env python3
"""Runs built servers that have less memory than mail, which a simulation can't show.

With --largest, the mail that's exchanged is made of the largest messages, which takes longer.
"""
import os
import sys
import time
from concurrent.futures import ThreadPoolExecutor

from offices import (
    MAX_MESSAGE_SIZE, PORT, Office, empty_folder_lines, id_of, longest_names, timed, too_many,
)

LARGEST = sys.argv[1:] == ["--largest"]

# The store makes five copies of a body as it saves it, so the largest ones need this much.
MEMORY = 512 << 20
LITTLE_MEMORY = 64 << 20


def deliver_mail(client, size, count):
    filler = os.urandom(size - 8)
    for i in range(count):
        assert client.deliver("inbox", b"%08d" % i + filler).startswith("OK ")


def check_every_change(size, memory, caller_is_north):
    """Whatever is done to all of north's mail, one exchange brings south into agreement."""
    north, south = Office("north", PORT, memory), Office("south", PORT + 1, memory)
    count = too_many(size, memory)
    caller, answerer = (north, south) if caller_is_north else (south, north)

    def exchange(folders):
        caller.log_in().listing("SYNC")
        assert [office.log_in().listing("FOLDERS") for office in (north, south)] == [folders] * 2
        assert north.inbox() == south.inbox()

    def to_all_mail(request):
        client = north.log_in()
        for number, _ in north.inbox():
            assert client.ask(request.format(number)).startswith("OK")

    with north, south:
        answerer.start()
        caller.start(peer=answerer)
        deliver_mail(north.log_in(), size, count)
        exchange([f"inbox {count} {count + 1}"])

        to_all_mail("FLAG inbox {} seen")
        exchange([f"inbox {count} {count + 1}"])

        # Every message leaves and comes back, so south has to renumber them all.
        to_all_mail("MOVE inbox {} yes")
        client = north.log_in()
        for number in range(1, count + 1):
            assert client.ask(f"MOVE yes {number} inbox").startswith("OK")
        moved = [f"inbox {count} {2 * count + 1}", f"yes 0 {count + 1}"]
        exchange(moved)

        answerer.kill()
        answerer.start()
        exchange(moved)

        to_all_mail("DELETE inbox {}")
        exchange([f"inbox 0 {2 * count + 1}", f"yes 0 {count + 1}"])


def check_crowds():
    """However many ask for the largest replies at once, each is served in turn."""
    north, body = Office("north", PORT, MEMORY), os.urandom(MAX_MESSAGE_SIZE)
    id = id_of(body)

    def receive_slowly(connection, request):
        assert connection.ask(request).split()[1] == str(len(body))
        time.sleep(0.5)
        assert connection.input.read(len(body)) == body

    def fetch():
        receive_slowly(north.log_in(), "FETCH inbox 1")

    def want():
        peer = north.call_as_peer()
        peer.have_merged([])
        peer.until_end()
        receive_slowly(peer, f"WANT {id}\nEND")

    def list_folders():
        client = north.log_in()
        count = client.size_of_reply("FOLDERS")
        time.sleep(0.2)
        assert [client.line() for _ in range(count)] == [f"{name} 0 2" for name in names]

    def crowd(size, kinds):
        with ThreadPoolExecutor(size) as pool:
            list(pool.map(lambda i: kinds[i % len(kinds)](), range(size)))

    with north:
        north.start()
        north.log_in().expect_delivered("inbox", body, 1)
        for kinds in [fetch], [want], [fetch, want]:
            crowd(2 * too_many(len(body), MEMORY), kinds)

    with Office("north", PORT, LITTLE_MEMORY) as north:
        north.start()
        names = longest_names(10_000)
        peer = north.call_as_peer()
        peer.have_merged(empty_folder_lines(names))
        crowd(too_many(sum(map(len, names)), LITTLE_MEMORY), [list_folders])


def main():
    size, memory = (MAX_MESSAGE_SIZE, MEMORY) if LARGEST else (400_000, LITTLE_MEMORY)
    timed("changing the caller's mail", lambda: check_every_change(size, memory, True))
    timed("changing the answerer's mail", lambda: check_every_change(size, memory, False))
    timed("serving crowds", check_crowds)


main()

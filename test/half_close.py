#!/usr/bin/env python3
"""Mail programs close their sending sides, as a script does, at built servers that are short of
memory. A simulation has no memory limit, so it can't show this."""
import os
import socket
import time
from concurrent.futures import ThreadPoolExecutor

from offices import (
    MAX_MESSAGE_SIZE, PORT, Office, delivery, empty_folder_lines, id_of, longest_names, timed,
)


def pipe_in(office, request, body=b"", closes=True):
    client = office.log_in()
    client.socket.sendall(request.encode() + b"\n" + body)
    if closes:
        client.socket.shutdown(socket.SHUT_WR)
    return client


def at_once(count, work):
    with ThreadPoolExecutor(count) as pool:
        return list(pool.map(work, range(count)))


def check_largest_fetches(office):
    body = os.urandom(MAX_MESSAGE_SIZE)
    office.log_in().expect_delivered("inbox", body, 1)

    def fetch(_):
        client = pipe_in(office, "FETCH inbox 1")
        heading = client.line()
        time.sleep(0.5)
        return heading, client.input.read() == body

    replies = at_once(40, fetch)
    assert replies == [(f"OK {len(body)}", True)] * 40, replies


def check_every_request(office):
    """Whatever they ask for while others fill the memory, those that close get the usual reply."""
    folder, large = "x" * 255, os.urandom(3 << 20)
    office.fill([b"%d" % i for i in range(1000)], folder=folder)
    office.take_batch(empty_folder_lines(longest_names(5000)))
    office.log_in().expect_delivered("inbox", large, 1)

    def ask(request, body, closes):
        """The bad line ends the reply."""
        client = pipe_in(office, request, body + b"BYE\n", closes)
        heading = client.line()
        time.sleep(0.1)
        return heading[:8], id_of(client.input.read())

    differing = []
    for request, body in [
        ("FOLDERS", b""),
        (f"LIST {folder}", b""),
        ("FETCH inbox 1", b""),
        ("CHANGES 0", b""),
        ("CHANGES 0 240", b""),
        delivery("inbox", large),
        delivery("inbox", large[:150_000]),
        (f"MOVE {folder} 1 {folder}", b""),
        (f"UNFLAG {folder} 1 seen", b""),
        (f"DELETE {folder} 1001", b""),
        ("REMOVE inbox", b""),
        ("SYNC", b""),
    ]:
        alone = ask(request, body, closes=False)
        crowd = [("FETCH inbox 1", b"", False)] * 15
        askers = [(request, body, True), (request, body, False)] * 20
        replies = set(at_once(55, lambda i: ask(*(crowd + askers)[i]))[15:])
        if replies != {alone}:
            differing.append((request[:20], replies))
    assert differing == [], differing


def check_turns(office):
    """A program that has closed is served ahead of those that ask later, however many they are."""
    body = os.urandom(4 << 20)
    office.log_in().expect_delivered("inbox", body, 1)
    served, crowd_size = [], 20

    def fetch(closes=False):
        client = pipe_in(office, "FETCH inbox 1", closes=closes)
        assert client.line() == f"OK {len(body)}"
        served.append(closes)
        time.sleep(0.1)
        assert client.input.read(len(body)) == body

    def deliver():
        line, _ = delivery("inbox", body)
        client = pipe_in(office, line, body[:-1], closes=False)
        time.sleep(0.1)
        client.socket.sendall(body[-1:])
        assert client.line().startswith("OK inbox 1 ")
        served.append(False)

    def take_part(i, request):
        if i < crowd_size:
            for _ in range(5):
                request()
        else:
            time.sleep(0.3)
            before = len(served)
            fetch(closes=True)
            assert served.index(True) - before < 2 * crowd_size, request.__name__

    for request in fetch, deliver:
        served.clear()
        at_once(crowd_size + 1, lambda i: take_part(i, request))


def check_shutdown(office):
    """Programs that left while they waited for memory don't hold up a shutdown."""
    body = os.urandom(4 << 20)
    office.log_in().expect_delivered("inbox", body, 1)
    clients = [pipe_in(office, "FETCH inbox 1") for _ in range(200)]
    time.sleep(0.5)
    for client in clients:
        client.input.close()
        client.socket.close()
    began = time.monotonic()
    office.process.terminate()
    assert office.process.wait(30) == 0 and time.monotonic() - began < 2


def main():
    for check, memory in [
        (check_largest_fetches, 1 << 30),
        (check_every_request, 64 << 20),
        (check_turns, 64 << 20),
        (check_shutdown, 64 << 20),
    ]:
        with Office("south", PORT, memory) as office:
            office.start()
            timed(check.__name__, lambda: check(office))


main()

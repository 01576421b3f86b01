#!/usr/bin/env python3
"""Mail programs close their sending sides, as a script does, at built servers that are short of
memory. A simulation has no memory limit, so it can't show this."""
import os
import socket
import time
from concurrent.futures import ThreadPoolExecutor

from offices import MAX_MESSAGE_SIZE, PORT, Office, id_of, timed


def pipe_in(office, request, body=b"", closes=True):
    client = office.log_in()
    client.socket.sendall(request.encode() + b"\n" + body)
    if closes:
        client.socket.shutdown(socket.SHUT_WR)
    return client


def at_once(count, work):
    with ThreadPoolExecutor(count) as pool:
        return list(pool.map(work, range(count)))


def check_largest_fetches(office):
    body = os.urandom(MAX_MESSAGE_SIZE)
    assert office.log_in().ask(f"DELIVER inbox {len(body)}", body) == f"OK inbox 1 {id_of(body)}"

    def fetch(_):
        client = pipe_in(office, "FETCH inbox 1")
        heading = client.line()
        time.sleep(0.5)
        return heading, client.input.read() == body

    replies = at_once(40, fetch)
    assert replies == [(f"OK {len(body)}", True)] * 40, replies


def main():
    for check, memory in [
        (check_largest_fetches, 1 << 30),
    ]:
        with Office("south", PORT, memory) as office:
            office.start()
            timed(check.__name__, lambda: check(office))


main()

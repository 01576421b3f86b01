#!/usr/bin/env python3
"""Has built servers exchange over a slow tunnel that holds a lot in transit. It takes ten minutes.

Run it in an empty folder, with the built server in PROGRAM and 24 free ports from PORT on.
"""
import os
import socket
import sys
import threading
import time
from concurrent.futures import ThreadPoolExecutor
from contextlib import suppress

sys.path.insert(0, os.path.join(os.path.dirname(os.path.abspath(__file__)), "..", "test"))
from offices import PORT, Office, timed

RATE = 32_000
CAPACITY = 2 << 20
TICK = 0.1


class Lane:
    """One direction of one connection."""

    def __init__(self, source, target):
        self.source, self.target, self.held = source, target, bytearray()
        self.last_delivered = self.closed = None

    def tick(self, room, dead):
        if not self.closed and self.source is not dead and len(self.held) < CAPACITY:
            with suppress(BlockingIOError):
                try:
                    arrived = self.source.recv(CAPACITY - len(self.held))
                except ConnectionError:
                    arrived = b""
                self.held += arrived
                self.closed = None if arrived else time.monotonic()
        if self.target is dead or self.source is dead:
            del self.held[:room]
        elif self.held:
            with suppress(BlockingIOError):
                try:
                    del self.held[: self.target.send(self.held[:room])]
                    self.last_delivered = time.monotonic()
                except ConnectionError:
                    self.held.clear()
        elif self.closed:
            with suppress(OSError):
                self.target.shutdown(socket.SHUT_WR)


class Tunnel:
    def __init__(self, port, answerer):
        self.port, self.answerer, self.is_slow, self.lanes, self.dead = port, answerer, False, [], None
        self.listening = socket.create_server(("127.0.0.1", port))
        self.listening.setblocking(False)
        threading.Thread(target=self.run, daemon=True).start()

    def run(self):
        while True:
            with suppress(BlockingIOError):
                near = self.listening.accept()[0]
                far = socket.create_connection(("127.0.0.1", self.answerer.port))
                for end in near, far:
                    end.setblocking(False)
                self.lanes = self.lanes + [Lane(near, far), Lane(far, near)]
            for lane in self.lanes:
                lane.tick(int(RATE * TICK) if self.is_slow else CAPACITY, self.dead)
            time.sleep(TICK)


def check(i, restarted, dying=None, after=0):
    """The office that's `dying` loses power this many seconds into the exchange."""
    port = PORT + 3 * i
    with Office(f"caller{i}", port) as caller, Office(f"answerer{i}", port + 1) as answerer:
        offices, tunnel = {"caller": caller, "answerer": answerer}, Tunnel(port + 2, answerer)

        def start(office):
            office.start(peer=tunnel if office is caller else None)

        def sync():
            client = caller.log_in()
            client.socket.settimeout(1200)
            return client.ask("SYNC")

        start(answerer)
        answerer.fill([b"%d" % n for n in range(25_000)])
        start(caller)
        assert sync() == "OK 0"
        tunnel.is_slow = True
        offices[restarted].stop()
        start(offices[restarted])
        answerer.log_in().expect_delivered("inbox", b"owls", 25001)

        if dying:
            client = caller.log_in()
            client.socket.sendall(b"SYNC\n")
            time.sleep(after)
            to_dead, from_dead = tunnel.lanes[-2:][:: 1 if dying == "answerer" else -1]
            tunnel.dead = from_dead.source
            offices[dying].kill()
            if dying == "answerer":
                assert client.line() == "ERR peer"
            else:
                while not to_dead.closed and time.monotonic() < from_dead.last_delivered + 400:
                    time.sleep(TICK)
            waited = time.monotonic() - from_dead.last_delivered
            print(f"the {dying} was given up on after {waited:.1f} s", flush=True)
            assert waited < 303
            tunnel.is_slow = False
            start(offices[dying])

        assert timed(f"exchange {i}", sync) == "OK 0"
        client = caller.log_in()
        assert client.fetch("inbox 25001") == b"owls"
        assert caller.inbox() == answerer.inbox()


def main():
    cases = [("answerer",), ("caller",)]
    cases += [("answerer", dying, after) for dying in ("caller", "answerer") for after in (30, 90, 130)]
    with ThreadPoolExecutor(len(cases)) as pool:
        list(pool.map(lambda i: check(i, *cases[i]), range(len(cases))))


main()

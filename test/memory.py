#!/usr/bin/env python3
"""Runs built servers that have less memory than mail, which a simulation can't show."""
import os

from offices import MAX_MESSAGE_SIZE, PORT, Office, timed

MEMORY = 256 << 20
MAIL_SIZE = 300 << 20


def small_offices():
    return Office("north", PORT, MEMORY), Office("south", PORT + 1, MEMORY)


def deliver_mail(client, size):
    """Delivers more mail than fits in memory, and returns how many messages that took."""
    count, filler = MAIL_SIZE // size, os.urandom(size - 8)
    for i in range(count):
        assert client.ask(f"DELIVER inbox {size}", b"%08d" % i + filler).startswith("OK ")
    return count


def check_clearing_out():
    north, south = small_offices()
    with north, south:
        south.start()
        north.start(peer=south)
        client = north.log_in()
        count = deliver_mail(client, MAX_MESSAGE_SIZE)
        client.listing("SYNC")
        for number in range(1, count + 1):
            assert client.ask(f"DELETE inbox {number}") == "OK"
        client.listing("SYNC")
        assert south.inbox() == []


timed("clearing out the inbox", check_clearing_out)

#!/usr/bin/env python3
"""Removes folders at built servers, at sizes that a simulation can't show."""
import time

from offices import PORT, Office, empty_folder_lines, id_of, longest_names, timed

MAX_FOLDERS = 10_000
QUOTA = 250_000


def check_quota(south):
    def deliver(folder, body):
        return client.ask(f"DELIVER {folder} {len(body)}", body)

    south.start()
    client = south.log_in()
    for i in range(1, MAX_FOLDERS + 1):
        assert deliver(f"f{i}", b"%d" % i).startswith(f"OK f{i} 1 ")

    assert deliver("extra", b"voles") == "ERR full"
    assert client.ask("DELETE f1 1") == "OK"
    assert deliver("extra", b"voles") == "ERR full"
    assert client.ask("REMOVE f1") == "OK"
    assert deliver("extra", b"voles") == f"OK extra 1 {id_of(b'voles')}"
    assert len(client.listing("FOLDERS")) == MAX_FOLDERS
    assert deliver("more", b"wrens") == "ERR full"
    assert deliver("f1", b"wrens") == "ERR full"


def expect_quick(client, request, reply):
    """Only the best of many tries counts, since the machine may be busy."""
    times = []
    for _ in range(50):
        began = time.monotonic()
        assert client.ask(request) == reply
        times.append(time.monotonic() - began)
    print(f"{request}: {min(times) * 1000:.2f} ms", flush=True)
    assert min(times) < 0.005


def check_fullest_folder(south):
    south.start()
    south.fill([b"%d" % i for i in range(QUOTA)])
    expect_quick(south.log_in(), "REMOVE inbox", "ERR occupied")


def check_many_removed(south):
    """Ten times the quota have been removed, and they have the longest names."""
    names = longest_names(10 * MAX_FOLDERS)
    south.start()
    south.take_batch(empty_folder_lines(names, removed=names[1:]))
    assert south.log_in().ask(f"REMOVE {names[0]}") == "OK"

    with Office("north", PORT + 1) as north:
        north.start(peer=south)
        client = north.log_in()
        for exchange in ("the first exchange", "the next exchange"):
            assert timed(exchange, lambda: client.listing("SYNC")) == []
        expect_quick(client, "FOLDERS", "OK 0")
        reply = client.ask(f"DELIVER {names[0]} 4", b"owls")
        assert reply == f"OK {names[0]} 2 {id_of(b'owls')}"


def main():
    for check in (check_quota, check_fullest_folder, check_many_removed):
        with Office("south", PORT) as south:
            timed(check.__name__, lambda: check(south))


main()

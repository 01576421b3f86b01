#!/usr/bin/env python3
"""Removes folders at built servers, at sizes that a simulation can't show."""

from offices import PORT, QUOTA, Office, empty_folder_lines, expect_quick, longest_names, timed

MAX_FOLDERS = 10_000


def check_quota(south):
    south.start()
    client = south.log_in()
    for i in range(1, MAX_FOLDERS + 1):
        client.expect_delivered(f"f{i}", b"%d" % i, 1)

    assert client.deliver("extra", b"voles") == "ERR full"
    assert client.ask("DELETE f1 1") == "OK"
    assert client.deliver("extra", b"voles") == "ERR full"
    assert client.ask("REMOVE f1") == "OK"
    client.expect_delivered("extra", b"voles", 1)
    assert len(client.listing("FOLDERS")) == MAX_FOLDERS
    assert client.deliver("more", b"wrens") == "ERR full"
    assert client.deliver("f1", b"wrens") == "ERR full"


def check_fullest_folder(south):
    south.start()
    south.fill([b"%d" % i for i in range(QUOTA)])
    client = south.log_in()
    expect_quick("REMOVE", lambda: client.ask("REMOVE inbox"), "ERR occupied")


def check_many_removed(south):
    """Ten times the quota have been removed, and they have the longest names."""
    names = longest_names(10 * MAX_FOLDERS)
    south.start()
    south.take_batch(empty_folder_lines(names, removed=names[1:]))
    assert south.log_in().ask(f"REMOVE {names[0]}") == "OK"

    with Office("north", PORT + 1) as north:
        north.start(peer=south)
        client = north.log_in()
        for exchange in ("the first exchange", "the next exchange"):
            assert timed(exchange, lambda: client.listing("SYNC")) == []
        expect_quick("FOLDERS", lambda: client.ask("FOLDERS"), "OK 0")
        client.expect_delivered(names[0], b"owls", 2)


def main():
    for check in (check_quota, check_fullest_folder, check_many_removed):
        with Office("south", PORT) as south:
            timed(check.__name__, lambda: check(south))


main()

#!/usr/bin/env python3
"""Flips a bit of a message in a built server's files, which only a large store has."""
import glob
import random
import shutil

from offices import PORT, Office, id_of, timed

OWLS = f"OK inbox 121 {id_of(b'owls')}"


def flip_bit(office, text):
    """Damages a stopped office where its table files have this text."""
    for path in glob.glob(f"{office.name}/store/*.table"):
        with open(path, "r+b") as file:
            at = file.read().find(text)
            if at >= 0:
                file.seek(at)
                file.write(bytes([text[0] ^ 1]))
                return
    raise AssertionError("it's in no table file")


def check_one_message(north, south):
    bodies = [random.Random(i).randbytes(1 << 20) for i in range(120)]
    damaged = bodies[3]
    south.start()
    client = south.log_in()
    for body in bodies:
        assert client.ask(f"DELIVER inbox {len(body)}", body).startswith("OK ")
    north.start(peer=south)
    assert north.log_in().listing("SYNC") == []
    south.stop()
    flip_bit(south, damaged[1000:1040])
    shutil.copytree("south", "just damaged")

    south.start()
    assert south.log_in().ask("FETCH inbox 4") == "ERR down"
    client = south.log_in()
    assert client.ask("DELIVER inbox 4", b"owlsDELETE inbox 4\n") == OWLS
    assert client.line() == "ERR down"
    assert south.log_in().ask(f"DELETE {id_of(damaged)}") == "ERR down"
    assert south.log_in().ask(f"DELIVER inbox {len(damaged)}", damaged) == "ERR down"
    assert (4, id_of(damaged)) in south.inbox()

    south.stop()
    shutil.rmtree("south")
    shutil.move("just damaged", "south")
    south.start()
    client = north.log_in()
    assert client.ask("DELETE inbox 4") == "OK"
    assert client.ask("DELIVER inbox 4", b"eels") == f"OK inbox 121 {id_of(b'eels')}"
    assert client.ask("SYNC") == "ERR peer"
    north.expect_logged('Refused { reason: "down" }')
    south.expect_logged("the store failed: saved rows can't be read because they're damaged")


def main():
    for check in [check_one_message]:
        with Office("north", PORT, keeps_log=True) as north:
            with Office("south", PORT + 1, keeps_log=True) as south:
                timed(check.__name__, lambda: check(north, south))


main()

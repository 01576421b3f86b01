#!/usr/bin/env python3
"""Flips a bit of a message in a built server's files, which only a large store has."""
import glob
import itertools
import random
import shutil

from offices import PORT, Office, deleted_lines, delivery, encode_bodies, id_of, mail_lines, timed


def flip_bit(office, text):
    """Damages a stopped office where its table files have this text."""
    for path in glob.glob(f"{office.name}/store/*.table"):
        with open(path, "r+b") as file:
            at = file.read().find(text)
            if at >= 0:
                file.seek(at)
                file.write(bytes([text[0] ^ 1]))
                return
    raise AssertionError("it's in no table file")


def check_one_message(north, south):
    bodies = [random.Random(i).randbytes(1 << 20) for i in range(120)]
    damaged = bodies[3]
    south.start()
    client = south.log_in()
    for body in bodies:
        assert client.deliver("inbox", body).startswith("OK ")
    north.start(peer=south)
    assert north.log_in().listing("SYNC") == []
    south.stop()
    flip_bit(south, damaged[1000:1040])
    shutil.copytree("south", "just damaged")

    south.start()
    assert south.log_in().ask("FETCH inbox 4") == "ERR down"
    replies = ask_all(south.log_in(), [delivery("inbox", b"owls"), ("DELETE inbox 4", b"")])
    assert replies == [(f"OK inbox 121 {id_of(b'owls')}", None), ("ERR down", None)]
    assert south.log_in().ask(f"DELETE {id_of(damaged)}") == "ERR down"
    assert south.log_in().deliver("inbox", damaged) == "ERR down"
    assert (4, id_of(damaged)) in south.inbox()

    south.stop()
    shutil.rmtree("south")
    shutil.move("just damaged", "south")
    south.start()
    client = north.log_in()
    assert client.ask("DELETE inbox 4") == "OK"
    client.expect_delivered("inbox", b"eels", 121)
    assert client.ask("SYNC") == "ERR peer"
    north.expect_logged('Refused { reason: "down" }')
    south.expect_logged("the store failed: saved rows can't be read because they're damaged")


def stage(office, bodies):
    """Has the office save these bodies in an exchange that's cut off, so it shows none of them."""
    peer = office.call_as_peer()
    offered = bodies + [b"never sent"]
    peer.offer(mail_lines("cut", offered))
    assert peer.read_wanted(offered) == offered
    peer.socket.sendall(encode_bodies(bodies))
    assert peer.ask("END") == "ERR bad"


def beside(body):
    """Returns new mail whose id is so like this body's that the store files them together."""
    prefix = id_of(body)[:4]
    return next(new for i in itertools.count() if id_of(new := b"%d" % i).startswith(prefix))


def ask_all(client, requests):
    """Sends the requests together. Returns each reply's first line, and what follows it."""
    client.socket.sendall(b"".join(line.encode() + b"\n" + body for line, body in requests))
    replies = []
    for line, _ in requests:
        heading, rest = client.line(), None
        if heading.startswith("OK") and line.startswith("FETCH"):
            rest = client.input.read(int(heading.split()[1]))
        replies.append((heading, rest))
    return replies


def check_any_request(north, south):
    """Whatever is asked of damaged mail or its neighbors, every request gets a reply that's true."""
    rng = random.Random(7)
    staged = [rng.randbytes(2000) for _ in range(1000)]
    shown = [rng.randbytes(rng.choice([100, 2000, 9000])) for _ in range(8000)]
    south.start()
    stage(south, staged)
    south.fill(shown)
    south.stop()
    damaged = rng.sample(staged, 6) + rng.sample(shown[:2000], 12)
    for body in damaged:
        flip_bit(south, body[40:80])
    south.start()

    client, is_shown = south.log_in(), dict.fromkeys(shown, True)
    for body in damaged + [beside(body) for body in damaged] + rng.sample(shown, 10):
        id = id_of(body)
        fetch, look = (f"FETCH {id}", b""), (f"UNFLAG {id} draft", b"")
        deliver, delete = delivery("inbox", body), (f"DELETE {id}", b"")
        others = [fetch, (f"MOVE {id} yes", b""), (f"FLAG {id} seen", b"")]
        for request in rng.sample(others + [deliver], 4) + [delete, deliver]:
            replies = ask_all(client, [look, request, look, fetch])
            before, (reply, _), after, fetched = replies
            assert (before[0] == "OK") == is_shown.get(body, False), replies
            assert reply.startswith("OK") or reply in (before[0], "ERR down"), replies
            if not reply.startswith("OK"):
                assert after == before, replies
            elif request is deliver:
                assert fetched[1] == body, replies
            elif request is delete:
                assert after[0] == "ERR deleted", replies
            if request not in (fetch, deliver, delete) and is_shown.get(body):
                assert reply.startswith("OK"), "only its bytes are damaged"
            assert fetched[1] is None if body in damaged else fetched[1] in (None, body)
            is_shown[body] = after[0] == "OK"

    # A peer that deletes one is told why it's refused.
    for body in damaged:
        peer = south.call_as_peer()
        peer.offer(deleted_lines([id_of(body)]))
        assert peer.line() == "ERR down"
        assert peer.input.read() == b""

    # An office that meets damage in its own call carries on too.
    north.start()
    south.stop()
    south.start(peer=north)
    replies = ask_all(south.log_in(), [("SYNC", b""), ("REMOVE none", b"")])
    assert replies == [("ERR peer", None), ("ERR missing", None)]
    south.expect_logged("the exchange failed: saved rows can't be read because they're damaged")


def main():
    for check in [check_one_message, check_any_request]:
        with Office("north", PORT, keeps_log=True) as north:
            with Office("south", PORT + 1, keeps_log=True) as south:
                timed(check.__name__, lambda: check(north, south))


main()

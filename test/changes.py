#!/usr/bin/env python3
"""Has mail programs keep up with built servers, at sizes that a simulation can't show."""
import os
from concurrent.futures import ThreadPoolExecutor

from offices import (
    MAX_MESSAGE_SIZE, PORT, QUOTA, Office, deleted_lines, encode_bodies, expect_quick, id_of,
    mail_lines, timed,
)


def read_changes(client, heading):
    status, count, mark = heading.split()
    assert status == "OK" and int(count) <= 1000 and len(mark) <= 200
    return mark, [client.line() for _ in range(int(count))]


def changes(client, mark):
    return read_changes(client, client.ask(f"CHANGES {mark}"))


def catch_up(client, mark):
    found = []
    while True:
        mark, lines = changes(client, mark)
        found += lines
        if len(lines) < 1000:
            return mark, found


def check_full_mailbox(office):
    """A short reply is quick, however much mail is kept or has been deleted."""
    bodies = [b"%d" % i for i in range(QUOTA)]
    ids = [id_of(body) for body in bodies]
    office.start()
    office.fill(bodies)
    client = office.log_in()
    mark, lines = timed("listing a full mailbox", lambda: catch_up(client, "0"))
    assert sorted(lines) == sorted(f"MESSAGE {id} inbox {i + 1}" for i, id in enumerate(ids))

    assert client.ask(f"FLAG {ids[0]} seen") == "OK"
    flagged = [f"MESSAGE {ids[0]} inbox 1 seen"]
    expect_quick("one change", lambda: changes(client, mark)[1], flagged)

    office.fill([], deleted=ids[1:])
    expect_quick("the one message left", lambda: changes(client, "0")[1], flagged)
    assert sorted(catch_up(client, mark)[1]) == sorted(flagged + [f"DELETED {id}" for id in ids[1:]])


def check_cut_exchange(office):
    """The line is cut during the second of two bodies of the largest size."""
    office.start()
    office.fill([b"owls"])
    client = office.log_in()
    mark, _ = catch_up(client, "0")
    bodies = {id_of(body): body for body in (os.urandom(MAX_MESSAGE_SIZE) for _ in range(2))}
    first, second = bodies

    def call():
        peer = office.call_as_peer()
        peer.offer(mail_lines("inbox", bodies.values(), first=2) + deleted_lines([id_of(b"owls")]))
        return peer, encode_bodies(peer.read_wanted(bodies.values()))

    peer, rest = call()
    peer.socket.sendall(rest[:-1000])
    peer.input.close()
    peer.socket.close()
    mark, lines = changes(client, mark)
    assert lines == [f"DELETED {id_of(b'owls')}"]
    assert [client.ask(f"FETCH {id}") for id in bodies] == ["ERR missing"] * 2

    peer, rest = call()
    peer.socket.sendall(rest)
    assert peer.until_end() == []
    assert sorted(changes(client, mark)[1]) == sorted(
        [f"MESSAGE {first} inbox 2", f"MESSAGE {second} inbox 3"]
    )
    assert client.fetch(second) == bodies[second]


def check_waiting_crowd(office):
    """A crowd is woken with the largest replies, which don't all fit, and then waits again."""
    office.start()
    clients = [office.log_in() for _ in range(300)]
    for client in clients:
        client.socket.sendall(b"CHANGES 0 240\n")
    for client in clients[::10]:
        client.socket.shutdown(1)  # It's still reading.
    office.fill([b"%d" % i for i in range(1000)], folder="x" * 255)
    with ThreadPoolExecutor(len(clients)) as pool:
        replies = list(pool.map(lambda client: read_changes(client, client.line()), clients))
    assert all(len(lines) == 1000 for _, lines in replies)

    del clients[::10]
    for client, (mark, _) in zip(clients, replies):
        client.socket.sendall(f"CHANGES {mark} 240\n".encode())
    assert len(office.log_in().listing("FOLDERS")) == 1
    office.process.terminate()
    assert timed("stopping", lambda: office.process.wait(30)) == 0
    assert all(read_changes(client, client.line())[1] == [] for client in clients)


def main():
    for check, memory in [
        (check_full_mailbox, None),
        (check_cut_exchange, None),
        (check_waiting_crowd, 64 << 20),
    ]:
        with Office("south", PORT, memory) as office:
            timed(check.__name__, lambda: check(office))


main()

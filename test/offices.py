"""Starts built servers and talks to them, for the scripts in this folder."""
import hashlib
import hmac
import os
import shutil
import socket
import subprocess
import tempfile
import time

MAIL_TOKEN = "a-token-for-the-desk"
PEER_TOKEN = "a-token-for-the-offices"
MAX_MESSAGE_SIZE = 25 << 20
QUOTA = 250_000
BATCH_HEADING = "BATCH script 0 1"
PORT = int(os.environ["PORT"])


def id_of(body):
    return hashlib.sha256(body).hexdigest()


def delivery(folder, body):
    """Returns the request's line, and the bytes that follow it."""
    return f"DELIVER {folder} {len(body)}", body


def proof(side, exchange, challenge):
    """Works out a PROOF line as README.md describes it, from the two lines that came before."""
    text = " ".join(["mailbox", side] + exchange.split()[1:] + challenge.split()[1:])
    return "PROOF " + hmac.new(PEER_TOKEN.encode(), text.encode(), "sha256").hexdigest()


def connect(port):
    return socket.create_connection(("127.0.0.1", port))


def answer_as_peer(accepted):
    caller = Connection(accepted)
    exchange, challenge = caller.line(), "CHALLENGE script a-nonce"
    assert caller.ask(challenge) == proof("caller", exchange, challenge)
    assert caller.ask(proof("answerer", exchange, challenge)).startswith("BATCH ")


class Connection:
    def __init__(self, connected):
        self.socket = connected
        self.socket.settimeout(600)
        self.input = self.socket.makefile("rb")

    def line(self):
        line = self.input.readline()
        assert line, "the server hung up"
        return line.decode().rstrip("\n")

    def until_end(self):
        return list(iter(self.line, "END"))

    def send(self, request, body=b""):
        self.socket.sendall(request.encode() + b"\n" + body)

    def ask(self, request, body=b""):
        self.send(request, body)
        return self.line()

    def size_of_reply(self, request):
        status, size = self.ask(request).split()
        assert status == "OK", f"{request} gave {status} {size}"
        return int(size)

    def listing(self, request):
        return [self.line() for _ in range(self.size_of_reply(request))]

    def deliver(self, folder, body):
        return self.ask(*delivery(folder, body))

    def expect_delivered(self, folder, body, number):
        reply = self.deliver(folder, body)
        assert reply == f"OK {folder} {number} {id_of(body)}", reply

    def fetch(self, target):
        return self.input.read(self.size_of_reply(f"FETCH {target}"))


def mail_lines(folder, bodies, first=1):
    messages = [f"MESSAGE {id_of(b)} {folder} {first + i} 0 0 0 0 0" for i, b in enumerate(bodies)]
    return [f"FOLDER {folder} {first + len(bodies)}"] + messages


def deleted_lines(ids):
    return [f"DELETED {id}" for id in ids]


def empty_folder_lines(names, removed=()):
    removals = [f"REMOVAL {name} {'0' * 32} 1" for name in removed]
    return [f"FOLDER {name} 2" for name in names] + removals


def longest_names(count):
    return [f"{i:0255}" for i in range(count)]


def encode_bodies(bodies):
    return b"".join(b"BODY %d\n%s" % (len(body), body) for body in bodies)


class Caller(Connection):
    """Plays the other office in one call, once both have proved themselves."""

    def offer(self, lines):
        self.send("\n".join([BATCH_HEADING, *lines, "END"]))

    def read_wanted(self, bodies):
        """Returns those of the bodies that the office asks for. It mustn't ask for any other."""
        by_line = {f"WANT {id_of(body)}": body for body in bodies}
        return [by_line[line] for line in self.until_end()]

    def have_merged(self, lines, bodies=()):
        """Goes as far as the office's merge, which mustn't renumber anything."""
        self.offer(lines)
        self.socket.sendall(encode_bodies(self.read_wanted(bodies)))
        assert self.line() == "END", "there should be no steps"


class Office:
    def __init__(self, name, port, memory=None, keeps_log=False):
        self.name, self.port, self.memory, self.process = name, port, memory, None
        self.keeps_log, self.log = keeps_log, None

    def __enter__(self):
        return self

    def __exit__(self, *_):
        self.kill()
        shutil.rmtree(self.name, ignore_errors=True)

    def launch(self, peer=None, options=(), settings=None):
        command = [os.environ["PROGRAM"], "--listen", f"127.0.0.1:{self.port}", *options]
        if peer:
            command += ["--peer", f"127.0.0.1:{peer.port}", "--pause", "1h"]
        env = {"DATA": self.name, "MAIL_TOKENS": f"desk:{MAIL_TOKEN}", "PEER_TOKEN": PEER_TOKEN}
        if self.memory:
            env["STET_MEMORY"] = f"{self.memory >> 20}M"
        if self.keeps_log:
            self.log = tempfile.TemporaryFile("a+")
        self.process = subprocess.Popen(
            command, env=os.environ | env | (settings or {}), stdout=subprocess.PIPE, stderr=self.log
        )

    def start(self, **how):
        self.launch(**how)
        assert self.process.stdout.readline().startswith(b"listening on")

    def expect_no_start(self, exit_code, **how):
        self.launch(**how)
        assert self.process.stdout.readline() == b"", "it started"
        assert self.process.wait(30) == exit_code

    def expect_logged(self, text):
        """Looks at what it has logged since it last started."""
        for _ in range(100):
            self.log.seek(0)
            logged = self.log.read()
            if text in logged:
                return
            time.sleep(0.1)
        raise AssertionError(f"{self.name} didn't log {text}, but only:\n{logged}")

    def stop(self):
        self.process.terminate()
        assert self.process.wait(30) == 0, "the server didn't stop cleanly"

    def kill(self):
        if self.process:
            self.process.kill()
            self.process.wait()

    def log_in(self):
        client = Connection(connect(self.port))
        assert client.ask(f"LOGIN {MAIL_TOKEN}") == "OK"
        return client

    def call_as_peer(self):
        peer, exchange = Caller(connect(self.port)), "EXCHANGE script a-nonce"
        challenge = peer.ask(exchange)
        reply = peer.ask(proof("caller", exchange, challenge))
        assert reply == proof("answerer", exchange, challenge)
        return peer

    def take_batch(self, lines, bodies=()):
        """Plays a whole call from a peer that wants nothing back."""
        peer = self.call_as_peer()
        peer.have_merged(lines, bodies)
        peer.until_end()
        peer.send("END")

    def fill(self, bodies, folder="inbox", deleted=()):
        """Plays a peer whose folder has these messages, which is faster than delivering them."""
        self.take_batch(mail_lines(folder, bodies) + deleted_lines(deleted), bodies)

    def inbox(self):
        client, found, first = self.log_in(), [], 1
        while page := client.listing(f"LIST inbox {first}"):
            assert len(page) <= 1000
            found += [(int(line.split()[0]), line.split()[1]) for line in page]
            first = found[-1][0] + 1
        return found


def too_many(size, memory):
    """Returns how many things of this size it takes to more than fill the memory."""
    return memory // size + 2


def timed(what, work):
    began = time.monotonic()
    result = work()
    print(f"{what}: {time.monotonic() - began:.2f} s", flush=True)
    return result


def expect_quick(what, work, expected):
    """Only the best of many tries counts, since the machine may be busy."""
    times = []
    for _ in range(50):
        began = time.monotonic()
        assert work() == expected
        times.append(time.monotonic() - began)
    print(f"{what}: {min(times) * 1000:.2f} ms", flush=True)
    assert min(times) < 0.005

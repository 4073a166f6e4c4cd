"""The scripts' client, which is written from README.md alone. This file isn't a test."""
import hashlib
import os
import socket
import time
from concurrent.futures import ThreadPoolExecutor

from server import PORT, TOKEN

MAX_BODY = 4 << 20

# For `Client.get_stuck`. The account needs a record k0 of the largest size, and a large export 1.
STUCK_TRANSFERS = {
    "in an upload": b"PUT k0 %d\n" % MAX_BODY + bytes(MAX_BODY - 1),
    "not reading a record": b"GET k0\n" * 3,
    "not reading a part": b"FETCH 1 1\n",
}


def sha256(data):
    return hashlib.sha256(data).hexdigest()


class Client:
    def __init__(self, token=TOKEN):
        """With a token of None, it doesn't sign in."""
        self.socket = socket.create_connection(("127.0.0.1", PORT), timeout=120)
        self.input = self.socket.makefile("rb")
        if token:
            self.ask(f"AUTH {token}")

    def reply_to(self, line, body=None):
        """Returns the reply's first line."""
        self.socket.sendall(f"{line}\n".encode() + (b"" if body is None else body + b"\n"))
        return self.input.readline()

    def reply_other_than(self, unwanted, line, deadline):
        """Repeats the request until it gets another reply, which has to be by the deadline."""
        while (reply := self.reply_to(line)) == unwanted:
            assert time.monotonic() < deadline, f"{line} still gets {reply}"
            time.sleep(0.001)
        return reply

    def get_stuck(self, request):
        """Sends as much of the request as the server takes, and reads nothing."""
        self.socket.settimeout(2)
        try:
            self.socket.sendall(request)
        except TimeoutError:  # The server doesn't read an upload until its turn.
            pass

    def ask(self, line, body=None):
        """Returns the numbers that follow OK."""
        reply = self.reply_to(line, body).split()
        assert reply[:1] == [b"OK"], (line, reply)
        return [int(word) for word in reply[1:]]

    def put(self, key, body):
        self.ask(f"PUT {key} {len(body)}", body)

    def parts(self, export):
        """Returns the fields of each part's line in the manifest."""
        (count,) = self.ask(f"MANIFEST {export}")
        lines = [self.input.readline().decode().split() for _ in range(count)]
        parts = [line for line in lines if line[0] == "part"]
        assert [int(line[1]) for line in parts] == list(range(1, len(parts) + 1))
        return [dict(word.split("=") for word in line[2:]) for line in parts]

    def fetch(self, export, number, offset=0):
        (size,) = self.ask(f"FETCH {export} {number} {offset}")
        return self.input.read(size)


def apply_part(copy, data, listed, part_limit):
    """Checks a part against the manifest, and applies it to a map of keys to checksums."""
    assert len(data) == int(listed["bytes"]) <= part_limit
    at, headers, counts = 0, hashlib.sha256(), {"ADD": 0, "EDIT": 0, "DELETE": 0}
    while at < len(data):
        header = data[at : data.index(b"\n", at) + 1]
        headers.update(header)
        at += len(header)
        verb, key, *rest = header.decode().split()
        counts[verb] += 1
        assert (key in copy) == (verb != "ADD")
        if verb == "DELETE":
            del copy[key]
            continue
        end = at + int(rest[0])
        assert sha256(data[at:end]) == rest[1] and data[end] == ord("\n")
        copy[key], at = rest[1], end + 1
    assert headers.hexdigest() == listed["checksum"]
    assert list(counts.values()) == [int(listed[name]) for name in ("added", "edited", "deleted")]


def write_all(account, keys, size, clients):
    def write_share(first):
        client = Client()
        for key in keys[first::clients]:
            body = os.urandom(size)
            client.put(key, body)
            account[key] = sha256(body)

    with ThreadPoolExecutor(clients) as pool:
        list(pool.map(write_share, range(clients)))


def ask_all(requests, clients=64):
    """Sends them on many connections at once, so that they share syncs. Each has to get OK."""

    def ask_share(first):
        client, share = Client(), requests[first::clients]
        for at in range(0, len(share), 100):
            batch = share[at : at + 100]
            client.socket.sendall("".join(batch).encode())
            assert [client.input.readline() for _ in batch] == [b"OK\n"] * len(batch)

    with ThreadPoolExecutor(clients) as pool:
        list(pool.map(ask_share, range(clients)))

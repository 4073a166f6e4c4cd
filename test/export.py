#!/usr/bin/env python3
"""Exports an account from the built server, for what a simulation can't show: real sockets, the
largest records, memory and time. The client is written from README.md alone.

usage: PROGRAM=… PORT=… export.py [SMALL_RECORDS LARGE_RECORDS], in an empty folder
"""
import hashlib
import os
import socket
import subprocess
import sys
import time
from concurrent.futures import ThreadPoolExecutor

SMALL_RECORDS, LARGE_RECORDS = map(int, sys.argv[1:3] or (3000, 24))
PORT = int(os.environ["PORT"])
TOKEN, NEIGHBOR_TOKEN = os.urandom(16).hex(), os.urandom(16).hex()
MAX_BODY = 4 << 20
PART_LIMIT = 40 << 20


def start_server(**options):
    server = subprocess.Popen(
        [os.environ["PROGRAM"], "--listen", f"127.0.0.1:{PORT}"],
        env={**os.environ, "TOKENS": f"ann:{TOKEN},bob:{NEIGHBOR_TOKEN}"},
        stdout=subprocess.PIPE,
        **options,
    )
    assert server.stdout.readline().startswith(b"listening on")
    return server


def sha256(data):
    return hashlib.sha256(data).hexdigest()


class Client:
    def __init__(self, token=TOKEN):
        """With a token of None, it doesn't sign in."""
        self.socket = socket.create_connection(("127.0.0.1", PORT), timeout=120)
        self.input = self.socket.makefile("rb")
        if token:
            self.ask(f"AUTH {token}")

    def reply_to(self, line, body=None):
        """Returns the reply's first line."""
        self.socket.sendall(f"{line}\n".encode() + (b"" if body is None else body + b"\n"))
        return self.input.readline()

    def ask(self, line, body=None):
        """Returns the numbers that follow OK."""
        reply = self.reply_to(line, body).split()
        assert reply[:1] == [b"OK"], (line, reply)
        return [int(word) for word in reply[1:]]

    def put(self, key, body):
        self.ask(f"PUT {key} {len(body)}", body)

    def parts(self, export):
        """Returns the fields of each part's line in the manifest."""
        (count,) = self.ask(f"MANIFEST {export}")
        lines = [self.input.readline().decode().split() for _ in range(count)]
        parts = [line for line in lines if line[0] == "part"]
        assert [int(line[1]) for line in parts] == list(range(1, len(parts) + 1))
        return [dict(word.split("=") for word in line[2:]) for line in parts]

    def fetch(self, export, number, offset=0):
        (size,) = self.ask(f"FETCH {export} {number} {offset}")
        return self.input.read(size)


def apply_part(copy, data, listed, part_limit=PART_LIMIT):
    """Checks a part against the manifest, and applies it to a map of keys to checksums."""
    assert len(data) == int(listed["bytes"]) <= part_limit
    at, headers, counts = 0, hashlib.sha256(), {"ADD": 0, "EDIT": 0, "DELETE": 0}
    while at < len(data):
        header = data[at : data.index(b"\n", at) + 1]
        headers.update(header)
        at += len(header)
        verb, key, *rest = header.decode().split()
        counts[verb] += 1
        assert (key in copy) == (verb != "ADD")
        if verb == "DELETE":
            del copy[key]
            continue
        end = at + int(rest[0])
        assert sha256(data[at:end]) == rest[1] and data[end] == ord("\n")
        copy[key], at = rest[1], end + 1
    assert headers.hexdigest() == listed["checksum"]
    assert list(counts.values()) == [int(listed[name]) for name in ("added", "edited", "deleted")]


def write_all(account, keys, size, clients):
    def write_share(first):
        client = Client()
        for key in keys[first::clients]:
            body = os.urandom(size)
            client.put(key, body)
            account[key] = sha256(body)

    with ThreadPoolExecutor(clients) as pool:
        list(pool.map(write_share, range(clients)))


def ask_all(requests, clients=64):
    """Sends them on many connections at once, so that they share syncs. Each has to get OK."""

    def ask_share(first):
        client, share = Client(), requests[first::clients]
        for at in range(0, len(share), 100):
            batch = share[at : at + 100]
            client.socket.sendall("".join(batch).encode())
            assert [client.input.readline() for _ in batch] == [b"OK\n"] * len(batch)

    with ThreadPoolExecutor(clients) as pool:
        list(pool.map(ask_share, range(clients)))


def report(stage, server, last=[time.monotonic()]):
    with open(f"/proc/{server.pid}/status") as status:
        peak = next(line.split()[1] for line in status if line.startswith("VmHWM"))
    now = time.monotonic()
    print(f"{stage}: {now - last[0]:.1f} s, peak memory {int(peak) >> 10} MB", flush=True)
    last[0] = now


def main():
    server = start_server()
    try:
        account = {}
        small = [f"small/{i}" for i in range(SMALL_RECORDS)]
        large = [f"large/{i}".ljust(256, "-") for i in range(LARGE_RECORDS)]
        write_all(account, small, 100, clients=64)
        report(f"wrote {len(small)} small records", server)
        write_all(account, large, MAX_BODY, clients=8)
        report(f"wrote {len(large)} large records", server)

        client = Client()
        at_moment = dict(account)
        export, part_count = client.ask(f"EXPORT {PART_LIMIT}")
        report(f"planned {part_count} parts", server)
        tiny_export, tiny_count = client.ask("EXPORT 1")
        assert tiny_count == len(client.parts(tiny_export)) == len(account)
        client.ask(f"DROP {tiny_export}")
        report("planned and listed a part for each record", server)

        # Fetch the parts backward and several at once, while the account is edited.
        with ThreadPoolExecutor(5) as pool:
            edits = pool.submit(write_all, account, small[:500] + large[:4], 50, 8)
            numbers = range(part_count, 0, -1)
            first_time = dict(pool.map(lambda n: (n, sha256(Client().fetch(export, n))), numbers))
            edits.result()
        report("fetched the parts during edits", server)

        for key in small[-100:] + large[-2:]:
            client.ask(f"DELETE {key}")
            del account[key]
        write_all(account, [f"new/{i}" for i in range(12)], MAX_BODY, clients=2)
        at_closing = dict(account)
        (supplement_count,) = client.ask(f"CLOSE {export}")
        client.put(small[0], b"too late")
        report(f"closed, with {supplement_count} more parts", server)

        # Kill the server in the middle of a download, and resume it from the next one.
        client.ask(f"FETCH {export} 1")
        beginning = client.input.read(MAX_BODY + 1000)
        server.kill()
        server.wait()
        server = start_server()
        client = Client()
        assert sha256(beginning + client.fetch(export, 1, len(beginning))) == first_time[1]
        report("restarted and resumed", server)

        copy, parts = {}, client.parts(export)
        assert len(parts) == part_count + supplement_count
        for number, listed in enumerate(parts, 1):
            data = client.fetch(export, number)
            assert number > part_count or sha256(data) == first_time[number]
            apply_part(copy, data, listed)
            assert number != part_count or copy == at_moment
        assert copy == at_closing
        report("restored the account", server)

        (size,) = client.ask("GET new/0")
        assert size == MAX_BODY and sha256(client.input.read(size)) == account["new/0"]
        server.terminate()
        assert server.wait(20) == 0
    finally:
        server.kill()


if __name__ == "__main__":
    main()

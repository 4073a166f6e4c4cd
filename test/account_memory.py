#!/usr/bin/env python3
"""Whatever two accounts leave unfinished on their connections, they hold no more memory than
README.md allows for them, nobody is cut off, and every transfer finishes once they carry on.

usage: PROGRAM=… PORT=… account_memory.py [SEED], in an empty folder
"""
import os
import random
import socket
import sys
import threading
import time
from concurrent.futures import ThreadPoolExecutor

from client import MAX_BODY, Client, sha256
from server import NEIGHBOR_TOKEN, TOKEN, Server

SEED = int(sys.argv[1]) if sys.argv[1:] else random.randrange(1 << 32)
random.seed(SEED)

MB_PER_ACCOUNT = 150
CONNECTIONS = 100
VERBS = ["PUT", "GET", "FETCH"]
SIZES = [128 << 10, random.randrange(128 << 10, MAX_BODY), MAX_BODY]
BODIES = {size: os.urandom(size) for size in SIZES}


def fill_account(client):
    """Each size has a folder with enough records to fill the system's buffers, and an export."""
    for export, (size, body) in enumerate(BODIES.items(), 1):
        for key in keys_of(size):
            client.put(key, body)
        assert client.ask(f"EXPORT 1000000000 {size}/") == [export, 1]


def keys_of(size):
    return [f"{size}/{i:02}" for i in range(max(2, (2 << 20) // size))]


def exchange(verb, size):
    """Returns what's sent before the pause, what's sent after it, and the whole reply."""
    body, keys = BODIES[size], keys_of(size)
    if verb == "PUT":
        return f"PUT {keys[0]} {size}\n".encode() + body[:-1], body[-1:] + b"\n", b"OK\n"
    if verb == "GET":
        requests = "".join(f"GET {key}\n" for key in keys)
        return requests.encode(), b"", (b"OK %d\n%b\n" % (size, body)) * len(keys)
    part = b"".join(f"ADD {key} {size} {sha256(body)}\n".encode() + body + b"\n" for key in keys)
    return b"FETCH %d 1\n" % (SIZES.index(size) + 1), b"", b"OK %d\n%b" % (len(part), part)


EXCHANGES = {(verb, size): exchange(verb, size) for verb in VERBS for size in SIZES}


def transfer(client, kind, closes_early, resume):
    before, after, reply = EXCHANGES[kind]
    client.socket.sendall(before)
    if closes_early and not after:
        client.socket.shutdown(socket.SHUT_WR)
    resume.wait()
    if after:
        client.socket.sendall(after)
    for at in range(0, len(reply), 1 << 20):
        assert client.input.read(min(1 << 20, len(reply) - at)) == reply[at : at + (1 << 20)], kind


def try_kinds(kinds, memory="1G"):
    """Each connection draws one of the kinds, and pauses for longer than a server that's short of
    memory would let it."""
    print(*sorted(set(kinds)), flush=True)
    resume = threading.Event()
    with Server(memory) as server:
        at_rest = server.memory_mb("VmRSS")
        clients = [Client(token) for token in [TOKEN, NEIGHBOR_TOKEN] * CONNECTIONS]
        with ThreadPoolExecutor(len(clients)) as pool:
            jobs = [
                pool.submit(transfer, client, random.choice(kinds), random.random() < 0.5, resume)
                for client in clients
            ]
            time.sleep(3)
            resume.set()
        grown = server.memory_mb("VmHWM") - at_rest
        assert grown <= 2 * MB_PER_ACCOUNT, f"the two accounts held {grown} MB"
        for job in jobs:
            job.result()
        print(f"they held {grown} MB", flush=True)


print("seed", SEED, flush=True)
with Server(memory="1G"):
    for token in [TOKEN, NEIGHBOR_TOKEN]:
        fill_account(Client(token))

for verb in VERBS:
    try_kinds([(verb, SIZES[0])])
    try_kinds([(verb, MAX_BODY)])
try_kinds([("PUT", MAX_BODY), ("GET", MAX_BODY)] + [("FETCH", MAX_BODY)] * 10)
try_kinds(list(EXCHANGES))

# With this little, such a burst always has to wait a moment for memory, though there's enough.
try_kinds([("FETCH", SIZES[0])], memory="320M")

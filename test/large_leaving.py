#!/usr/bin/env python3
"""A large account leaves, and the server is killed just after it confirms ERASE. The account has to
stay gone and its disk space has to come free, while a neighbor is served throughout.

usage: PROGRAM=… PORT=… large_leaving.py [SMALL_RECORDS LARGE_RECORDS BYTES_LEFT], in an empty
folder. It ends once the store is down to BYTES_LEFT. The last few MB only go when the store
rewrites all its files, which takes a minute or more, so only slow/full_account.sh waits for those.
"""
import glob
import os
import sys
import time

from client import MAX_BODY, Client, ask_all, write_all
from server import NEIGHBOR_TOKEN, TOKEN, Server

BYTES_AFTER_SWEEP = 100 << 20
USUAL_ARGUMENTS = (200_000, 60, BYTES_AFTER_SWEEP)
SMALL_RECORDS, LARGE_RECORDS, BYTES_LEFT = map(int, sys.argv[1:] or USUAL_ARGUMENTS)


def pending(client, export):
    (count,) = client.ask(f"PENDING {export}")
    return [int(client.input.readline()) for _ in range(count)]


def stored_bytes():
    """The size of the files that hold records, plans and receipts. It leaves out the store's
    journal, which is only rewritten a few times a day."""
    try:
        return sum(map(os.path.getsize, glob.glob("data/store/*.table")))
    except FileNotFoundError:  # It has just been merged into another.
        return stored_bytes()


def serve_neighbor(client):
    began = time.monotonic()
    client.put("visit", b"again")
    assert client.reply_to("GET kept") + client.input.readline() == b"OK 4\nmine\n"
    assert time.monotonic() - began < 10, "the neighbor was kept waiting"


def restart_and_wait_for_disk(server, seconds):
    """Serves the neighbor until the store is down to BYTES_LEFT, or for that long. Returns the
    smallest size that it had, since a merge adds a file before it removes the old ones."""
    server.kill_and_restart()
    assert Client(None).reply_to(f"AUTH {TOKEN}") == b"ERR gone\n"
    neighbor, deadline = Client(NEIGHBOR_TOKEN), time.monotonic() + seconds
    smallest = stored_bytes()
    while smallest > BYTES_LEFT and time.monotonic() < deadline:
        serve_neighbor(neighbor)
        time.sleep(0.05)
        smallest = min(smallest, stored_bytes())
    server.report(f"got down to {smallest} bytes")
    serve_neighbor(neighbor)
    assert Client(None).reply_to(f"AUTH {TOKEN}") == b"ERR gone\n"
    return smallest


with Server(memory="256M") as server:
    Client(NEIGHBOR_TOKEN).put("kept", b"mine")
    ask_all([f"PUT small/{i} 10\n{i:010}\n" for i in range(SMALL_RECORDS)])
    large = [f"large/{i}" for i in range(LARGE_RECORDS)]
    write_all({}, large, MAX_BODY, clients=4)
    client = Client()
    older, _ = client.ask("EXPORT 1000000000")
    write_all({}, large, MAX_BODY, clients=4)
    server.report("wrote the account")

    export, part_count = client.ask("EXPORT 1")
    client.put("late", b"x")
    assert part_count == SMALL_RECORDS + LARGE_RECORDS and client.ask(f"LEAVE {export}") == [1]
    server.report("left, with a part for each record")
    assert pending(client, export) == list(range(1, part_count + 2))
    server.report("listed them all as pending")

    parts = enumerate(client.parts(export), 1)
    receipts = [f"GOT {export} {number} {part['checksum']}\n" for number, part in parts]
    held_back = [1, 1000, 1001, len(receipts)]
    ask_all([line for number, line in enumerate(receipts, 1) if number not in held_back])
    server.report("gave nearly every receipt")
    assert pending(client, export) == held_back
    server.report("listed the rest")
    for number in held_back:
        assert client.reply_to(f"ERASE {export}") == b"ERR pending\n"
        ask_all([receipts[number - 1]])

    assert stored_bytes() > LARGE_RECORDS * MAX_BODY
    began = time.monotonic()
    client.ask(f"ERASE {export}")
    assert time.monotonic() - began < 5, "ERASE wasn't prompt"
    server.report("erased")

    left = restart_and_wait_for_disk(server, 300)
    assert left <= BYTES_AFTER_SWEEP, f"{left} bytes are left after five minutes"

    # The store rewrites all its files a minute after it starts, and then only every eight hours. If
    # the sweep was still going at that minute, a restart stands in for the wait.
    if left > BYTES_LEFT:
        left = restart_and_wait_for_disk(server, 120)
    assert left <= BYTES_LEFT, f"{left} bytes are left after the store has rewritten its files"

#!/usr/bin/env python3
"""Exports a folder from the middle of a large account, so that it takes many batches to plan.

usage: PROGRAM=… PORT=… one_folder.py [RECORDS_OUTSIDE RECORDS_INSIDE], in an empty folder. There
are RECORDS_OUTSIDE on each side of the folder.
"""
import sys

from client import Client, apply_part, write_all
from server import NEIGHBOR_TOKEN, Server

OUTSIDE, INSIDE = map(int, sys.argv[1:] or (2500, 2500))


def section_counts(client, export):
    """Returns the last three words of each section's line in the manifest."""
    (count,) = client.ask(f"MANIFEST {export}")
    lines = [client.input.readline().decode().split() for _ in range(count)]
    return [" ".join(line[2:]) for line in lines if line[0] != "part"]


def restore(client, export):
    """Returns each key and its body's checksum, in the order that the parts added them."""
    copy = {}
    for number, listed in enumerate(client.parts(export), 1):
        apply_part(copy, client.fetch(export, number), listed, part_limit=1_000_000_000)
    return list(copy.items())


with Server(memory="256M") as server:
    folder = {}
    write_all({}, [f"{name}/{i}" for name in "ac" for i in range(OUTSIDE)], 1, clients=48)
    write_all(folder, [f"b/{i}" for i in range(INSIDE)], 1, clients=48)
    neighbor = Client(NEIGHBOR_TOKEN)
    for i in range(10):
        neighbor.put(f"b/{i}x", b"bob's")
    server.report("wrote the accounts")

    client = Client()
    assert client.ask("EXPORT 1 b/") == [1, INSIDE]
    server.report("planned a part for each record")
    assert client.ask("EXPORT 1000000000 b/") == [2, 1]
    server.report("planned one part")
    assert restore(client, 1) == restore(client, 2) == sorted(folder.items())
    server.report("fetched both")

    for key in ["a/0", "b/0", "b/1", "c/0"]:
        client.ask(f"DELETE {key}")
        folder.pop(key, None)
    write_all({}, ["b", "b0"], 2, clients=1)
    write_all(folder, ["b/", "b/2"], 2, clients=1)
    assert client.ask("CLOSE 2") == [1]
    server.report("closed")
    assert dict(restore(client, 2)) == folder
    assert section_counts(client, 2) == [
        f"records={INSIDE} parts=1 prefix=b/",
        f"records={INSIDE - 1} parts=1 prefix=b/",
    ]

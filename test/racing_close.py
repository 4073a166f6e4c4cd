#!/usr/bin/env python3
"""Clients close exports that others are still planning, and whatever one is told has to agree with
the final manifest. Work takes no time in a simulation, so only the built server makes one client's
batch wait while another overtakes it."""
import time
from concurrent.futures import ThreadPoolExecutor

from client import Client, write_all
from server import Server

ROUNDS, EXPORTS, CLOSERS = 12, 8, 3
PATIENCE = 60  # seconds


def begin():
    """Returns the export's ID and its count of parts, once the last round's have been swept."""
    deadline = time.monotonic() + PATIENCE
    reply = Client().reply_other_than(b"ERR busy\n", "EXPORT 1000000000", deadline).split()
    assert reply[0] == b"OK", reply
    return int(reply[1]), int(reply[2])


def close(export):
    """Returns the supplement's count of parts, and the parts that are listed just afterward."""
    client, deadline = Client(), time.monotonic() + PATIENCE
    client.reply_other_than(b"ERR missing\n", f"FETCH {export} 1 9999999999", deadline)
    (count,) = client.ask(f"CLOSE {export}")
    return count, client.parts(export)


def race(editor, exports):
    with ThreadPoolExecutor(EXPORTS * (1 + CLOSERS)) as pool:
        begun = [pool.submit(begin) for _ in exports]
        closed = [pool.submit(close, export) for export in exports for _ in range(CLOSERS)]
        while not all(job.done() for job in begun + closed):
            editor.put("edited", b"again")

    snapshot_counts = dict(job.result() for job in begun)
    for at, job in enumerate(closed):
        export = exports[at // CLOSERS]
        supplement_count, listed = job.result()
        assert listed == editor.parts(export)
        assert snapshot_counts[export] + supplement_count == len(listed), "the counts don't add up"
        assert snapshot_counts[export] == 1


with Server():
    write_all({}, [f"small/{i}" for i in range(3500)], 10, clients=32)
    editor = Client()
    for first in range(1, ROUNDS * EXPORTS, EXPORTS):
        exports = range(first, first + EXPORTS)
        race(editor, exports)
        for export in exports:
            editor.ask(f"DROP {export}")

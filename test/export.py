#!/usr/bin/env python3
"""Exports an account from the built server, for what a simulation can't show: real sockets, the
largest records, memory and time.

usage: PROGRAM=… PORT=… export.py [SMALL_RECORDS LARGE_RECORDS], in an empty folder
"""
import sys
from concurrent.futures import ThreadPoolExecutor

from client import MAX_BODY, Client, apply_part, sha256, write_all
from server import Server

SMALL_RECORDS, LARGE_RECORDS = map(int, sys.argv[1:] or (3000, 24))
PART_LIMIT = 40 << 20

with Server() as server:
    account = {}
    small = [f"small/{i}" for i in range(SMALL_RECORDS)]
    large = [f"large/{i}".ljust(256, "-") for i in range(LARGE_RECORDS)]
    write_all(account, small, 100, clients=64)
    server.report(f"wrote {len(small)} small records")
    write_all(account, large, MAX_BODY, clients=8)
    server.report(f"wrote {len(large)} large records")

    client = Client()
    at_moment = dict(account)
    export, part_count = client.ask(f"EXPORT {PART_LIMIT}")
    server.report(f"planned {part_count} parts")
    tiny_export, tiny_count = client.ask("EXPORT 1")
    assert tiny_count == len(client.parts(tiny_export)) == len(account)
    client.ask(f"DROP {tiny_export}")
    server.report("planned and listed a part for each record")

    # Fetch the parts backward and several at once, while the account is edited.
    with ThreadPoolExecutor(5) as pool:
        edits = pool.submit(write_all, account, small[:500] + large[:4], 50, 8)
        numbers = range(part_count, 0, -1)
        first_time = dict(pool.map(lambda n: (n, sha256(Client().fetch(export, n))), numbers))
        edits.result()
    server.report("fetched the parts during edits")

    for key in small[-100:] + large[-2:]:
        client.ask(f"DELETE {key}")
        del account[key]
    write_all(account, [f"new/{i}" for i in range(12)], MAX_BODY, clients=2)
    at_closing = dict(account)
    (supplement_count,) = client.ask(f"CLOSE {export}")
    client.put(small[0], b"too late")
    server.report(f"closed, with {supplement_count} more parts")

    # Kill the server in the middle of a download, and resume it from the next one.
    client.ask(f"FETCH {export} 1")
    beginning = client.input.read(MAX_BODY + 1000)
    server.kill_and_restart()
    client = Client()
    assert sha256(beginning + client.fetch(export, 1, len(beginning))) == first_time[1]
    server.report("restarted and resumed")

    copy, parts = {}, client.parts(export)
    assert len(parts) == part_count + supplement_count
    for number, listed in enumerate(parts, 1):
        data = client.fetch(export, number)
        assert number > part_count or sha256(data) == first_time[number]
        apply_part(copy, data, listed, PART_LIMIT)
        assert number != part_count or copy == at_moment
    assert copy == at_closing
    server.report("restored the account")

    (size,) = client.ask("GET new/0")
    assert size == MAX_BODY and sha256(client.input.read(size)) == account["new/0"]
    server.process.terminate()
    assert server.process.wait(20) == 0

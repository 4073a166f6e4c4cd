#!/usr/bin/env python3
"""Exports, fetches and drops a hundred folders of a large account in turn, with edits meanwhile.
That has to take under ten seconds, waits included.

usage: PROGRAM=… PORT=… folder_by_folder.py [FOLDERS], in an empty folder
"""
import random
import sys
import time

from client import Client, ask_all, sha256
from server import Server

FOLDERS = int(sys.argv[1]) if sys.argv[1:] else 300


def keys_in(folder):
    return [f"f{folder:03}/{i:04}" for i in range(1000)]


def entry(key, body):
    return f"ADD {key} 10 {sha256(body)}\n".encode() + body + b"\n"


with Server() as server:
    account = {key: b"0123456789" for folder in range(FOLDERS) for key in keys_in(folder)}
    ask_all([f"PUT {key} 10\n{body.decode()}\n" for key, body in account.items()])
    server.report("wrote the account")

    client, deadline = Client(), time.monotonic() + 10
    for folder in range(100):
        reply = client.reply_other_than(b"ERR busy\n", f"EXPORT 1000000 f{folder:03}/", deadline)
        assert reply == b"OK %d 1\n" % (folder + 1), reply
        part = b"".join(entry(key, account[key]) for key in keys_in(folder))
        for edited in [folder, random.randrange(FOLDERS)]:
            key = random.choice(keys_in(edited))
            account[key] = b"%010d" % folder
            client.put(key, account[key])
        assert client.fetch(folder + 1, 1) == part and len(part) == 93_000
        client.ask(f"DROP {folder + 1}")
    server.report("exported a hundred folders")
    assert time.monotonic() < deadline

#!/usr/bin/env python3
"""Fills an account and overwrites it during an export, with the limit on open files that README.md
gives for that. It takes ten minutes and 35 GB of disk.

usage: PROGRAM=… PORT=… open_files.py, in an empty folder
"""
import os
import resource
import sys

sys.path.append(os.path.join(os.path.dirname(__file__), "../test"))
from client import MAX_BODY, Client, write_all
from server import Server

GIGABYTES, CONNECTIONS = 33, 10
LIMIT = 500 + 150 * GIGABYTES + 2 * CONNECTIONS


def limit_files():
    resource.setrlimit(resource.RLIMIT_NOFILE, (1024, LIMIT))


with Server(memory="256M", preexec_fn=limit_files) as server:
    keys = [f"k{i}" for i in range(4000)]
    write_all({}, keys, MAX_BODY, CONNECTIONS)
    Client().ask("EXPORT 1073741824")
    write_all({}, keys, MAX_BODY, CONNECTIONS)
    open_files = os.listdir(f"/proc/{server.process.pid}/fd")
    server.report(f"overwrote it, with {len(open_files)} files open")

#!/usr/bin/env python3
"""Fills an account and overwrites it during an export, with the limit on open files that README.md
gives for that. It takes ten minutes and 35 GB of disk.

usage: PROGRAM=… PORT=… open_files.py, in an empty folder
"""
import os
import resource
import sys

sys.path.append(os.path.join(os.path.dirname(__file__), "../test"))
from export import MAX_BODY, Client, report, start_server, write_all

GIGABYTES, CONNECTIONS = 33, 10
LIMIT = 500 + 150 * GIGABYTES + 2 * CONNECTIONS

os.environ["STET_MEMORY"] = "256M"
server = start_server(preexec_fn=lambda: resource.setrlimit(resource.RLIMIT_NOFILE, (1024, LIMIT)))
try:
    keys = [f"k{i}" for i in range(4000)]
    write_all({}, keys, MAX_BODY, CONNECTIONS)
    Client().ask("EXPORT 1073741824")
    write_all({}, keys, MAX_BODY, CONNECTIONS)
    report(f"overwrote it, with {len(os.listdir(f'/proc/{server.pid}/fd'))} files open", server)
finally:
    server.kill()

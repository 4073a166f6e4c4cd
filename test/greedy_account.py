#!/usr/bin/env python3
"""One account takes all the connections that it can get, and another still has to be served."""
import resource

from export import NEIGHBOR_TOKEN, TOKEN, Client, start_server

MAX_FILES = 1024


def take_all_connections():
    clients = []
    while (client := Client(None)).reply_to(f"AUTH {TOKEN}") == b"OK\n":
        clients.append(client)
    return clients


server = start_server(preexec_fn=lambda: resource.setrlimit(resource.RLIMIT_NOFILE, [MAX_FILES] * 2))
try:
    greedy = take_all_connections()
    Client(NEIGHBOR_TOKEN).put("note", b"x")
finally:
    server.kill()

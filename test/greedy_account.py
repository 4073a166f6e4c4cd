#!/usr/bin/env python3
"""One account takes all the connections that it can get, and leaves each stuck at some stage of a
request. Another account still has to be served, with the largest records."""
import os
import resource
import socket
import time
from concurrent.futures import ThreadPoolExecutor

from client import MAX_BODY, STUCK_TRANSFERS, Client, write_all
from server import NEIGHBOR_TOKEN, TOKEN, Server

STAGES = {"idle": b"", "in a line": b"GET", **STUCK_TRANSFERS}


def limit_files():
    resource.setrlimit(resource.RLIMIT_NOFILE, (1024, 1024))


def take_all_connections(request):
    clients = []
    while (client := Client(None)).reply_to(f"AUTH {TOKEN}") == b"OK\n":
        client.socket.setsockopt(socket.SOL_SOCKET, socket.SO_RCVBUF, 4096)
        clients.append(client)
    with ThreadPoolExecutor(len(clients)) as pool:
        list(pool.map(Client.get_stuck, clients, [request] * len(clients)))
    return clients


def expect_neighbor_is_served():
    client, body = Client(NEIGHBOR_TOKEN), os.urandom(MAX_BODY)
    client.put("film", body)
    export, _ = client.ask("EXPORT 1")
    assert client.fetch(export, 1).endswith(body + b"\n")


for at, (stage, request) in enumerate(STAGES.items()):
    print(stage, flush=True)
    os.mkdir(folder := f"stage{at}")
    with Server(memory="1G", cwd=folder, preexec_fn=limit_files):
        write_all({}, ["k0", "k1", "k2"], MAX_BODY, clients=1)
        Client().ask("EXPORT 1000000000")
        greedy = take_all_connections(request)
        time.sleep(2)  # for the server to fill their buffers
        expect_neighbor_is_served()

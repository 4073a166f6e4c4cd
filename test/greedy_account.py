#!/usr/bin/env python3
"""One account takes all the connections that it can get, and leaves each stuck at some stage of a
request. Another account still has to be served, with the largest records."""
import os
import resource
import socket
import time
from concurrent.futures import ThreadPoolExecutor

from client import MAX_BODY, Client, write_all
from server import NEIGHBOR_TOKEN, TOKEN, Server

STAGES = {
    "idle": b"",
    "in a line": b"GET",
    "in an upload": b"PUT a %d\n" % MAX_BODY + bytes(MAX_BODY - 1),
    "not reading a record": b"GET a\n" * 3,
    "not reading a part": b"FETCH 1 1\n",
}


def limit_files():
    resource.setrlimit(resource.RLIMIT_NOFILE, (1024, 1024))


def take_all_connections(request):
    clients = []
    while (client := Client(None)).reply_to(f"AUTH {TOKEN}") == b"OK\n":
        clients.append(client)
    with ThreadPoolExecutor(len(clients)) as pool:
        list(pool.map(get_stuck, clients, [request] * len(clients)))
    return clients


def get_stuck(client, request):
    client.socket.setsockopt(socket.SOL_SOCKET, socket.SO_RCVBUF, 4096)
    client.socket.settimeout(2)
    try:
        client.socket.sendall(request)
    except TimeoutError:  # The server doesn't read an upload until its turn.
        pass


def expect_neighbor_is_served():
    client, body = Client(NEIGHBOR_TOKEN), os.urandom(MAX_BODY)
    client.put("film", body)
    export, _ = client.ask("EXPORT 1")
    assert client.fetch(export, 1).endswith(body + b"\n")


for at, (stage, request) in enumerate(STAGES.items()):
    print(stage, flush=True)
    os.mkdir(folder := f"stage{at}")
    with Server(memory="1G", cwd=folder, preexec_fn=limit_files):
        write_all({}, ["a", "b", "c"], MAX_BODY, clients=1)
        Client().ask("EXPORT 1000000000")
        greedy = take_all_connections(request)
        time.sleep(2)  # for the server to fill their buffers
        expect_neighbor_is_served()

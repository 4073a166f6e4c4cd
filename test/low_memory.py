#!/usr/bin/env python3
"""Many slow clients fetch a large part from a server that's short of memory. Some are cut off, but
whatever one has received must be the start of the part, or it couldn't resume."""
import socket
import time

from client import MAX_BODY, Client, write_all
from server import Server


def read_to_end(client):
    received = bytearray()
    try:
        while chunk := client.socket.recv(1 << 20):
            received += chunk
    except ConnectionResetError:
        pass
    return received


with Server(memory="96M"):
    write_all({}, ["a", "b", "c", "d"], MAX_BODY, clients=1)
    Client().ask("EXPORT 1000000000")
    part = Client().fetch(1, 1)
    whole = f"OK {len(part)}\n".encode() + part

    clients = [Client() for _ in range(90)]
    for client in clients:
        client.socket.sendall(b"FETCH 1 1\n")
        client.socket.shutdown(socket.SHUT_WR)
    time.sleep(4)  # While memory is short, a client has two seconds to read.

    replies = [read_to_end(client) for client in clients]
    assert any(reply != whole for reply in replies), "memory was never short"
    for reply in replies:
        assert reply == b"ERR busy\n" or whole.startswith(reply), reply[-40:]
    assert Client().fetch(1, 1) == part

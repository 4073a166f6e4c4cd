#!/usr/bin/env python3
"""Eight closed exports keep sixteen old versions of one large record, and are all dropped at once.
A server with no room to hold those versions together still has to free them."""
import os
import time

from client import MAX_BODY, Client
from server import Server

with Server(memory="64M"):
    client = Client()
    for export in range(1, 9):
        client.put("film", os.urandom(MAX_BODY))
        client.ask("EXPORT 1")
        client.put("film", os.urandom(MAX_BODY))
        client.ask(f"CLOSE {export}")
    client.put("film", b"last")

    client.socket.sendall(b"".join(b"DROP %d\n" % export for export in range(1, 9)))
    assert [client.input.readline() for _ in range(8)] == [b"OK\n"] * 8

    # All eight places come free.
    deadline = time.monotonic() + 30
    for export in range(9, 17):
        reply = client.reply_other_than(b"ERR busy\n", "EXPORT 1", deadline)
        assert reply == b"OK %d 1\n" % export, reply
    client.ask("DELETE film")

#!/usr/bin/env python3
"""Reads a part slowly through real sockets, whose buffers hide that from the server for minutes at
a time. It takes twelve minutes.

usage: PROGRAM=… PORT=… slow_download.py, in an empty folder
"""
import os
import sys
import time
from concurrent.futures import ThreadPoolExecutor

sys.path.append(os.path.join(os.path.dirname(__file__), "../test"))
from client import MAX_BODY, Client, write_all
from server import Server


def download(bytes_per_second, slow_seconds):
    """Reads at that pace for that long, and then at full speed. Returns what arrives."""
    client, received = Client(), bytearray()
    assert client.ask("FETCH 1 1") == [len(part)]
    try:
        for _ in range(slow_seconds):
            time.sleep(1)
            received += client.input.read(bytes_per_second)
        while len(received) < len(part) and (more := client.input.read1()):
            received += more
    except ConnectionResetError:
        pass
    return received


with Server():
    write_all({}, [f"k{i}" for i in range(5)], MAX_BODY, clients=1)
    assert Client().ask("EXPORT 1073741824") == [1, 1]
    part = Client().fetch(1, 1)
    assert len(part) == 20_971_925

    with ThreadPoolExecutor(3) as pool:
        steady = pool.submit(download, 1000, 6 * 60)
        paused = pool.submit(download, 0, 4 * 60)
        stalled = pool.submit(download, 0, 12 * 60)
    assert steady.result() == part and paused.result() == part
    beginning = stalled.result()
    assert len(beginning) < len(part) and beginning + Client().fetch(1, 1, len(beginning)) == part

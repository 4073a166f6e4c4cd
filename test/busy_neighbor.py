#!/usr/bin/env python3
"""With 1 GB of memory, ann's large transfers mustn't get bob's download cut off."""
import os
import time
from concurrent.futures import ThreadPoolExecutor

from client import MAX_BODY, STUCK_TRANSFERS, Client
from server import NEIGHBOR_TOKEN, TOKEN, Server

PART_SIZE = 50_332_622


def export_large_records(token):
    """Returns the export's one part."""
    client = Client(token)
    for i in range(12):
        client.put(f"k{i}", os.urandom(MAX_BODY))
    assert client.ask("EXPORT 1073741824") == [1, 1]
    return client.fetch(1, 1)


def download(token, part, bytes_per_second, slow_seconds):
    """Reads at that pace for that long, and then at full speed."""
    client = Client(token)
    assert client.ask("FETCH 1 1") == [PART_SIZE]
    at, full_speed_at = 0, time.monotonic() + slow_seconds
    while at < PART_SIZE:
        size = 1 << 20
        if time.monotonic() < full_speed_at:
            time.sleep(0.25)
            size = bytes_per_second // 4
        size = min(size, PART_SIZE - at)
        piece = client.input.read(size)
        assert len(piece) == size and part.startswith(piece, at), f"cut off at {at}"
        at += size


with Server(memory="1G") as server:
    anns, bobs = export_large_records(TOKEN), export_large_records(NEIGHBOR_TOKEN)
    with ThreadPoolExecutor(99) as pool:
        for stage, request in STUCK_TRANSFERS.items():
            print(f"beside clients that are {stage}", flush=True)
            stuck = [Client() for _ in range(99)]
            list(pool.map(Client.get_stuck, stuck, [request] * len(stuck)))
            time.sleep(1)  # for the server to fill their buffers
            download(NEIGHBOR_TOKEN, bobs, 0, 5)
            server.kill_and_restart()

        print("beside steady downloads", flush=True)
        steady = [pool.submit(download, TOKEN, anns, 650_000, 20) for _ in range(95)]
        download(NEIGHBOR_TOKEN, bobs, 20_000, 20)
        for job in steady:
            job.result()

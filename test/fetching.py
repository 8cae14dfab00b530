#!/usr/bin/env python3
"""Large images are fetched whole, however close to its memory limit that takes the server."""
import random
import time
from concurrent.futures import ThreadPoolExecutor

from harness import Client, run_request, running_server, timed


def fetch_together(readers, number, image):
    """Nobody reads at first, so the server takes on as many as it has memory for."""
    for reader in readers:
        reader.stream.write(f"FETCH edge x {number}\n".encode())
        reader.stream.flush()
    time.sleep(0.1)
    with ThreadPoolExecutor(len(readers)) as pool:
        assert all(pool.map(lambda reader: reader.read_image() == image, readers))


def fetches_at_the_edge_of_memory(count=6):
    """At some of these sizes, the last FETCH that's taken on only just fits."""
    client, readers = Client(), [Client() for _ in range(count)]
    sizes = range(6 << 20, 7 << 20, 16 << 10)
    client.listing(run_request("edge", "x", range(1, len(sizes) + 1)))
    for number, size in enumerate(sizes, 1):
        image = random.randbytes(size)
        assert client.send_image("edge", "x", number, number, image) == "OK saved"
        fetch_together(readers, number, image)


with running_server(STET_MEMORY="64M"):
    timed(fetches_at_the_edge_of_memory)

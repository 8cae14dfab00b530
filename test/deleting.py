#!/usr/bin/env python3
"""Image files are deleted from the real disk, while other volunteers fetch and send images."""
import hashlib
import os
import random
import time
from concurrent.futures import ThreadPoolExecutor

from run import Client, run_request, start_server, timed


def files():
    return os.listdir("data/images")


def fetches_that_wait_for_memory(count=24):
    """Only a few fit in memory at once, so the run is withdrawn while the others are waiting."""
    client, readers = Client(), [Client() for _ in range(count)]
    image = random.randbytes(16 << 20)
    client.listing(run_request("fetched", "x", [1]))
    assert client.send_image("fetched", "x", 1, 1, image) == "OK saved"
    for reader in readers:
        reader.stream.write(b"FETCH fetched x 1\n")
        reader.stream.flush()
    time.sleep(0.3)
    assert client.ask("WITHDRAW fetched x") == "OK"
    assert files() == []

    header = f"OK {len(image)} {hashlib.sha256(image).hexdigest()}"

    def read_reply(reader):
        reply = reader.read_line()
        assert reply == "ERR missing" or (reply == header and reader.stream.read(len(image)) == image), reply
        return reply

    with ThreadPoolExecutor(count) as pool:
        assert "ERR missing" in list(pool.map(read_reply, readers))


server = start_server(STET_MEMORY="128M")
try:
    timed(fetches_that_wait_for_memory)
finally:
    server.kill()

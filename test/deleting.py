#!/usr/bin/env python3
"""Image files are deleted from the real disk, while other volunteers fetch and send images."""
import hashlib
import os
import random
import threading
import time
from concurrent.futures import ThreadPoolExecutor

from harness import Client, amend_request, run_request, running_server, timed
from workloads import image_of, send_with_images


def files():
    return os.listdir("data/images")


def ask_amid_writes(request):
    """Another volunteer keeps the store busy meanwhile. The reply has to come within 10 s."""
    client, bystander = Client(), Client()
    with ThreadPoolExecutor(1) as pool:
        start = time.monotonic()
        pending = pool.submit(client.ask, request)
        while not pending.done():
            assert bystander.listing(run_request("busy", "one", [None])) == []
            assert bystander.ask("WITHDRAW busy one") == "OK"
        assert time.monotonic() - start < 10
        return pending.result()


def longest_run():
    timed(send_with_images, "long", "x", range(1, 20_001))
    assert len(files()) == 20_000
    assert timed(ask_amid_writes, amend_request("long", "x", 10_000, 0, [])) == "OK 0"
    kept = {hashlib.sha256(image_of("long", number)).hexdigest() for number in range(1, 10_001)}
    assert set(files()) == kept
    assert timed(ask_amid_writes, "WITHDRAW long x") == "OK"
    assert files() == []


def one_image_coming_and_going(count=8):
    """Each volunteer has a reel, but all send the same bytes, so they keep sharing one file."""

    def volunteer(reel):
        client = Client()
        for _ in range(50):
            client.listing(run_request(reel, "x", [1]))
            assert client.send_image(reel, "x", 1, 1, b"same") == "OK saved"
            assert client.fetch(reel, "x", 1) == b"same"
            assert client.ask(f"WITHDRAW {reel} x") == "OK"

    with ThreadPoolExecutor(count) as pool:
        list(pool.map(volunteer, [f"same{i}" for i in range(count)]))
    assert files() == []


def fetches_that_wait_for_memory(count=24):
    """Only a few fit in memory at once, so the run is withdrawn while the others are waiting."""
    client, readers = Client(), [Client() for _ in range(count)]
    image = random.randbytes(16 << 20)
    client.listing(run_request("fetched", "x", [1]))
    assert client.send_image("fetched", "x", 1, 1, image) == "OK saved"
    header = f"OK {len(image)} {hashlib.sha256(image).hexdigest()}"
    is_withdrawn = threading.Event()

    def fetch_slowly(reader):
        """It never stalls, since the server cuts off a client that does when memory is short."""
        reply = reader.ask("FETCH fetched x 1")
        if reply != "ERR missing":
            assert reply == header, reply
            piece = 256 << 10
            for at in range(0, len(image), piece):
                is_withdrawn.wait(0.05)
                assert reader.stream.read(piece) == image[at:at + piece]
        return reply

    with ThreadPoolExecutor(count) as pool:
        replies = pool.map(fetch_slowly, readers)
        time.sleep(0.3)
        assert client.ask("WITHDRAW fetched x") == "OK"
        assert files() == []
        is_withdrawn.set()
        assert "ERR missing" in list(replies)


with running_server(STET_MEMORY="128M"):
    timed(longest_run)
    timed(one_image_coming_and_going)
    timed(fetches_that_wait_for_memory)

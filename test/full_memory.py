#!/usr/bin/env python3
"""With memory full, a WITHDRAW or an AMEND with no lines works at the first try."""
import os

from harness import Client, run_request, running_server, timed
from workloads import adds_reel, adds_run, ask_when_full, long_marks, send_with_images


def four_reels():
    client = Client()
    client.listing(run_request("big", "x", [1, 2, 3]))
    for i in range(33):
        client.listing(run_request("big", f"run{i}", long_marks(2990 * i, 3000)))
    for reel, size in ("v", 5000), ("m", 8000), ("w", 20_000):
        send_with_images(reel, "x", long_marks(0, size))

    assert ask_when_full("WITHDRAW big x") == "OK"
    assert ask_when_full("AMEND m x 1 0 0") == "OK 0"
    assert ask_when_full("WITHDRAW v x") == "OK"
    assert ask_when_full("WITHDRAW w x") == "OK"
    assert len(os.listdir("data/images")) == 1
    assert adds_reel(Client())


def largest_removals():
    """The reel, its runs, their images and their names are all as large as they may be."""
    for reel in "a" * 64, "w" * 64:
        send_with_images(reel, "x" * 64, long_marks(0, 20_000))
        for i in range(1, 5):
            Client().listing(run_request(reel, f"run{i}", long_marks(19_997 * i, 20_000)))

    assert ask_when_full(f"AMEND {'a' * 64} run4 19999 0 0") == "OK 19999"
    assert ask_when_full(f"AMEND {'a' * 64} {'x' * 64} 0 19998 0") == "OK 0"
    assert ask_when_full(f"WITHDRAW {'w' * 64} {'x' * 64}") == "OK"
    assert len(os.listdir("data/images")) == 3


def removals_that_take_memory():
    """Undoing a join leaves more positions than there were. Memory is filled with such reels."""
    client, count = Client(), 0
    while all(adds_run(client, f"reel{count}", f"run{i}", 20_000) for i in range(5)):
        count += 1
    assert count >= 15
    for i in range(count):
        for run in range(5):
            assert ask_when_full(f"AMEND reel{i} run{run} {10 + run} {12 + run} 0") == "OK 19999"
    assert ask_when_full("WITHDRAW reel0 run0") == "OK"


for check in four_reels, largest_removals, removals_that_take_memory:
    os.mkdir(check.__name__)  # Each starts with no data.
    os.chdir(check.__name__)
    with running_server(STET_MEMORY="128M"):
        timed(check)
    os.chdir("..")

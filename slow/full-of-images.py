#!/usr/bin/env python3
"""Images fill the memory, so a removal edits all of a large index. Run it as full-reel.sh says."""
import os
import sys

sys.path.insert(0, os.path.join(os.path.dirname(__file__), "..", "test"))
from harness import running_server, timed
from workloads import ask_when_full, long_marks, send_with_images


def full_of_images(count=13):
    run = "x" * 64
    for i in range(count):
        send_with_images(f"{i:064}", run, long_marks(0, 20_000))
    for i in range(count):
        if i % 2:
            assert ask_when_full(f"WITHDRAW {i:064} {run}") == "OK"
        else:
            assert ask_when_full(f"AMEND {i:064} {run} 1 0 0") == "OK 0"


with running_server(STET_MEMORY="256M"):
    timed(full_of_images)

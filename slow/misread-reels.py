#!/usr/bin/env python3
"""Reels of 500 runs with a few misreads, and no blanks or repeats, never get ERR tangled.

Run it as full-reel.sh says. Each reel is a list of runs, and the named ones are as slow as we can
make them.
"""
import os
import random
import sys
import time

sys.path.insert(0, os.path.join(os.path.dirname(__file__), "..", "test"))
from harness import Client, run_request, running_server


def scan(start, end, misread=None):
    return [random.getrandbits(64) if at == misread else at for at in range(start, end)]


def all_in_doubt():
    """Every two runs overlap, and none may join."""
    return [scan(i % 150, i % 150 + 198) for i in range(498)] + [scan(0, 400), scan(0, 400, 399)]


def meeting_in_doubt():
    """Two stretches grow a run at a time, and each run overlaps the other side only where it's in doubt."""
    left = [scan(998 - i % 40, 1100 + i // 3) for i in range(249)]
    right = [scan(1090 - i // 3, 1202 + i % 40) for i in range(249)]
    return left[:1] + right + left[1:] + [scan(1000, 1200), scan(1000, 1200, 1199)]


def long_misfit():
    """A long stretch keeps growing, and each time it meets the same short runs that don't fit it."""
    long = [scan(i * 19_000, i * 19_000 + 19_010, 500) for i in range(5)]
    return long + [scan(496, 505)] * 245 + [scan(1000 + 9 * i, 1009 + 9 * i) for i in range(250)]


def long_in_doubt():
    """Short runs lie between two long stretches, and their overlaps with both are in doubt."""
    long = [scan(start, start + 18_000) for start in (0, 17_990, 36_000, 53_990)]
    slips = [scan(35_960, 35_990, 35_960), scan(36_000, 36_030, 36_029)]
    return long + slips + [scan(35_970, 36_020)] * 494


def drawn():
    size = random.choice([300, 3000, 20_000])
    spans = [(0, size)] * random.randint(0, 3)
    longest = (100_000 - size * len(spans)) // 500
    while len(spans) < 500:
        start = random.randrange(size)
        spans.append((start, start + random.randint(longest // 2, longest)))
    runs = [scan(*span) for span in spans]
    for run in random.choices(runs, weights=map(len, runs), k=random.randint(1, 10)):
        run[random.randrange(len(run))] = random.getrandbits(64)
    random.shuffle(runs)
    return [run[::-1] if random.random() < 0.3 else run for run in runs]


def check(reel, runs):
    client, slowest = Client(), {}
    requests = [run_request(reel, f"run{i}", run) for i, run in enumerate(runs)]
    for request in requests + [f"GAPS {reel}", f"REEL {reel}", f"SLIPS {reel} run0"]:
        start = time.monotonic()
        client.raw_listing(request)
        word = request.split()[0]
        slowest[word] = max(slowest.get(word, 0), round(time.monotonic() - start, 1))
    assert client.ask(f"WITHDRAW {reel} run1") == "OK"
    print(reel, slowest, flush=True)


random.seed(1)
with running_server():
    named = [all_in_doubt, meeting_in_doubt, long_misfit, long_in_doubt]
    for number, make in enumerate(named + [drawn] * 6):
        check(f"{make.__name__}{number}", make())

#!/usr/bin/env python3
"""Runs the built server on real sockets, with a real-sized reel and at its limits."""
import hashlib
import os
import random
import sys
import time
from concurrent.futures import ThreadPoolExecutor

from harness import (
    Client, amend_request, marks_of, new_film, positions, run_request, running_server, timed
)
from workloads import many_loops, many_readers


def scan_census(film):
    """Twenty volunteers scan a reel at once. Returns the best sharpness of each mark."""
    sittings = []
    for i in range(20):
        marks = film[max(i * 60 - random.randint(5, 40), 0):(i + 1) * 60]
        sittings.append((f"run{i}", marks[::-1] if i % 4 == 0 else marks, random.randint(1, 99)))
    random.shuffle(sittings)

    def volunteer(run, marks, sharpness):
        client = Client()
        for [number] in client.listing(run_request("census", run, marks, sharpness)):
            mark = marks[int(number) - 1]
            reply = client.send_image("census", run, number, mark, f"{mark} {sharpness}".encode())
            assert reply in ("OK saved", "OK unneeded"), reply

    with ThreadPoolExecutor(len(sittings)) as pool:
        list(pool.map(lambda sitting: volunteer(*sitting), sittings))
    by_sharpness = sorted(sittings, key=lambda sitting: sitting[2])
    return {mark: sharpness for _, marks, sharpness in by_sharpness for mark in marks}


def check_census(film, sharpest):
    client = Client()
    lines = positions(client, "census")
    assert marks_of(lines) == film
    for mark, line in zip(film, lines):
        if mark is not None:
            assert client.fetch("census", line[3], line[4]) == f"{mark} {sharpest[mark]}".encode()


def largest_image():
    client = Client()
    image = random.randbytes(64 << 20)
    assert client.listing(run_request("large", "one", [1])) == [["1"]]
    assert client.send_image("large", "one", 1, 1, image) == "OK saved"
    assert client.fetch("large", "one", 1) == image
    assert client.send_image("large", "one", 1, 1, image) == "OK unneeded"
    with open(f"data/images/{hashlib.sha256(image).hexdigest()}", "r+b") as file:
        file.seek(-1, os.SEEK_END)
        file.write(bytes([image[-1] ^ 1]))
    assert client.send_image("large", "one", 1, 1, image) == "OK saved"
    assert client.fetch("large", "one", 1) == image


def longest_runs():
    client = Client()
    film = new_film(96_000)
    for i in (0, 2, 4, 1, 3):
        wanted = client.listing(run_request("long", f"run{i}", film[i * 19_000:][:20_000]))
        assert len(wanted) == 18_000
    assert marks_of(positions(client, "long")) == film
    assert client.ask(run_request("long", "more", [1])) == "ERR full"
    assert client.ask("WITHDRAW long run2") == "OK"
    assert len(client.listing("GAPS long")) == 4


def many_runs(count, size=200):
    """Every other run comes first, so there are as many stretches as possible before they join."""
    client = Client()
    step = size - 10
    film = new_film(count * step + 10)
    for parity in (0, 1):
        for i in range(parity, count, 2):
            client.listing(run_request("many", f"run{i}", film[i * step:][:size]))
        assert len(client.listing("GAPS many")) == (count if parity == 0 else 2)
    assert marks_of(positions(client, "many")) == film


def slip_among_many():
    """A slip breaks the reel that many_runs left, and amending it makes the reel whole again."""
    client = Client()
    film = marks_of(positions(client, "many"))
    client.listing(amend_request("many", "run1", 4, 6, [0]))
    assert client.listing("SLIPS many run0") == [["DIFFER", "195", "run1", "201"]]
    client.listing(amend_request("many", "run1", 4, 6, [film[194]]))
    assert client.listing("FRAMES many run1")[4] == ["202", f"{film[194]:x}", "50"]
    assert marks_of(positions(client, "many")) == film


def look_alike_frames(count, size=200):
    """Every run has a title card, and the signatures are so short that many others match too."""
    client = Client()
    step = size - 10
    film = [None if mark is None else mark & 0xFFFF for mark in new_film(count * step + 10)]
    film[size // 2::step] = [7] * count
    # The first run's next neighbor is always the last one that it's compared with.
    for i in [0, *range(count - 1, 0, -1)]:
        client.listing(run_request("alike", f"run{i}", film[i * step:][:size]))
    assert marks_of(positions(client, "alike")) == film


def tangled_runs():
    """Nearly every way of lining these up fits, which is as slow as it gets."""
    client, bystander = Client(), Client()
    marks = [None] * 19_995 + [1, 2, 3, 2, 1]
    with ThreadPoolExecutor(1) as pool:
        for i in range(5):
            pending = pool.submit(client.ask, run_request("tangled", f"run{i}", marks))
            while not pending.done():
                start = time.monotonic()
                assert bystander.listing("WANT large one") == []
                assert time.monotonic() - start < 2, "another client was held up"
                time.sleep(0.05)
            if pending.result() == "ERR tangled":
                break
            assert pending.result() == "OK 5"
            assert [int(client.read_line()) for _ in range(5)] == list(range(19_996, 20_001))
            kept = i + 1
    assert sum(line[0] == "RUN" for line in client.listing("REEL tangled")) == kept


def long_blanks():
    """Comparing all these blanks in every way, to look for loops, would take too long."""
    client = Client()
    for i in range(5):
        client.listing(run_request("blanks", f"run{i}", [None] * 19_998 + [i, None]))
    assert [line[0] for line in client.listing("GAPS blanks")] == ["LOOSE"] * 10


def full_memory(film):
    """Once there's no memory for more runs, a real-sized reel can still be listed."""
    client = Client()
    client.listing(run_request("last", "one", film))
    marks = [None] * 20_000
    replies = (client.ask(run_request(f"filler{i}", "one", marks)) for i in range(5000))
    assert next(reply for reply in replies if reply != "OK 0") == "ERR down"
    assert marks_of(positions(Client(), "last")) == film


def main(run_count):
    random.seed(1)
    with running_server():
        film = new_film(1200)
        sharpest = timed(scan_census, film)
        timed(largest_image)
        timed(longest_runs)
        timed(many_runs, run_count)
        timed(slip_among_many)
        timed(look_alike_frames, run_count)
        timed(many_loops, run_count)
        timed(tangled_runs)
        timed(long_blanks)

    with running_server(STET_MEMORY="128M") as server:
        timed(check_census, film, sharpest)
        timed(many_readers, ["REEL long", "GAPS long"])
        timed(full_memory, new_film(5000))
        server.terminate()
        assert server.wait(20) == 0


main(run_count=int(sys.argv[1]) if len(sys.argv) > 1 else 100)

#!/usr/bin/env python3
"""SLIPS, AMEND and FRAMES on full reels, and for many volunteers at once."""
import random

from harness import (
    Client, amend_request, marks_of, new_film, positions, run_request, running_server, timed
)
from workloads import many_readers


def mend_full_reel():
    """Each run misreads a frame of its overlap with the next, and SLIPS says which to amend."""
    client = Client()
    film = new_film(96_000)
    for i in range(5):
        marks = film[i * 19_000:][:20_000]
        if i < 4:
            marks[19_500] = i
        client.listing(run_request("slips", f"run{i}", marks))
    assert client.ask(amend_request("slips", "run0", 1, 2, [1])) == "ERR full"

    for i in range(4):
        assert client.listing(f"SLIPS slips run{i}") == [["DIFFER", "19501", f"run{i + 1}", "501"]]
        mark = film[i * 19_000 + 19_500]
        assert ["20001"] in client.listing(amend_request("slips", f"run{i}", 19_500, 19_502, [mark]))
        assert client.listing(f"FRAMES slips run{i}")[19_500] == ["20001", f"{mark:x}", "50"]
    assert marks_of(positions(client, "slips")) == film

    # The largest amendment turns a whole run round.
    marks = film[38_000:58_000][::-1]
    wanted = client.listing(amend_request("slips", "run2", 0, 0, marks))
    assert wanted == [[str(20_002 + i)] for i, mark in enumerate(marks) if mark is not None]
    assert marks_of(positions(client, "slips")) == film


def few_signatures():
    """With only four signatures, rows match by chance all along the runs."""
    client = Client()
    for i in range(5):
        client.listing(run_request("chance", f"run{i}", random.choices(range(4), k=20_000)))
    lines = client.listing("SLIPS chance run0")
    places = [(int(frame), run, int(other_frame)) for _, frame, run, other_frame in lines]
    assert len(places) > 20_000 and places == sorted(set(places))


def look_alike_frames():
    """Comparing these blanks in every way would take too long."""
    client = Client()
    for i in range(2):
        client.listing(run_request("blanks", f"run{i}", [10 + i, 1, 2, 3] + [None] * 19_996))
    assert client.listing("SLIPS blanks run0") == [["DIFFER", "1", "run1", "1"]]


random.seed(1)
with running_server(STET_MEMORY="128M"):
    timed(mend_full_reel)
    timed(few_signatures)
    timed(look_alike_frames)
    timed(many_readers, ["SLIPS chance run0", "FRAMES slips run2"], 50)

#!/usr/bin/env python3
"""A few misread frames never get ERR tangled on a reel that has no blanks or repeats."""
from harness import Client, amend_request, marks_of, positions, run_request, running_server, timed

FILM = list(range(1, 3001))


def misread(marks, number, mark):
    return [*marks[:number - 1], mark, *marks[number:]]


def send_short_runs(client, reel):
    for i in range(450):
        client.listing(run_request(reel, f"run{i}", FILM[6 * i:][:200]))


def one_misread():
    client = Client()
    send_short_runs(client, "one")
    client.listing(run_request("one", "a", FILM))
    wanted = client.listing(run_request("one", "b", misread(FILM, 2991, 0xFFFF)))
    assert wanted == [[str(number)] for number in range(1, 3001)]
    assert client.listing("SLIPS one b") == [["DIFFER", "2991", "a", "2991"]]
    client.listing(amend_request("one", "b", 2990, 2992, [0xBAF]))
    assert marks_of(positions(client, "one")) == FILM


def two_misreads(reel, withdraws):
    client = Client()
    for run in "ab":
        client.listing(run_request(reel, run, FILM))
    send_short_runs(client, reel)
    client.listing(amend_request(reel, "b", 2990, 2992, [0xFFFF]))
    client.listing(run_request(reel, "c", misread(FILM, 10, 0xFFFE)))
    if withdraws:
        assert client.ask(f"WITHDRAW {reel} b") == "OK"
    else:
        wanted = client.listing(amend_request(reel, "b", 2990, 2992, [0xBAF]))
        assert wanted == [[str(number)] for number in [*range(1, 2991), 3002, *range(2992, 3001)]]
    client.listing(amend_request(reel, "c", 9, 11, [0xA]))
    assert marks_of(positions(client, reel)) == FILM


with running_server():
    timed(one_misread)
    timed(two_misreads, "amended", False)
    timed(two_misreads, "withdrawn", True)

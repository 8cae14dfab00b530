#!/usr/bin/env python3
"""With memory full, a WITHDRAW or an AMEND with no lines works at the first try."""
import itertools
import os
from concurrent.futures import ThreadPoolExecutor

from run import Client, run_request, start_server, timed

fillers = itertools.count()


def marks(start, size):
    """These have 16 digits, so they take the most room."""
    return range((1 << 63) + start, (1 << 63) + start + size)


def adds_reel(client, size=3000):
    reply = client.ask(run_request(f"filler{next(fillers)}", "x", marks(0, size)))
    if reply == "ERR down":
        return False
    assert reply == f"OK {size}", reply
    for _ in range(size):
        client.stream.readline()
    return True


def ask_when_full(request):
    client = Client()
    while adds_reel(client):
        pass
    return Client().ask(request)


def send_with_images(reel, run, film, connections=32):
    Client().listing(run_request(reel, run, film))

    def volunteer(share):
        client = Client()
        for at in range(share, len(film), connections):
            assert client.send_image(reel, run, at + 1, film[at], f"{reel} {at}".encode()) == "OK saved"

    with ThreadPoolExecutor(connections) as pool:
        list(pool.map(volunteer, range(connections)))


def four_reels():
    client = Client()
    client.listing(run_request("big", "x", [1, 2, 3]))
    for i in range(33):
        client.listing(run_request("big", f"run{i}", marks(2990 * i, 3000)))
    for reel, size in ("v", 5000), ("m", 8000), ("w", 20_000):
        send_with_images(reel, "x", marks(0, size))

    assert ask_when_full("WITHDRAW big x") == "OK"
    assert ask_when_full("AMEND m x 1 0 0") == "OK 0"
    assert ask_when_full("WITHDRAW v x") == "OK"
    assert ask_when_full("WITHDRAW w x") == "OK"
    assert len(os.listdir("data/images")) == 1
    assert adds_reel(Client())


for check in [four_reels]:
    os.mkdir(check.__name__)
    os.chdir(check.__name__)
    server = start_server(STET_MEMORY="128M")
    try:
        timed(check)
    finally:
        server.kill()
        server.wait()
    os.chdir("..")

"""The large loads that more than one script puts on the server."""
import itertools
from concurrent.futures import ThreadPoolExecutor

from harness import Client, new_film, run_request

fillers = itertools.count()


def image_of(reel, number):
    return f"{reel} {number}".encode()


def send_with_images(reel, run, film, connections=32):
    """Sends a run with no blanks, and then `image_of` each of its frames."""
    Client().listing(run_request(reel, run, film))
    frames = list(enumerate(film, 1))

    def volunteer(share):
        client = Client()
        for number, mark in frames[share::connections]:
            assert client.send_image(reel, run, number, mark, image_of(reel, number)) == "OK saved"

    with ThreadPoolExecutor(connections) as pool:
        list(pool.map(volunteer, range(connections)))


def many_loops(count, size=200):
    """Every run begins and ends with the same cards, so every two of them form a loop."""
    client = Client()
    cards = [1, 2, 3]
    for i in range(count):
        client.listing(run_request("loops", f"run{i}", cards + new_film(size - 6) + cards))
    pairs = itertools.combinations(range(1, count + 1), 2)
    expected = [["LOOP", str(stretch), str(other)] for stretch, other in pairs]
    assert client.listing("GAPS loops")[2 * count:] == expected


def many_readers(requests, count=100):
    """Their listings don't all fit in the server's memory at once, so they have to wait for it."""
    clients = [Client() for _ in range(count)]
    for request in requests:
        expected = clients[0].raw_listing(request)
        with ThreadPoolExecutor(count) as pool:
            assert all(pool.map(lambda client: client.raw_listing(request) == expected, clients))


def long_marks(start, size):
    """These have 16 digits, so they take the most room."""
    return range((1 << 63) + start, (1 << 63) + start + size)


def adds_run(client, reel, run, size):
    reply = client.ask(run_request(reel, run, long_marks(0, size)))
    if reply == "ERR down":
        return False
    assert reply == f"OK {size}", reply
    for _ in range(size):
        client.stream.readline()
    return True


def adds_reel(client):
    return adds_run(client, f"filler{next(fillers)}", "x", 3000)


def ask_when_full(request):
    """Adds reels until there's no memory for another, and then makes the request."""
    client = Client()
    while adds_reel(client):
        pass
    return Client().ask(request)

"""What every script needs: the built server, a client for it, and film to send."""
import contextlib
import hashlib
import os
import random
import socket
import subprocess
import time

PORT = int(os.environ["PORT"])
TOKEN = "token-of-volunteer-ann"


@contextlib.contextmanager
def running_server(**settings):
    """The server keeps its data in ./data. It's killed when the block ends, as in a crash."""
    server = subprocess.Popen(
        [os.environ["PROGRAM"], "--listen", f"127.0.0.1:{PORT}"],
        env={**os.environ, "TOKENS": f"ann:{TOKEN}", **settings},
        stdout=subprocess.PIPE,
    )
    try:
        assert server.stdout.readline().startswith(b"listening"), "the server didn't start"
        yield server
    finally:
        server.kill()
        server.wait()


class Client:
    def __init__(self):
        self.stream = socket.create_connection(("127.0.0.1", PORT), timeout=120).makefile("rwb")
        assert self.ask(f"HELLO {TOKEN}") == "OK ann"

    def read_line(self):
        return self.stream.readline().decode().rstrip("\n")

    def ask(self, request, body=b""):
        self.stream.write(request.encode() + b"\n" + body)
        self.stream.flush()
        return self.read_line()

    def raw_listing(self, request):
        reply = self.ask(request)
        assert reply.startswith("OK "), reply
        return [self.stream.readline() for _ in range(int(reply[3:]))]

    def listing(self, request):
        return [line.decode().split() for line in self.raw_listing(request)]

    def send_image(self, reel, run, number, mark, image):
        checksum = hashlib.sha256(image).hexdigest()
        return self.ask(f"IMAGE {reel} {run} {number} {mark:x} {len(image)} {checksum}", image)

    def fetch(self, reel, run, number):
        self.stream.write(f"FETCH {reel} {run} {number}\n".encode())
        self.stream.flush()
        return self.read_image()

    def read_image(self):
        _, size, checksum = self.read_line().split()
        image = self.stream.read(int(size))
        assert hashlib.sha256(image).hexdigest() == checksum
        return image


def run_request(reel, run, marks, sharpness=50):
    """A mark of None is a blank frame."""
    lines = ["blank" if mark is None else f"{mark:x} {sharpness}" for mark in marks]
    return "\n".join([f"RUN {reel} {run} {len(marks)}"] + lines)


def amend_request(reel, run, left, right, marks):
    lines = run_request(reel, run, marks).split("\n")[1:]
    return "\n".join([f"AMEND {reel} {run} {left} {right} {len(marks)}"] + lines)


def new_film(size):
    """Every tenth frame is blank."""
    return [None if i % 10 == 9 else random.getrandbits(64) for i in range(size)]


def positions(client, reel):
    lines = client.listing(f"REEL {reel}")
    assert sum(line[0] == "STRETCH" for line in lines) == 1
    return [line for line in lines if line[0] not in ("STRETCH", "RUN")]


def marks_of(lines):
    return [None if line[0] == "BLANK" else int(line[2], 16) for line in lines]


def timed(work, *arguments):
    start = time.monotonic()
    result = work(*arguments)
    print(f"{work.__name__}: {time.monotonic() - start:.1f} s", flush=True)
    return result

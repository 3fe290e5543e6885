"""What the scripts share. PROGRAM is the server's path, and PORT is a free port."""
import contextlib
import itertools
import json
import math
import os
import random
import socket
import string
import subprocess
import tempfile
import threading
import time
from concurrent.futures import ThreadPoolExecutor

PORT = int(os.environ["PORT"])
TOKEN = "0123456789abcdef"
MAX_LINE_SIZE = 1 << 20
OK = {"type": "ok"}
FULL = {"type": "error", "code": "full", "message": "the server is full"}

rng = random.Random(1)


class Client:
    def __init__(self, *commands, buffer_size=None):
        self.socket = socket.socket()
        self.socket.settimeout(120)
        if buffer_size:
            self.socket.setsockopt(socket.SOL_SOCKET, socket.SO_RCVBUF, buffer_size)
        self.socket.connect(("127.0.0.1", PORT))
        self.lines = self.socket.makefile("rb")
        self.run(*commands)

    def send(self, *commands):
        self.socket.sendall("".join(command + "\n" for command in commands).encode())

    def close(self):
        self.lines.close()
        self.socket.close()

    def leave(self):
        """Closes, once the server has let go of the connection."""
        self.socket.shutdown(socket.SHUT_WR)
        self.lines.read()
        self.close()

    def receive(self):
        return json.loads(self.lines.readline())

    def run(self, *commands):
        self.send(*commands)
        for _ in commands:
            reply = self.receive()
            assert reply == OK, reply


@contextlib.contextmanager
def server(*options, log=None, **settings):
    """Starts the server, and yields a publisher's connection to it."""
    command = [os.environ["PROGRAM"], "--listen", f"127.0.0.1:{PORT}", *options]
    folder = tempfile.TemporaryDirectory(dir=".")
    environment = {**os.environ, "PUBLISHERS": f"desk:{TOKEN}", "DATA": folder.name, **settings}
    process = subprocess.Popen(command, env=environment, stdout=subprocess.PIPE, stderr=log)
    with folder, process:
        try:
            assert process.stdout.readline().startswith(b"listening")
            yield Client(f"login {TOKEN}")
        finally:
            process.terminate()
    assert process.returncode == 0


def publish(article_id, headline, body=""):
    article = {"id": str(article_id), "headline": headline, "body": body}
    return "publish " + json.dumps(article, ensure_ascii=False)


def withdraw(article_id):
    return "withdraw " + json.dumps({"id": str(article_id)})


def gap(number):
    return {"type": "gap", "from": number, "to": number}


def largest(article_id, headline, unit):
    """Returns a publish command that repeats `unit` until it fills a line exactly."""
    room = MAX_LINE_SIZE - len(publish(article_id, headline).encode())
    count, padding = divmod(room, len(unit.encode()))
    return publish(article_id, headline, unit * count + " " * padding)


def random_text(words, letters=5):
    return " ".join("".join(rng.choices(string.ascii_lowercase, k=letters)) for _ in range(words))


def expect_prompt_news(desk, awake, article_id, headline="News", size=1_000_000):
    start = time.monotonic()
    desk.run(publish(article_id, headline, "some more words " * (size // 16)))
    message = awake.receive()
    assert "article" in message and message["article"]["id"] == str(article_id), message
    assert time.monotonic() - start < 2


def token(reader):
    return f"reader-{reader}-0123456789abcdef"


def readers(count):
    return ",".join(f"r{i}:{token(i)}" for i in range(count))


def sign_in_command(reader, after=0):
    return f"reader {token(reader)} {after}"


def sign_in(reader, *commands, after=0, buffer_size=None):
    """Returns a new connection of the reader with that index, once the commands have had `ok`."""
    return Client(sign_in_command(reader, after), *commands, buffer_size=buffer_size)


def save_searches(reader, *commands):
    sign_in(reader, *commands).leave()


def read_catch_up(reader, after=0, until=lambda number: False, deadline=math.inf):
    """Returns the deliveries by their numbers, and the numbers that came in gaps.

    It stops at the answer to a `list`, or once `until` is true of the number that it has reached.
    """
    deliveries, lost = {}, []
    while not until(after):
        message = reader.receive()
        assert time.monotonic() < deadline, f"it's only at {after}, with {len(lost)} lost"
        if message["type"] == "searches":
            break
        if message["type"] == "gap":
            assert after < message["from"] <= message["to"], (after, message)
            after = message["to"]
            lost += range(message["from"], after + 1)
        else:
            assert message["type"] == "article" and after < message["number"], (after, message)
            after = message["number"]
            deliveries[after] = message
    return deliveries, lost


def run_in_batches(client, commands):
    """A long list can't be sent at once, since its replies would fill the socket."""
    commands = iter(commands)
    while batch := list(itertools.islice(commands, 100)):
        client.run(*batch)


@contextlib.contextmanager
def steady_news(desk, commands, per_second):
    """Runs the commands in the background. Yields a list of when each was sent."""
    sent, stop = [], threading.Event()

    def run():
        start = time.monotonic()
        for i, command in enumerate(commands):
            if stop.wait(start + i / per_second - time.monotonic()):
                return
            sent.append(time.monotonic())
            desk.run(command)

    with ThreadPoolExecutor(1) as pool:
        running = pool.submit(run)
        try:
            yield sent
        finally:
            stop.set()
        running.result()

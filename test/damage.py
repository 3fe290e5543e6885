#!/usr/bin/env python3
"""Damages the built server's files, and catches up through the damage."""
import pathlib
import re
import tempfile

from helpers import Client, publish, readers, run_in_batches, server, token


def oldest_file(folder):
    """Articles only reach such a file once there are many megabytes of them."""
    return min(pathlib.Path(folder, "store").glob("*.table"))


def flip_bit(path, share):
    with open(path, "r+b") as file:
        file.seek(int(path.stat().st_size * share))
        [byte] = file.read(1)
        file.seek(-1, 1)
        file.write(bytes([byte ^ 4]))


def catch_up(reader, after, newest):
    """Returns the deliveries by their numbers, and the numbers that came in gaps."""
    deliveries, lost = {}, []
    while after < newest:
        message = reader.receive()
        assert message.get("from", message.get("number")) == after + 1, (after, message)
        after = message.get("to", after + 1)
        if message["type"] == "gap":
            lost += range(message["from"], after + 1)
        else:
            deliveries[after] = message
    return deliveries, lost


def numbers_logged(log):
    log.seek(0)
    ranges = re.findall(r"damage .* articles? (\d+)(?: to (\d+))?", log.read())
    return [i for first, last in ranges for i in range(int(first), int(last or first) + 1)]


def one_flipped_bit_costs_only_the_articles_beside_it():
    with tempfile.TemporaryDirectory(dir=".") as folder, tempfile.TemporaryFile("a+") as log:
        with server(READERS=readers(1), DATA=folder) as desk:
            Client(f"reader {token(0)} 0", "watch oil oil").close()
            texts = ((i, f"text{i:05} " * 100) for i in range(1, 40_001))
            run_in_batches(desk, (publish(i, "Oil news", text) for i, text in texts))

        flip_bit(oldest_file(folder), 0.35)
        with server(READERS=readers(1), DATA=folder, log=log) as desk:
            ann = Client(f"reader {token(0)} 0")
            _, lost = catch_up(ann, 0, 40_000)
            assert 1 <= len(lost) <= 2 and numbers_logged(log) == lost, lost
            desk.run(publish(40_001, "Oil news"))
            assert ann.receive()["number"] == 40_001


one_flipped_bit_costs_only_the_articles_beside_it()

#!/usr/bin/env python3
"""Damages the built server's files, and catches up through the damage."""
import contextlib
import pathlib
import random
import re
import shutil
import tempfile
import time

from helpers import publish, read_catch_up, readers, run_in_batches, save_searches, server, sign_in


def oldest_file(folder):
    """Articles only reach such a file once there are many megabytes of them."""
    return min(pathlib.Path(folder, "store").glob("*.table"))


def flip_bit(path, share):
    with open(path, "r+b") as file:
        file.seek(int(path.stat().st_size * share))
        [byte] = file.read(1)
        file.seek(-1, 1)
        file.write(bytes([byte ^ 4]))


def expect_every_number(reader, newest):
    """Each has to come as a delivery or in a gap. Returns them as `read_catch_up` does."""
    deliveries, lost = read_catch_up(reader, until=lambda number: number >= newest)
    assert sorted([*deliveries, *lost]) == list(range(1, newest + 1))
    return deliveries, lost


def numbers_logged(log):
    log.seek(0)
    ranges = re.findall(r"damage .* articles? (\d+)(?: to (\d+))?", log.read())
    return [i for first, last in ranges for i in range(int(first), int(last or first) + 1)]


def one_flipped_bit_costs_only_the_articles_beside_it():
    with tempfile.TemporaryDirectory(dir=".") as folder, tempfile.TemporaryFile("a+") as log:
        with server(READERS=readers(1), DATA=folder) as desk:
            save_searches(0, "watch oil oil")
            texts = ((i, f"text{i:05} " * 100) for i in range(1, 40_001))
            run_in_batches(desk, (publish(i, "Oil news", text) for i, text in texts))

        flip_bit(oldest_file(folder), 0.35)
        with server(READERS=readers(1), DATA=folder, log=log) as desk:
            ann = sign_in(0)
            _, lost = expect_every_number(ann, 40_000)
            assert 1 <= len(lost) <= 2 and numbers_logged(log) == lost, lost
            desk.run(publish(40_001, "Oil news"))
            assert ann.receive()["number"] == 40_001


COUNT = 2000
SMALL = {"READERS": readers(1), "STET_MEMORY": "64M"}  # With this little, files are written sooner.


def make_history(folder):
    """Returns what came live. Texts, ids and edits each make up a good part of the oldest file."""
    rng, live = random.Random(1), {}
    with server(DATA=folder, **SMALL) as desk:
        ann = sign_in(0)
        for i in range(1, COUNT + 1):
            ann.run(f"watch s{i % 3} oil{i % 5} -{rng.randbytes(30).hex()}", "watch oil oil")
            text = rng.randbytes(40).hex() + " and more" * 300
            desk.run(publish(rng.randbytes(30).hex(), f"Oil oil{i % 7}", text))
            live[i] = ann.receive()
    return live


@contextlib.contextmanager
def copy_of(original):
    with tempfile.TemporaryDirectory(dir=".") as folder:
        yield shutil.copytree(original, folder, dirs_exist_ok=True)


def wherever_the_damage_is_a_catch_up_gives_the_rest(original, live, share):
    """Returns the numbers that were lost."""
    with copy_of(original) as folder, tempfile.TemporaryFile("a+") as log:
        flip_bit(oldest_file(folder), share)
        with server(DATA=folder, log=log, **SMALL) as desk:
            ann = sign_in(0)
            deliveries, lost = expect_every_number(ann, COUNT)
            assert deliveries == {i: live[i] for i in live if i not in lost}
            assert numbers_logged(log) == lost
            desk.run(publish("new", "Oil"))
            assert ann.receive()["number"] == COUNT + 1
            return lost


def a_read_that_fails_for_a_moment_costs_nothing(original, live, share):
    with copy_of(original) as folder, server(DATA=folder, **SMALL):
        flip_bit(oldest_file(folder), share)
        ann = sign_in(0)
        time.sleep(1.5)
        flip_bit(oldest_file(folder), share)
        assert expect_every_number(ann, COUNT) == (live, [])


def a_file_that_fails_for_longer_ends_the_connection_with_no_gap(original, live):
    with copy_of(original) as folder, server(DATA=folder, **SMALL):
        path = oldest_file(folder)
        contents = path.read_bytes()
        path.write_bytes(b"")
        with contextlib.suppress(ConnectionResetError):
            assert sign_in(0).lines.read() == b""
        path.write_bytes(contents)
        assert expect_every_number(sign_in(0), COUNT) == (live, [])


one_flipped_bit_costs_only_the_articles_beside_it()
with tempfile.TemporaryDirectory(dir=".") as original:
    live = make_history(original)
    losses = {
        share: wherever_the_damage_is_a_catch_up_gives_the_rest(original, live, share)
        for share in [0.05, 0.2, 0.35, 0.5, 0.65, 0.8]
    }

    # A text costs its own article and its neighbors, an edit all earlier ones, and the rest nothing.
    of_text = [share for share, lost in losses.items() if 1 <= len(lost) <= 2]
    of_edits = [share for share, lost in losses.items() if 2 < len(lost) == lost[-1] < COUNT]
    harmless = [share for share, lost in losses.items() if not lost]
    assert of_text and of_edits and harmless and len(of_text + of_edits + harmless) == len(losses)
    for share in [of_text[0], of_edits[0]]:
        a_read_that_fails_for_a_moment_costs_nothing(original, live, share)
    a_file_that_fails_for_longer_ends_the_connection_with_no_gap(original, live)

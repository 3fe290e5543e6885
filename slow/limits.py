#!/usr/bin/env python3
"""Fills the built server to its limits, and restarts it. This takes some minutes.

    PROGRAM=tmp/main PORT=7070 slow/limits.py
"""
import contextlib
import itertools
import pathlib
import sys
import tempfile
import time
from concurrent.futures import ThreadPoolExecutor

sys.path.append(str(pathlib.Path(__file__).parent.parent / "test"))
from helpers import (
    FULL, OK, TOKEN, Client, gap, publish, random_text, readers, run_in_batches, save_searches,
    server, sign_in, sign_in_command, steady_news, withdraw,
)


def the_newest_100_000_articles_and_ids_are_kept(folder):
    settings = {"READERS": readers(1), "DATA": folder, "STET_MEMORY": "256M"}
    with server(**settings) as desk:
        save_searches(0, *(f"watch s{i} word{i}" for i in range(1000)))
        for first in range(1, 100_101, 100):
            numbers = range(first, first + 100)
            desk.run(*(publish(str(i).zfill(128), f"word{i % 1000}", "text " * 200) for i in numbers))

    with server(**settings):
        ann = sign_in(0)
        assert ann.receive() == {"type": "gap", "from": 1, "to": 100}
        for i in range(101, 100_101):
            message = ann.receive()
            assert (message["number"], message["searches"]) == (i, [f"s{i % 1000}"])

    with server("--keep", "1", **settings) as desk:
        ann = sign_in(0)
        assert ann.receive() == {"type": "gap", "from": 1, "to": 100_099}
        desk.send(*(publish(str(i).zfill(128), "") for i in [101, 100]))
        assert desk.receive()["code"] == "duplicate" and desk.receive() == OK


def every_kept_article_can_be_withdrawn(folder):
    settings = {"READERS": readers(1), "DATA": folder, "STET_MEMORY": "256M"}
    with server(**settings) as desk:
        save_searches(0, "watch oil oil")
        for command in [lambda article_id: publish(article_id, "Oil"), withdraw]:
            for first in range(1, 100_001, 100):
                desk.run(*(command(str(i).zfill(128)) for i in range(first, first + 100)))

    with server(**settings) as desk:
        desk.run(publish("new", "Oil"), withdraw("2".zfill(128)))
        desk.send(withdraw("1".zfill(128)))
        assert desk.receive()["code"] == "no_such_article"
        ann = sign_in(0)
        assert all(ann.receive() == gap(i) for i in range(1, 100_001))
        assert ann.receive()["number"] == 100_001


def saved_searches_fill_the_server_but_no_address(folder):
    def fill(reader):
        save_searches(reader, *(f"watch s{i} word{i}" for i in range(1000)))

    with server(READERS=readers(251), DATA=folder), ThreadPoolExecutor(50) as pool:
        list(pool.map(fill, range(250)))

    with server(READERS=readers(251), DATA=folder) as desk:
        everyone = [sign_in(i) for i in range(251)]
        guest = Client()
        for late in [guest, everyone.pop()]:
            late.send("watch extra oil")
            assert late.receive()["code"] == "full"

        everyone[0].run("unwatch s0")
        guest.run("watch extra oil")
        desk.run(publish(1, "word1"))
        assert all(reader.receive()["searches"] == ["s1"] for reader in everyone)


def a_catch_up_outruns_four_publishers_at_full_speed(words):
    def news(name):
        return (publish(f"{name}-{i}", f"Oil {time.monotonic()}", body) for i in itertools.count())

    body = random_text(words)
    with server(READERS=readers(1)), contextlib.ExitStack() as publishers:
        save_searches(0, "watch oil oil")
        for name in range(4):
            publishers.enter_context(steady_news(Client(f"login {TOKEN}"), news(name), 10**6))
        time.sleep(2)
        ann, deadline = sign_in(0), time.monotonic() + 30
        while time.monotonic() - float(ann.receive()["article"]["headline"].split()[1]) > 1:
            assert time.monotonic() < deadline
        ann.close()


def searches_leave_room_for_publishers_beside_a_full_archive(folder):
    def watch_all(client, owner):
        """Returns false once they don't all fit. For their size, these take the most memory."""
        client.send(*(f"watch s{j} w{owner}x{j}" + " a" * 32 for j in range(1000)))
        return [client.receive() for _ in range(1000)] == [OK] * 1000

    with server(READERS=readers(9), DATA=folder, STET_MEMORY="256M") as desk:
        for i in range(8):
            reader = sign_in(i)
            assert watch_all(reader, i)
            reader.leave()
        save_searches(8, "watch oil oil")
        bodies = [random_text(1000) for _ in range(500)]
        articles = (publish(str(i).zfill(128), "Oil", bodies[i % 500]) for i in range(110_000))
        run_in_batches(desk, articles)

        # Her catch-up fills the archive's cache, and then everyone takes what room they can.
        ann = sign_in(8, after=90000)
        assert [ann.receive()["number"] for _ in range(20_000)] == list(range(90_001, 110_001))
        crowd = [Client()]
        while watch_all(crowd[-1], len(crowd)):
            crowd.append(Client())
        for i in range(8):
            crowd.append(Client())
            crowd[-1].send(sign_in_command(i, after=110000))
            last_reply = crowd[-1].receive()
        assert last_reply == FULL

        for i in range(10):
            desk.run(publish(f"large{i}", "Oil", random_text(174_000)), withdraw(f"large{i}"))
            assert ann.receive()["type"] in ("article", "gap")
            Client(f"login {TOKEN}").close()


for length in [1000, 6000, 30_000, 170_000]:
    a_catch_up_outruns_four_publishers_at_full_speed(length)
for check in [
    searches_leave_room_for_publishers_beside_a_full_archive,
    the_newest_100_000_articles_and_ids_are_kept,
    every_kept_article_can_be_withdrawn,
    saved_searches_fill_the_server_but_no_address,
]:
    with tempfile.TemporaryDirectory() as data:
        check(data)

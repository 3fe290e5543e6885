#!/usr/bin/env python3
"""Tries a crowd of readers who all catch up after a restart, while publishing goes on."""
import itertools
import tempfile
import time
from concurrent.futures import ThreadPoolExecutor

from helpers import (
    Client, publish, random_text, readers, rng, run_in_batches, save_searches, server, sign_in,
    steady_news,
)

BODIES = [random_text(850, letters=6) for _ in range(100)]


def company_news(numbers):
    return (publish(i, f"News of company{i % 1000}", BODIES[i % 100]) for i in numbers)


def after_a_restart_everyone_is_soon_live(sign_in_time, stalled):
    """Reader I watches company 4 × I, and has missed nothing."""
    def catch_up(i):
        time.sleep(max(start + delays[i] - time.monotonic(), 0))
        reader = sign_in(i, after=1000 + (4 * i or 1000))
        reader.send("list")
        if i == stalled:
            return reader, []
        numbers = []
        while (message := reader.receive())["type"] != "searches":
            assert time.monotonic() < start + sign_in_time + 20
            numbers.append(message.get("number", message))
        assert time.monotonic() < start + sign_in_time + 20
        return reader, numbers

    def watch_live(client):
        for number in itertools.count(2001):
            assert client.receive()["number"] == number
            assert time.monotonic() - sent[number - 2001] < 1
            if is_done:
                return

    with tempfile.TemporaryDirectory(dir=".") as folder:
        settings = {"READERS": readers(250), "DATA": folder}
        with server("--keep", "2000", **settings) as desk:
            crowd = [sign_in(i, f"watch c company{4 * i}") for i in range(250)]
            run_in_batches(desk, company_news(range(1, 2001)))
            for i, reader in enumerate(crowd):
                first = 4 * i or 1000
                assert [reader.receive()["number"] for _ in "12"] == [first, first + 1000]
                reader.close()

        delays = [rng.uniform(0, sign_in_time) for _ in range(250)]
        with ThreadPoolExecutor(251) as pool, server("--keep", "2000", **settings) as desk:
            guest, is_done = Client("watch news news"), False
            with steady_news(desk, company_news(itertools.count(2001)), per_second=20) as sent:
                watching = pool.submit(watch_live, guest)
                start = time.monotonic()
                crowd = list(pool.map(catch_up, range(250)))
                is_done = True
                watching.result()

            # Everyone has had what was due, and gets the rest of a round of companies at once.
            guest.close()
            for i, (reader, numbers) in sorted(enumerate(crowd), key=lambda each: each[0] or 250):
                due = 2000 + (4 * i or 1000)
                desk.run(*company_news(range(max(due - 3, 2001 + len(sent)), due + 1)))
                published = time.monotonic()
                if i != stalled:
                    assert (numbers or [reader.receive()["number"]]) == [due], (i, numbers)
                    assert time.monotonic() - published < 1
                reader.close()


def every_catch_up_ends_with_just_what_was_due(size, searches, topics, per_second):
    """Reader I wants every article whose number is I, modulo `topics`. Each starts anywhere."""
    def news(numbers):
        return (publish(i, f"Topic{i % topics}", BODIES[i % 100]) for i in numbers)

    def watch_topic(i):
        others = (f"watch s{j} nothing{i}x{j}" for j in range(searches - 1))
        save_searches(i, f"watch topic topic{i % topics}", *others)

    def catch_up(i, after):
        time.sleep(rng.uniform(0, 2))
        reader = sign_in(i, after=after)
        for due in itertools.count(after + 1 + (i - after - 1) % topics, topics):
            line = reader.lines.readline()
            assert line.startswith(b'{"type":"article","number":%d,' % due), (i, due, line[:80])
            assert time.monotonic() < deadline, f"{i} is {1500 + len(sent) - due} behind"
            if due > 1500 and time.monotonic() - sent[due - 1501] < 0.5:
                return reader.close()

    with ThreadPoolExecutor(size) as pool, server(READERS=readers(size)) as desk:
        list(pool.map(watch_topic, range(size)))
        run_in_batches(desk, news(range(1, 1501)))
        with steady_news(desk, news(itertools.count(1501)), per_second) as sent:
            deadline = time.monotonic() + 40
            list(pool.map(catch_up, range(size), [rng.randrange(1500) for _ in range(size)]))


# The server keeps each of these crowds live at several times the rate.
for crowd in [(400, 1, 200, 200), (100, 200, 50, 100), (100, 1, 5, 100), (30, 1, 1, 50)]:
    every_catch_up_ends_with_just_what_was_due(*crowd)
after_a_restart_everyone_is_soon_live(sign_in_time=0, stalled=None)
after_a_restart_everyone_is_soon_live(sign_in_time=10, stalled=100)

#!/usr/bin/env python3
"""Tries a crowd of readers who all catch up after a restart, while publishing goes on."""
import contextlib
import itertools
import tempfile
import time
from concurrent.futures import ThreadPoolExecutor

from helpers import (
    Client, publish, random_text, read_catch_up, readers, rng, run_in_batches, save_searches,
    server, sign_in, steady_news,
)

BODIES = [random_text(850, letters=6) for _ in range(100)]


def numbers_about(topic, topics, after):
    """Yields the numbers of a topic's articles. Article N is about topic N, modulo `topics`."""
    return (number for number in itertools.count(after + 1) if number % topics == topic)


# In the restart, each reader watches a company of their own, which has two articles before it.
CROWD_SIZE = 250
COMPANIES = 1000
BEFORE_RESTART = 2 * COMPANIES


def company_news(numbers):
    return (publish(i, f"News of company{i % COMPANIES}", BODIES[i % 100]) for i in numbers)


def company_of(reader):
    return reader * COMPANIES // CROWD_SIZE


def next_due(reader, after):
    return next(numbers_about(company_of(reader), COMPANIES, after))


def serve_crowd_live(desk):
    """Returns the last number that each reader handled. Nobody misses anything."""
    crowd = [sign_in(i, f"watch c company{company_of(i)}") for i in range(CROWD_SIZE)]
    run_in_batches(desk, company_news(range(1, BEFORE_RESTART + 1)))
    handled = [0] * CROWD_SIZE
    for i, reader in enumerate(crowd):
        while (due := next_due(i, handled[i])) <= BEFORE_RESTART:
            assert reader.receive()["number"] == due
            handled[i] = due
        reader.close()
    return handled


@contextlib.contextmanager
def prompt_news_for_a_guest(desk):
    """Publishes 20 articles a second, and expects a guest to get each within a second."""
    def watch(guest):
        for i in itertools.count():
            assert guest.receive()["number"] == BEFORE_RESTART + 1 + i
            assert time.monotonic() - sent[i] < 1
            if is_done:
                return guest.close()

    guest, is_done = Client("watch news news"), False
    news = company_news(itertools.count(BEFORE_RESTART + 1))
    with ThreadPoolExecutor(1) as pool, steady_news(desk, news, per_second=20) as sent:
        watching = pool.submit(watch, guest)
        try:
            yield sent
        finally:
            is_done = True
        watching.result()


def expect_next_article_for_everyone(desk, newest, caught_up):
    """Each has either had just that one in their catch-up, or gets it as soon as it's published."""
    for i in sorted(caught_up, key=lambda i: next_due(i, BEFORE_RESTART)):
        reader, numbers = caught_up[i]
        due = next_due(i, BEFORE_RESTART)
        desk.run(*company_news(range(newest + 1, due + 1)))
        newest, published = max(newest, due), time.monotonic()
        assert (numbers or [reader.receive()["number"]]) == [due], (i, numbers)
        assert time.monotonic() - published < 1


def after_a_restart_everyone_is_soon_live(sign_in_time, stalled):
    """They sign in over `sign_in_time` seconds, and then have 20 more to catch up, with no gap."""
    def come_back(i, delay):
        time.sleep(max(start + delay - time.monotonic(), 0))
        reader = sign_in(i, after=handled[i])
        reader.send("list")
        if i == stalled:
            return reader, []
        deliveries, lost = read_catch_up(reader, handled[i], deadline=start + sign_in_time + 20)
        assert not lost, (i, lost)
        return reader, list(deliveries)

    with tempfile.TemporaryDirectory(dir=".") as folder, ThreadPoolExecutor(CROWD_SIZE) as pool:
        options = ["--keep", str(BEFORE_RESTART)]
        settings = {"READERS": readers(CROWD_SIZE), "DATA": folder}
        with server(*options, **settings) as desk:
            handled = serve_crowd_live(desk)

        delays = [rng.uniform(0, sign_in_time) for _ in range(CROWD_SIZE)]
        with server(*options, **settings) as desk:
            with prompt_news_for_a_guest(desk) as sent:
                start = time.monotonic()
                crowd = list(pool.map(come_back, range(CROWD_SIZE), delays))

            caught_up = {i: each for i, each in enumerate(crowd) if i != stalled}
            expect_next_article_for_everyone(desk, BEFORE_RESTART + len(sent), caught_up)
            for reader, _ in crowd:
                reader.close()


def every_catch_up_ends_with_just_what_was_due(size, searches, topics, per_second):
    """Reader I wants every article whose number is I, modulo `topics`. Each starts anywhere."""
    def news(numbers):
        return (publish(i, f"Topic{i % topics}", BODIES[i % 100]) for i in numbers)

    def watch_topic(i):
        others = (f"watch s{j} nothing{i}x{j}" for j in range(searches - 1))
        save_searches(i, f"watch topic topic{i % topics}", *others)

    def is_live_at(number):
        return number > 1500 and time.monotonic() - sent[number - 1501] < 0.5

    def catch_up(i, after):
        time.sleep(rng.uniform(0, 2))
        reader = sign_in(i, after=after)
        deliveries, lost = read_catch_up(reader, after, until=is_live_at, deadline=deadline)
        reader.close()
        due = itertools.islice(numbers_about(i % topics, topics, after), len(deliveries))
        assert list(deliveries) == list(due) and not lost, (i, after)

    with ThreadPoolExecutor(size) as pool, server(READERS=readers(size)) as desk:
        list(pool.map(watch_topic, range(size)))
        run_in_batches(desk, news(range(1, 1501)))
        with steady_news(desk, news(itertools.count(1501)), per_second) as sent:
            deadline = time.monotonic() + 40
            list(pool.map(catch_up, range(size), [rng.randrange(1500) for _ in range(size)]))


# The server keeps each of these crowds live at several times the rate.
for crowd in [(400, 1, 200, 200), (100, 200, 50, 100), (100, 1, 5, 100), (30, 1, 1, 50)]:
    every_catch_up_ends_with_just_what_was_due(*crowd)
after_a_restart_everyone_is_soon_live(sign_in_time=0, stalled=None)
after_a_restart_everyone_is_soon_live(sign_in_time=10, stalled=100)

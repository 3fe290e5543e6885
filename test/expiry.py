#!/usr/bin/env python3
"""Tries catching up from the oldest kept article, while publishing makes articles expire."""
import itertools
import random
import tempfile
import time
from concurrent.futures import ThreadPoolExecutor

from helpers import (
    publish, read_catch_up, readers, run_in_batches, save_searches, server, sign_in, steady_news,
)


def oil_news(numbers):
    return (publish(number, "Oil news") for number in numbers)


def catch_up_from_0(desk, first_new, per_second):
    """Returns the last number that came in a gap, and the deliveries, which must all follow it."""
    with steady_news(desk, oil_news(itertools.count(first_new)), per_second):
        deadline = time.monotonic() + 5
        ann = sign_in(0)
        ann.send("list")
        deliveries, lost = read_catch_up(ann, deadline=deadline)
        ann.close()
    numbers = [*lost, *deliveries]
    assert numbers == list(range(1, len(numbers) + 1)) and len(numbers) >= first_new - 1
    return len(lost), list(deliveries.values())


def many_changes_of_searches_cost_no_articles():
    with tempfile.TemporaryDirectory(dir=".") as folder:
        settings = {"READERS": readers(1), "DATA": folder}
        with server("--keep", "5000", **settings) as desk:
            save_searches(0, "watch oil oil")
            run_in_batches(desk, oil_news(range(1, 5101)))
            ann = sign_in(0, after=5100)
            for day in range(1, 101):
                ann.run(*(f"watch s{i} company{i} day{day}" for i in range(999)))
                desk.run(*oil_news([5100 + day]))
                assert ann.receive()["number"] == 5100 + day

        with server("--keep", "5000", **settings) as desk:
            lost, _ = catch_up_from_0(desk, first_new=5201, per_second=50)
            assert 200 <= lost <= 300, lost


def random_changes(rng, names, words):
    for name in rng.sample(range(999), names):
        padding = " ".join(f"-w{rng.randrange(10**12)}" for _ in range(words))
        yield f"watch s{name} {rng.choice(['news'] + ['gas'] * 99)} {padding}"
        if rng.random() < 0.1:
            yield f"unwatch s{name}"


def whatever_her_history_a_catch_up_outruns_expiry_and_repeats_the_live_articles(seed):
    rng = random.Random(seed)
    names, words = rng.choice([100, 300, 999]), rng.choice([20, 40, 63])
    with server("--keep", "1000", READERS=readers(1)) as desk:
        ann, live = sign_in(0, "watch oil oil"), []
        changes_after = {1, *rng.sample(range(2, 1000), 3000 // names)}
        for number in range(1, 1001):
            desk.run(*oil_news([number]))
            live.append(ann.receive())
            if number in changes_after:
                run_in_batches(ann, random_changes(rng, names, words))

        # She has to start among articles that are expiring, with her own changes among those.
        lost, deliveries = catch_up_from_0(desk, first_new=1001, per_second=200)
        assert lost <= 200 and deliveries[:1000 - lost] == live[lost:], (seed, lost)


def a_crowd_at_the_oldest_article_outruns_expiry_too():
    def last_number_lost(i):
        reader = sign_in(i)
        _, lost = read_catch_up(reader, until=lambda number: number > 1000)
        reader.close()
        return max(lost, default=0)

    body = " ".join(f"word{i}" for i in range(850))
    news = (publish(i, f"Topic{i % 50}", body) for i in itertools.count(1))
    with ThreadPoolExecutor(250) as pool, server("--keep", "1000", READERS=readers(250)) as desk:
        for i in range(250):
            save_searches(i, f"watch topic topic{i % 50}")
        run_in_batches(desk, itertools.islice(news, 1100))
        with steady_news(desk, news, per_second=50):
            lost = max(pool.map(last_number_lost, range(250)))
        assert lost <= 300, lost


a_crowd_at_the_oldest_article_outruns_expiry_too()
many_changes_of_searches_cost_no_articles()
for seed in range(3):
    whatever_her_history_a_catch_up_outruns_expiry_and_repeats_the_live_articles(seed)

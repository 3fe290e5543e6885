#!/usr/bin/env python3
"""Tries catching up from the oldest kept article, while publishing makes articles expire."""
import itertools
import tempfile
import time

from helpers import Client, publish, readers, run_in_batches, server, steady_news, token


def oil_news(numbers):
    return (publish(number, "Oil news") for number in numbers)


def catch_up_from_0(desk, first_new, per_second):
    """Returns the last number that came in a gap, and the deliveries, which must all follow it."""
    with steady_news(desk, oil_news(itertools.count(first_new)), per_second):
        deadline = time.monotonic() + 5
        ann = Client(f"reader {token(0)} 0")
        ann.send("list")
        lost, deliveries = 0, []
        while (message := ann.receive())["type"] != "searches":
            assert time.monotonic() < deadline, f"{lost} lost, {len(deliveries)} delivered"
            if message["type"] == "gap" and not deliveries:
                assert message["from"] == lost + 1
                lost = message["to"]
            else:
                assert message.get("number") == lost + len(deliveries) + 1, message
                deliveries.append(message)
        ann.close()
    assert lost + len(deliveries) >= first_new - 1
    return lost, deliveries


def many_changes_of_searches_cost_no_articles():
    with tempfile.TemporaryDirectory(dir=".") as folder:
        settings = {"READERS": readers(1), "DATA": folder}
        with server("--keep", "5000", **settings) as desk:
            Client(f"reader {token(0)} 0", "watch oil oil").close()
            run_in_batches(desk, oil_news(range(1, 5101)))
            ann = Client(f"reader {token(0)} 5100")
            for day in range(1, 101):
                ann.run(*(f"watch s{i} company{i} day{day}" for i in range(999)))
                desk.run(*oil_news([5100 + day]))
                assert ann.receive()["number"] == 5100 + day

        with server("--keep", "5000", **settings) as desk:
            lost, _ = catch_up_from_0(desk, first_new=5201, per_second=50)
            assert 200 <= lost <= 300, lost


many_changes_of_searches_cost_no_articles()

#!/usr/bin/env python3
"""Tries catching up on the built server, at the sizes that a simulation can't show."""
import time
from concurrent.futures import ThreadPoolExecutor

from helpers import (
    Client, expect_prompt_news, largest, publish, readers, save_searches, server, sign_in,
)


def publish_olive_news(desk, numbers):
    for first in numbers[::100]:
        desk.run(*(publish(first + i, "Olive news", "some more words " * 384) for i in range(100)))


def a_long_catch_up_runs_into_the_live_articles():
    with server(READERS=readers(1), STET_MEMORY="256M") as desk, ThreadPoolExecutor() as pool:
        save_searches(0, "watch olive olive")
        publish_olive_news(desk, range(1, 5001))
        ann = sign_in(0)
        publishing = pool.submit(publish_olive_news, desk, range(5001, 6001))
        assert [ann.receive()["number"] for _ in range(6000)] == list(range(1, 6001))
        publishing.result()
        ann.run("unwatch olive")


def the_largest_articles_come_again_just_as_they_did():
    with server(READERS=readers(1), STET_MEMORY="256M") as desk:
        ann = sign_in(0, "watch news news", "watch cafe café")
        live = []
        for i, unit in enumerate(["a ", "🎉 Große Cafe\u0301, 東京. ", "\u2028"] * 2):
            desk.run(largest(i, "News", unit))
            live.append(ann.lines.readline())
        again = sign_in(0)
        assert [again.lines.readline() for _ in live] == live


def indexing_the_costliest_articles_side_by_side_causes_no_shortage():
    """A shortage would end the connection of the reader who has paused."""
    with server(READERS=readers(1)) as desk:
        save_searches(0, "watch news news")
        paused = Client("watch first first", buffer_size=4096)
        body = " ".join(f"{i:x}" for i in range(180_000))
        desk.run(*(publish(i, "News" if i else "First", body) for i in range(17)))
        time.sleep(0.5)
        ann = sign_in(0, after=1)
        assert [ann.receive()["number"] for _ in range(16)] == list(range(2, 18))
        assert paused.receive()["number"] == 1


def readers_who_stall_in_a_catch_up_hold_up_nobody(places):
    """They stop at `places` different articles."""
    with server(READERS=readers(601), STET_MEMORY="256M") as desk:
        for i in range(601):
            save_searches(i, "watch s headline:news")
        awake = Client("watch s headline:news")
        for i in range(places):
            expect_prompt_news(desk, awake, f"early{i}")

        stalled = [sign_in(i, after=i % places, buffer_size=4096) for i in range(600)]
        start = time.monotonic()
        late = sign_in(600, after=places - 1)
        assert late.receive()["number"] == places
        assert places > 1 or time.monotonic() - start < 2, "they should have shared the work"
        for i in range(3):
            expect_prompt_news(desk, awake, i)
            assert late.receive()["number"] == places + i + 1
        for reader in stalled:
            reader.close()


def readers_who_pause_in_a_catch_up_can_go_on():
    """There's room for all of their lines, but not for their articles' indexes."""
    with server(READERS=readers(20), STET_MEMORY="256M") as desk:
        for i in range(20):
            save_searches(i, "watch s headline:news")
        desk.run(*(publish(i, "News", "some more words " * 62_500) for i in range(20)))
        paused = [sign_in(i, after=i, buffer_size=65536) for i in range(20)]
        time.sleep(3)
        for i, reader in enumerate(paused):
            assert reader.receive()["number"] == i + 1
            reader.close()


def a_busy_wire_does_not_shut_out_commands_during_a_catch_up():
    with server(READERS=readers(1)) as desk:
        save_searches(0, "watch olive olive")
        publish_olive_news(desk, range(1, 201))
        ann = sign_in(0, buffer_size=4096)
        assert ann.receive()["number"] == 1
        ann.send("list")
        for i in range(1000):  # Two are published for each one that she reads.
            desk.run(*(publish(f"{i}{half}", "Olive", "x" * 6000) for half in "ab"))
            if ann.receive()["type"] == "searches":
                return ann.close()
        assert False, "the command was never answered"


a_long_catch_up_runs_into_the_live_articles()
readers_who_pause_in_a_catch_up_can_go_on()
a_busy_wire_does_not_shut_out_commands_during_a_catch_up()
the_largest_articles_come_again_just_as_they_did()
indexing_the_costliest_articles_side_by_side_causes_no_shortage()
for count in [1, 150]:
    readers_who_stall_in_a_catch_up_hold_up_nobody(places=count)

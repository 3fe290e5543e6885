#!/usr/bin/env python3
"""Tries the built server on real sockets, at the sizes that a simulation can't show."""
import contextlib
import json
import select
from concurrent.futures import ThreadPoolExecutor

from helpers import FULL, OK, Client, expect_prompt_news, largest, publish, server


def marked_texts(message):
    return [
        message["article"][excerpt["field"]][mark["start"]:mark["end"]]
        for excerpt in message["excerpts"]
        for mark in excerpt["marks"]
    ]


def the_largest_articles_are_marked_exactly():
    with server() as desk:
        reader = Client('watch phrase "grosse café"', "watch letter a")
        desk.run(largest(1, "", "🎉 Große Cafe\u0301, 東京. "))
        message = reader.receive()
        count = message["article"]["body"].count("🎉")
        assert marked_texts(message) == ["Große Cafe\u0301"] * count
        assert message["has_every_mark"]

        desk.run(largest(2, "", "a "))
        message = reader.receive()
        assert marked_texts(message) == ["a"] * 100_000
        assert not message["has_every_mark"]


def many_readers_get_a_burst_once_and_in_order():
    with server() as desk:
        searches = [f"watch s{i} word{i}" for i in range(1000)]
        readers = [Client(*searches) for _ in range(40)]
        desk.run(*(publish(i, f"word{i}", f"word{i + 1} word{i}") for i in range(200)))
        for reader in readers:
            for i in range(200):
                assert reader.receive()["searches"] == sorted([f"s{i}", f"s{i + 1}"])
            reader.run("unwatch s0")


def the_costliest_searches_stop_only_their_reader():
    with server() as desk:
        greedy = Client(*(f"watch s{i} " + "near/9(a a) " * 32 for i in range(1000)))
        modest = Client("watch news news")
        for command in [largest(1, "News", "a "), publish(2, "News")]:
            desk.run(command)
            assert modest.receive()["searches"] == ["news"]
        assert not select.select([greedy.socket], [], [], 0)[0], "the others had to wait"
        refusal = greedy.receive()
        assert (refusal["code"], refusal["number"]) == ("too_costly", 1)
        assert greedy.lines.read() == b""


def a_stalled_reader_cannot_take_the_memory_that_publishing_needs(commands):
    with server(STET_MEMORY="256M") as desk:
        stalled, awake = Client("watch news news"), Client("watch news news")
        for i, command in enumerate(commands):
            desk.run(command)
            assert awake.receive()["article"]["id"] == str(i)

        *articles, last = map(json.loads, stalled.lines)
        assert [int(each["article"]["id"]) for each in articles] == list(range(len(articles)))
        assert last["code"] == "fell_behind"


def stalls_on_an_article(topic):
    return Client(f"watch s {topic}", buffer_size=4096)


def stalls_on_replies(topic):
    """Each of these commands is refused with a long reply, which is never read."""
    reader = stalls_on_an_article(topic)
    return send_until_stuck(reader, f"watch s {'?' * 1000}\n".encode() * 10_000)


def stalls_in_mid_line(topic):
    return send_until_stuck(stalls_on_an_article(topic), b"watch s " + b"a" * 1_000_000)


def send_until_stuck(reader, data):
    reader.socket.settimeout(0.1)
    with contextlib.suppress(TimeoutError, ConnectionError):
        reader.socket.sendall(data)
    return reader


def stalled_readers_cannot_stop_the_news(stall, readers, topics, articles, size):
    """The readers are shared out among the topics, and so are the articles."""
    with server(STET_MEMORY="256M") as desk:
        stalled = [stall(f"topic{i % topics}") for i in range(readers)]
        awake = Client("watch news news")
        for i in range(articles):
            expect_prompt_news(desk, awake, i, f"News topic{i % topics}", size)
        for reader in stalled:
            reader.close()


def a_crowd_that_stalls_holds_up_nobody_who_shares_its_search(prompt_readers):
    with server(STET_MEMORY="256M") as desk, ThreadPoolExecutor(prompt_readers) as pool:
        stalled = [stalls_on_an_article("headline:news") for _ in range(600)]
        awake, *others = [Client("watch s headline:news") for _ in range(prompt_readers)]
        for i in range(3):
            lines = [pool.submit(reader.lines.readline) for reader in others]
            expect_prompt_news(desk, awake, i)
            assert all(line.result().endswith(b'"}}\n') for line in lines)
        for reader in stalled:
            reader.close()


def an_article_that_there_is_no_memory_for_is_refused():
    with server(STET_MEMORY="48M") as desk:
        reader = Client("watch news news")
        desk.send(largest(1, "News", "a "))
        assert desk.receive() == FULL
        desk.run(publish(1, "News", "Shorter"))
        assert reader.receive()["article"]["body"] == "Shorter"


def a_search_that_there_is_no_memory_for_is_refused():
    with server(STET_MEMORY="64M") as desk:
        names = [f"s{i}" for i in range(1000)]
        readers, refusals = [], []
        while not refusals:
            assert len(readers) < 10, "these can't all have been kept in 64 MB"
            reader = Client()
            reader.send(*(f"watch {name} " + "a " * 64 for name in names))
            replies = {name: reader.receive() for name in names}
            refusals = [reply["code"] for reply in replies.values() if reply != OK]
            readers.append((reader, [name for name in names if replies[name] == OK]))

        assert set(refusals) == {"full"}
        desk.run(publish(1, "A"))
        for reader, accepted in readers:
            if accepted:
                assert reader.receive()["searches"] == sorted(accepted)


the_largest_articles_are_marked_exactly()
many_readers_get_a_burst_once_and_in_order()
the_costliest_searches_stop_only_their_reader()
a_stalled_reader_cannot_take_the_memory_that_publishing_needs(
    publish(i, "News", "a " * 25_000) for i in range(300)
)
a_stalled_reader_cannot_take_the_memory_that_publishing_needs(
    largest(i, "News", "a ") for i in range(15)
)
for way in [stalls_on_an_article, stalls_on_replies]:
    stalled_readers_cannot_stop_the_news(way, readers=12, topics=12, articles=12, size=1_000_000)
    stalled_readers_cannot_stop_the_news(way, readers=12, topics=12, articles=480, size=50_000)
for way in [stalls_on_an_article, stalls_in_mid_line]:
    stalled_readers_cannot_stop_the_news(way, readers=300, topics=1, articles=3, size=1_000_000)
for count in [1, 100]:
    a_crowd_that_stalls_holds_up_nobody_who_shares_its_search(prompt_readers=count)
an_article_that_there_is_no_memory_for_is_refused()
a_search_that_there_is_no_memory_for_is_refused()

#!/usr/bin/env python3
"""Tries articles that the built server accepts, but can't prepare for some reader."""
import socket
import tempfile
import time

from helpers import (
    FULL, Client, gap, largest, publish, readers, save_searches, server, sign_in, withdraw,
)

GREEDY_WATCH = f"watch {'x' * 64} a"  # Each of 100,000 marks repeats the long name.


def expect_full(reader, number):
    assert reader.receive() == {**FULL, "number": number}
    assert reader.lines.read() == b""


def expect_first_to_be_in_the_way_until_withdrawn(desk):
    expect_full(sign_in(0), 1)
    assert sign_in(0, after=1).receive()["number"] == 2
    desk.run(withdraw(1))
    ann = sign_in(0)
    assert ann.receive() == gap(1) and ann.receive()["number"] == 2


def an_article_that_there_is_no_memory_to_mark_stops_only_that_reader(is_signed_in):
    """One who has signed in can go on past it."""
    with server(READERS=readers(1), STET_MEMORY="96M") as desk:
        greedy = sign_in(0, GREEDY_WATCH) if is_signed_in else Client(GREEDY_WATCH)
        modest = Client("watch news news")
        desk.run(largest(1, "News", "a "))
        assert modest.receive()["article"]["id"] == "1"
        expect_full(greedy, 1)
        if is_signed_in:
            desk.run(publish(2, "A quiet day"))
            expect_first_to_be_in_the_way_until_withdrawn(desk)


def an_article_that_there_is_no_memory_to_index_again_can_be_passed():
    with tempfile.TemporaryDirectory(dir=".") as folder:
        with server(READERS=readers(1), DATA=folder) as desk:
            save_searches(0, "watch news news")
            desk.run(largest(1, "News", "a "), publish(2, "News"))

        with server(READERS=readers(1), DATA=folder, STET_MEMORY="48M") as desk:
            expect_first_to_be_in_the_way_until_withdrawn(desk)


def a_wait_for_memory_that_fails_gives_the_number_too():
    with server(STET_MEMORY="96M") as desk:
        crowd = [Client(GREEDY_WATCH) for _ in range(4)]
        desk.run(largest(1, "", "a "))
        time.sleep(0.3)
        for reader in crowd:
            reader.socket.shutdown(socket.SHUT_WR)  # This ends a wait that could take a minute.
        for reader in crowd:
            expect_full(reader, 1)


a_wait_for_memory_that_fails_gives_the_number_too()
for is_signed_in in [False, True]:
    an_article_that_there_is_no_memory_to_mark_stops_only_that_reader(is_signed_in)
an_article_that_there_is_no_memory_to_index_again_can_be_passed()

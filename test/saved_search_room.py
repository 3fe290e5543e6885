#!/usr/bin/env python3
"""Fills the built server's memory with saved searches, and checks that publishers have room."""
import tempfile
from concurrent.futures import ThreadPoolExecutor

from filling import (
    expect_room_for_publishers, searches_of, small_server, try_to_run, try_to_watch, watch_commands,
)
from helpers import Client, publish, readers, save_searches, server, sign_in, sign_in_command


def listed(client):
    client.send("list")
    return {search["name"]: search["query"] for search in client.receive()["searches"]}


def try_to_sign_in(client, reader):
    [is_taken] = try_to_run(client, sign_in_command(reader, after=1))
    return is_taken


def sign_ins_leave_room(count, words, at_once):
    def save_what_fits(i):
        reader = Client()
        saved = try_to_watch(reader, searches_of(i, words)) if try_to_sign_in(reader, i) else {}
        reader.leave()
        return saved

    with small_server(count) as desk, ThreadPoolExecutor(at_once) as pool:
        desk.run(publish(1, "First"))
        saved = list(pool.map(save_what_fits, range(count)))
        crowd = [Client() for _ in range(count)]
        taken = [try_to_sign_in(client, i) for i, client in enumerate(crowd)]
        expect_room_for_publishers(desk)
        for reader in crowd:
            reader.leave()

        refused = taken.index(False)
        reader = sign_in(refused, after=1)
        assert listed(reader) == saved[refused] and len(saved[refused]) == 1000


def searches_saved_under_a_higher_limit_are_kept_until_there_is_room():
    searches = {f"s{j}": "z" * 1000 for j in range(1000)}
    with tempfile.TemporaryDirectory(dir=".") as folder:
        settings = {"READERS": readers(21), "DATA": folder}
        with server(**settings), ThreadPoolExecutor(20) as pool:
            list(pool.map(lambda i: save_searches(i, *watch_commands(searches)), range(20)))

        with server(STET_MEMORY="96M", **settings) as desk:
            first = Client()
            assert try_to_run(first, sign_in_command(0)) == [False] and listed(first) == {}
            assert try_to_run(sign_in(20), "watch oil oil") == [False]
            desk.run(publish(1, "Oil"))

        with server(**settings):
            assert listed(sign_in(0)) == searches


sign_ins_leave_room(count=20, words=64, at_once=1)
sign_ins_leave_room(count=200, words=3, at_once=10)
searches_saved_under_a_higher_limit_are_kept_until_there_is_room()

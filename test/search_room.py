#!/usr/bin/env python3
"""Fills the built server's memory with searches, and checks that publishers still have room."""
import random
import string
from concurrent.futures import ThreadPoolExecutor

from helpers import FULL, OK, TOKEN, Client, publish, readers, server, token, withdraw

NIGHT = "night-0123456789abcdef"
rng = random.Random(1)
LONG_TEXT = " ".join("".join(rng.choices(string.ascii_lowercase, k=5)) for _ in range(174_000))


def small_server(reader_count):
    publishers = f"desk:{TOKEN},night:{NIGHT}"
    return server(PUBLISHERS=publishers, READERS=readers(reader_count), STET_MEMORY="256M")


def searches_of(reader, words):
    return {f"s{j}": " ".join(f"w{reader}x{j}y{k}" for k in range(words)) for j in range(1000)}


def try_to_run(client, *commands):
    """Returns whether each command was taken."""
    client.send(*commands)
    replies = [client.receive() for _ in commands]
    assert all(reply in (OK, FULL) for reply in replies), replies
    return [reply == OK for reply in replies]


def try_to_watch(client, searches):
    """Returns the searches that were taken."""
    taken = try_to_run(client, *(f"watch {name} {query}" for name, query in searches.items()))
    return dict(search for search, is_taken in zip(searches.items(), taken) if is_taken)


def expect_room_for_publishers(desk):
    desk.run(publish("small", "Oil"), publish("large", "Oil", LONG_TEXT), withdraw(1))
    Client(f"login {NIGHT}").close()


def sign_ins_leave_room(count, words, at_once):
    def save_searches(i):
        reader = Client()
        [is_signed_in] = try_to_run(reader, f"reader {token(i)} 1")
        saved = try_to_watch(reader, searches_of(i, words)) if is_signed_in else {}
        reader.leave()
        return saved

    with small_server(count) as desk, ThreadPoolExecutor(at_once) as pool:
        desk.run(publish(1, "First"))
        saved = list(pool.map(save_searches, range(count)))
        crowd = [Client() for _ in range(count)]
        taken = [try_to_run(reader, f"reader {token(i)} 1")[0] for i, reader in enumerate(crowd)]
        expect_room_for_publishers(desk)
        for reader in crowd:
            reader.leave()

        refused = taken.index(False)
        reader = Client(f"reader {token(refused)} 1")
        reader.send("list")
        listed = {search["name"]: search["query"] for search in reader.receive()["searches"]}
        assert listed == saved[refused] and len(listed) == 1000


def strangers_leave_room():
    with small_server(1) as desk:
        ann = Client(f"reader {token(0)} 0", "watch oil oil")
        strangers = [Client()]
        while len(try_to_watch(strangers[-1], searches_of(len(strangers), words=64))) == 1000:
            strangers.append(Client())
        desk.run(publish(1, "Oil", LONG_TEXT))
        assert ann.receive()["article"]["body"] == LONG_TEXT


strangers_leave_room()
sign_ins_leave_room(count=20, words=64, at_once=1)
sign_ins_leave_room(count=200, words=3, at_once=10)

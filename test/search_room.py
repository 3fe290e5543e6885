#!/usr/bin/env python3
"""Fills the built server's memory with searches, and checks that publishers still have room."""
import json
import tempfile
from concurrent.futures import ThreadPoolExecutor

from helpers import (
    FULL, OK, TOKEN, Client, publish, random_text, readers, save_searches, server, sign_in,
    sign_in_command, withdraw,
)

NIGHT = "night-0123456789abcdef"
LONG_TEXT = random_text(174_000)


def small_server(reader_count):
    publishers = f"desk:{TOKEN},night:{NIGHT}"
    return server(PUBLISHERS=publishers, READERS=readers(reader_count), STET_MEMORY="256M")


def searches_of(reader, words):
    return {f"s{j}": " ".join(f"w{reader}x{j}y{k}" for k in range(words)) for j in range(1000)}


def watch_commands(searches):
    return (f"watch {name} {query}" for name, query in searches.items())


def listed(client):
    client.send("list")
    return {search["name"]: search["query"] for search in client.receive()["searches"]}


def try_to_run(client, *commands):
    """Returns whether each command was taken."""
    client.send(*commands)
    replies = [client.receive() for _ in commands]
    assert all(reply in (OK, FULL) for reply in replies), replies
    return [reply == OK for reply in replies]


def try_to_sign_in(client, reader):
    [is_taken] = try_to_run(client, sign_in_command(reader, after=1))
    return is_taken


def try_to_watch(client, searches):
    """Returns the searches that were taken."""
    taken = try_to_run(client, *watch_commands(searches))
    return dict(search for search, is_taken in zip(searches.items(), taken) if is_taken)


def expect_room_for_publishers(desk):
    desk.run(publish("small", "Oil"), publish("large", "Oil", LONG_TEXT), withdraw(1))
    Client(f"login {NIGHT}").close()


def sign_ins_leave_room(count, words, at_once):
    def save_what_fits(i):
        reader = Client()
        saved = try_to_watch(reader, searches_of(i, words)) if try_to_sign_in(reader, i) else {}
        reader.leave()
        return saved

    with small_server(count) as desk, ThreadPoolExecutor(at_once) as pool:
        desk.run(publish(1, "First"))
        saved = list(pool.map(save_what_fits, range(count)))
        crowd = [Client() for _ in range(count)]
        taken = [try_to_sign_in(client, i) for i, client in enumerate(crowd)]
        expect_room_for_publishers(desk)
        for reader in crowd:
            reader.leave()

        refused = taken.index(False)
        reader = sign_in(refused, after=1)
        assert listed(reader) == saved[refused] and len(saved[refused]) == 1000


def searches_saved_under_a_higher_limit_are_kept_until_there_is_room():
    searches = {f"s{j}": "z" * 1000 for j in range(1000)}
    with tempfile.TemporaryDirectory(dir=".") as folder:
        settings = {"READERS": readers(21), "DATA": folder}
        with server(**settings), ThreadPoolExecutor(20) as pool:
            list(pool.map(lambda i: save_searches(i, *watch_commands(searches)), range(20)))

        with server(STET_MEMORY="96M", **settings) as desk:
            first = Client()
            assert try_to_run(first, sign_in_command(0)) == [False] and listed(first) == {}
            assert try_to_run(sign_in(20), "watch oil oil") == [False]
            desk.run(publish(1, "Oil"))

        with server(**settings):
            assert listed(sign_in(0)) == searches


def strangers_leave_room():
    with small_server(1) as desk:
        ann = sign_in(0, "watch oil oil")
        strangers = [Client()]
        while len(try_to_watch(strangers[-1], searches_of(len(strangers), words=64))) == 1000:
            strangers.append(Client())
        desk.run(publish(1, "Oil", LONG_TEXT))
        assert ann.receive()["article"]["body"] == LONG_TEXT


# Each of these is costly in a different way. The last one's letters each stand for several words.
SHAPES = [
    lambda word: word,
    lambda word: " ".join(f"{word}y{k}" for k in range(33)),
    lambda word: " ".join(f"{word}y{k}".ljust(15, "z") for k in range(64)),
    lambda word: word + "".join(f" -near/1({word} {k})" for k in range(31)),
    lambda word: word.ljust(1024, "z"),
    lambda word: word + "\ufdfa" * 338,
]


def costly_searches(owner, shape):
    return {f"s{j}".ljust(64, "_"): shape(f"w{owner}x{j}") for j in range(1000)}


def fill_by_adding(_desk, crowd, shape):
    for i in range(40):
        crowd.append(Client())
        if not try_to_watch(crowd[-1], costly_searches(i, shape)):
            return


def fill_by_replacing(_desk, crowd, shape):
    crowd += [Client() for _ in range(20)]
    for each_shape in [SHAPES[0], shape]:
        for i, guest in enumerate(crowd):
            try_to_watch(guest, costly_searches(i, each_shape))


def fill_by_catching_up(desk, crowd, shape):
    """Each reader pauses at an article for which they had searches that they've since dropped."""
    for i in range(6):
        ann = sign_in(i, after=i + 1)
        names = try_to_watch(ann, {**costly_searches(i, shape), "s0".ljust(64, "_"): f"topic{i}"})
        desk.run(publish(f"topic{i}", f"Topic{i}", " " * 900_000))
        assert ann.receive()["number"] == i + 2
        ann.run(*(f"unwatch {name}" for name in names))
        ann.leave()
    fill_by_adding(desk, crowd, shape)
    crowd += [sign_in(i, after=i + 1, buffer_size=4096) for i in range(6)]

    # If there isn't the room, a catch-up says so, and names no article.
    for reader in crowd[-6:]:
        start = reader.lines.read(17)
        assert start == b'{"type":"article"' or json.loads(start + reader.lines.read()) == FULL


def however_searches_take_the_room_publishers_have_theirs(fill, shape):
    with small_server(6) as desk:
        desk.run(publish(1, "First"))
        crowd = []
        fill(desk, crowd, shape)
        expect_room_for_publishers(desk)
        for client in crowd:
            client.close()


for shape in SHAPES:
    for fill in [fill_by_adding, fill_by_replacing]:
        however_searches_take_the_room_publishers_have_theirs(fill, shape)
however_searches_take_the_room_publishers_have_theirs(fill_by_catching_up, SHAPES[2])
strangers_leave_room()
sign_ins_leave_room(count=20, words=64, at_once=1)
sign_ins_leave_room(count=200, words=3, at_once=10)
searches_saved_under_a_higher_limit_are_kept_until_there_is_room()

#!/usr/bin/env python3
"""Fills the built server's memory with searches, and checks that publishers still have room."""
import json

from filling import LONG_TEXT, expect_room_for_publishers, searches_of, small_server, try_to_watch
from helpers import FULL, Client, publish, sign_in


def strangers_leave_room():
    with small_server(1) as desk:
        ann = sign_in(0, "watch oil oil")
        strangers = [Client()]
        while len(try_to_watch(strangers[-1], searches_of(len(strangers), words=64))) == 1000:
            strangers.append(Client())
        desk.run(publish(1, "Oil", LONG_TEXT))
        assert ann.receive()["article"]["body"] == LONG_TEXT


# Each of these is costly in a different way. The last one's letters each stand for several words.
SHAPES = [
    lambda word: word,
    lambda word: " ".join(f"{word}y{k}" for k in range(33)),
    lambda word: " ".join(f"{word}y{k}".ljust(15, "z") for k in range(64)),
    lambda word: word + "".join(f" -near/1({word} {k})" for k in range(31)),
    lambda word: word.ljust(1024, "z"),
    lambda word: word + "\ufdfa" * 338,
]


def costly_searches(owner, shape):
    return {f"s{j}".ljust(64, "_"): shape(f"w{owner}x{j}") for j in range(1000)}


def fill_by_adding(_desk, crowd, shape):
    for i in range(40):
        crowd.append(Client())
        if not try_to_watch(crowd[-1], costly_searches(i, shape)):
            return


def fill_by_replacing(_desk, crowd, shape):
    crowd += [Client() for _ in range(20)]
    for each_shape in [SHAPES[0], shape]:
        for i, guest in enumerate(crowd):
            try_to_watch(guest, costly_searches(i, each_shape))


def fill_by_catching_up(desk, crowd, shape):
    """Each reader pauses at an article for which they had searches that they've since dropped."""
    for i in range(6):
        ann = sign_in(i, after=i + 1)
        names = try_to_watch(ann, {**costly_searches(i, shape), "s0".ljust(64, "_"): f"topic{i}"})
        desk.run(publish(f"topic{i}", f"Topic{i}", " " * 900_000))
        assert ann.receive()["number"] == i + 2
        ann.run(*(f"unwatch {name}" for name in names))
        ann.leave()
    fill_by_adding(desk, crowd, shape)
    crowd += [sign_in(i, after=i + 1, buffer_size=4096) for i in range(6)]

    # If there isn't the room, a catch-up says so, and names no article.
    for reader in crowd[-6:]:
        start = reader.lines.read(17)
        assert start == b'{"type":"article"' or json.loads(start + reader.lines.read()) == FULL


def however_searches_take_the_room_publishers_have_theirs(fill, shape):
    with small_server(6) as desk:
        desk.run(publish(1, "First"))
        crowd = []
        fill(desk, crowd, shape)
        expect_room_for_publishers(desk)
        for client in crowd:
            client.close()


for shape in SHAPES:
    for fill in [fill_by_adding, fill_by_replacing]:
        however_searches_take_the_room_publishers_have_theirs(fill, shape)
however_searches_take_the_room_publishers_have_theirs(fill_by_catching_up, SHAPES[2])
strangers_leave_room()

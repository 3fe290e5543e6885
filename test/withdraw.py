#!/usr/bin/env python3
"""Tries withdrawing on the built server, where matching takes time, as it doesn't in a simulation."""
import select

from helpers import MAX_LINE_SIZE, gap, largest, publish, readers, server, sign_in, withdraw


def an_article_can_be_withdrawn_while_it_is_being_matched(terms, is_catching_up):
    """By then it isn't kept, and a later withdrawal has had the chance to clear this one away."""
    with server("--keep", "1", READERS=readers(1)) as desk:
        searches = [f"watch s{i} " + "near/9(a a) " * terms for i in range(8)]
        reader = sign_in(0, *searches)
        if is_catching_up:
            reader.close()
        desk.run(largest(1, "", "a "))
        if is_catching_up:
            reader = sign_in(0)
        assert not select.select([reader.socket], [], [], 0.2)[0], "matching was too quick"
        desk.run(publish(2, "Other news"), withdraw(1), withdraw(2))
        assert reader.receive() == gap(1)
        reader.run("watch quiet quiet")
        desk.run(publish(3, "A quiet day"))
        assert reader.receive()["number"] == 3


def the_longest_withdrawal_is_taken():
    with server() as desk:
        desk.run(publish("x" * 128, "News"))
        command = withdraw("x" * 128)
        desk.run(command[:-1].ljust(MAX_LINE_SIZE - 1) + "}")


# One term takes about a second, and 32 would be too costly.
an_article_can_be_withdrawn_while_it_is_being_matched(terms=1, is_catching_up=False)
an_article_can_be_withdrawn_while_it_is_being_matched(terms=1, is_catching_up=True)
an_article_can_be_withdrawn_while_it_is_being_matched(terms=32, is_catching_up=False)
the_longest_withdrawal_is_taken()

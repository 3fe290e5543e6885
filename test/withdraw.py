#!/usr/bin/env python3
"""Tries withdrawing on the built server, where matching takes time, as it doesn't in a simulation."""
import select

from helpers import MAX_LINE_SIZE, Client, gap, largest, publish, server, withdraw


def an_article_can_be_withdrawn_while_it_is_being_matched(terms):
    with server() as desk:
        reader = Client(*(f"watch s{i} " + "near/9(a a) " * terms for i in range(8)))
        desk.run(largest(1, "", "a "))
        assert not select.select([reader.socket], [], [], 0.05)[0], "matching was too quick"
        desk.run(withdraw(1), publish(2, "A a"))
        assert reader.receive() == gap(1) and reader.receive()["number"] == 2


def the_longest_withdrawal_is_taken():
    with server() as desk:
        desk.run(publish("x" * 128, "News"))
        command = withdraw("x" * 128)
        desk.run(command[:-1].ljust(MAX_LINE_SIZE - 1) + "}")


for count in [1, 32]:  # The first takes about a second, and the second would be too costly.
    an_article_can_be_withdrawn_while_it_is_being_matched(terms=count)
the_longest_withdrawal_is_taken()

"""What the scripts that fill the memory with searches share."""
from helpers import FULL, OK, TOKEN, Client, publish, random_text, readers, server, withdraw

NIGHT = "night-0123456789abcdef"
LONG_TEXT = random_text(174_000)


def small_server(reader_count):
    publishers = f"desk:{TOKEN},night:{NIGHT}"
    return server(PUBLISHERS=publishers, READERS=readers(reader_count), STET_MEMORY="256M")


def searches_of(reader, words):
    return {f"s{j}": " ".join(f"w{reader}x{j}y{k}" for k in range(words)) for j in range(1000)}


def watch_commands(searches):
    return (f"watch {name} {query}" for name, query in searches.items())


def try_to_run(client, *commands):
    """Returns whether each command was taken."""
    client.send(*commands)
    replies = [client.receive() for _ in commands]
    assert all(reply in (OK, FULL) for reply in replies), replies
    return [reply == OK for reply in replies]


def try_to_watch(client, searches):
    """Returns the searches that were taken."""
    taken = try_to_run(client, *watch_commands(searches))
    return dict(search for search, is_taken in zip(searches.items(), taken) if is_taken)


def expect_room_for_publishers(desk):
    desk.run(publish("small", "Oil"), publish("large", "Oil", LONG_TEXT), withdraw(1))
    Client(f"login {NIGHT}").close()

#!/usr/bin/env python3
"""Fills the built server to its default limit over real sockets, and pages through it all."""
import collections
import datetime
import random
import subprocess
import sys
import time

from harness import client, connect_from, demo_command, running_server, skip

SITES, WORLDS_PER_SITE = 200, 500
WORLDS, BATCH = SITES * WORLDS_PER_SITE, 50
LONGEST_NAME = "å" * 32
FIRST_RESET = datetime.datetime(2020, 1, 1, tzinfo=datetime.timezone.utc)


def population_of(number):
    return 90 if number == WORLDS - 1 else 10 if number < WORLDS_PER_SITE else number * 7 % 51


def reset_of(number):
    """Each world was last reset a minute after the one that was announced before it."""
    return FIRST_RESET + datetime.timedelta(minutes=number)


def description_of(name):
    return "å" * 100 if name == LONGEST_NAME else ""


def announcement(number, population):
    """The first in each batch is as large as a world can be."""
    name, mods = (LONGEST_NAME, range(255)) if number % BATCH == 0 else ("Norrland", [1, 2])
    schedule = client.every(65535, reset_of(number), "UTC")
    return client.announcement(name, population, 100, mods=mods, schedule=schedule,
                               description=description_of(name))


def socket_at(site):
    return connect_from(f"127.1.{site // 250}.{1 + site % 250}")


def refusal_for_new_world(site):
    try:
        client.announce(socket_at(site), client.announcement("one too many", 0, 100))
    except client.Refused as refusal:
        return refusal.args[0]


def announce_batch(sockets, first):
    """The hosts all send before any of them waits, which is several times as fast."""
    cookies = [bytes(8)] * len(sockets)
    bodies = [announcement(n, population_of(n)) for n in range(first, first + BATCH)]
    for expected in client.CHALLENGE, client.ACCEPTED:
        for sock, cookie, body in zip(sockets, cookies, bodies):
            sock.send(b"SWB1\x01...." + cookie + body)
        replies = [sock.recv(2000) for sock in sockets]
        assert all(reply[4] == expected for reply in replies)
        cookies = [reply[9:] for reply in replies]


def fill():
    """Returns every world's address, and the sockets of the first site."""
    addresses = []
    for site in range(SITES):
        sockets = [socket_at(site) for _ in range(WORLDS_PER_SITE)]
        for start in range(0, WORLDS_PER_SITE, BATCH):
            announce_batch(sockets[start:start + BATCH], len(addresses) + start)
        addresses += [sock.getsockname() for sock in sockets]
        if site == 0:
            assert refusal_for_new_world(0) == 7
            first_site = sockets
    assert refusal_for_new_world(SITES) == 6
    return addresses, first_site


def search(between_pages=lambda: None, **wishes):
    # Many addresses share the queries, to stay under each one's rate.
    players = collections.deque(socket_at(site) for site in range(200))
    started, found, marker, pages = time.monotonic(), [], b"", 0
    while marker or pages == 0:
        players.rotate()
        worlds, marker = client.find_page(players[0], marker, party=4, **wishes)
        found += [(world.address, world.port) for world in worlds]
        assert all(world.description == description_of(world.name) for world in worlds)
        pages += 1
        between_pages()
    print(f"{len(found)} worlds in {pages} pages, {time.monotonic() - started:.2f} s")
    return found


def check_orders(addresses, first_site):
    liveliest = sorted(range(WORLDS), key=lambda number: -population_of(number))
    freshest = range(WORLDS)[::-1]

    def check_first_page(numbers, **wishes):
        worlds, _ = client.find_page(socket_at(SITES), b"", **wishes)
        found = [(world.address, world.port) for world in worlds]
        assert found and found == [addresses[number] for number in numbers[:len(found)]]

    # In the first two, nearly half of the list comes before the first match.
    check_first_page(range(49_000, WORLDS), party=1,
                     since=int(reset_of(49_000).timestamp()))
    check_first_page([n for n in liveliest if population_of(n) <= 26], party=74, order="liveliest")
    check_first_page(liveliest, party=1, order="liveliest")
    check_first_page(freshest, party=1, order="freshest")

    def change_one():
        number = random.randrange(WORLDS_PER_SITE)
        client.announce(first_site[number], announcement(number, random.randrange(21)))

    assert search(change_one, order="liveliest") == [addresses[number] for number in liveliest]
    assert search(order="freshest") == addresses[::-1]

    demo = demo_command("find", "4", "--order", "liveliest")
    lines = subprocess.check_output(demo + ["--limit", "100"]).splitlines()
    lines = [line for line in lines if line.decode() != "  " + description_of(LONGEST_NAME)]
    assert len(lines) == 100 and b"90/100" in lines[0] and b"was reset 2020-03-10 10:39" in lines[0]
    lines = subprocess.check_output(demo + ["--least", "48", "--since", "2020-03-10T10:00"])
    assert len(lines.splitlines()) == sum(population_of(n) >= 48 for n in range(WORLDS)[-40:])


def check(server):
    started = time.monotonic()
    addresses, first_site = fill()
    print(f"announced {len(addresses)} worlds, {time.monotonic() - started:.2f} s")

    check_orders(addresses, first_site)

    def demote_one():
        if first_site:
            _, is_demoted = client.announce(
                first_site.pop(), client.announcement("liar", 90, 100, mods=[2]))
            assert is_demoted

    # Demotions leave a search that's under way alone, and reorder the next. Nobody can jump
    # quickly any more if filling the list was slow, so the liars first announce again.
    liars = set(addresses[:WORLDS_PER_SITE])
    for sock in first_site:
        client.announce(sock, client.announcement("liar", 10, 100, mods=[2]))
    found = search(demote_one)
    assert sorted(found) == sorted(addresses) and set(found[:WORLDS_PER_SITE]) == liars
    assert search() == found[WORLDS_PER_SITE:] + found[:WORLDS_PER_SITE]

    # Costly queries, which have to look at every world's mods and match none.
    for order in client.ORDERS:
        assert search(order=order, required=[1], banned=[2, *range(1000, 1254)]) == []
        assert search(order=order, required=range(85), banned=range(254, 509)) == []  # All 340 ids.

    server.terminate()
    assert server.wait(10) == 0


if sys.platform != "linux":
    skip("it needs all of 127.0.0.0/8")

with running_server() as process:
    check(process)

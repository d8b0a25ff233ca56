#!/usr/bin/env python3
"""Checks that a refused or repeated announcement costs about as little as one with no cookie.

The floods take turns in many short rounds, and it goes by the server's processor time in a typical
one, so a busy machine affects them all alike.
"""
import datetime
import pathlib
import statistics

from harness import client, connect_from, running_server, skip

ROUNDS, ROUND_SIZE, BATCH = 50, 2000, 100
MIDDLE = 1 << 32


def weekly(sequence, population=10, zone="Europe/Stockholm"):
    schedule = client.every(7, datetime.datetime(2027, 2, 1, 19), zone)
    return client.announcement("Norrland", population, 200, schedule=schedule, sequence=sequence)


def host_at(site, is_listed=True):
    sock = connect_from(f"127.2.0.{site}")
    client.find_page(sock, b"", party=1)  # This gets it a cookie.
    if is_listed:
        client.announce(sock, weekly(MIDDLE))
    sock.settimeout(10)
    return sock


def processor_time(server):
    """Returns how many nanoseconds its threads have run for."""
    threads = pathlib.Path(f"/proc/{server.pid}/task").iterdir()
    return sum(int((thread / "schedstat").read_text().split()[0]) for thread in threads)


def send_round(server, sock, bodies):
    """Returns the server's microseconds for each, and the commonest refusal, or else 0."""
    requests = [b"SWB1\x01...." + client.cookies[sock] + body for body in bodies]
    before, codes = processor_time(server), []
    for start in range(0, ROUND_SIZE, BATCH):
        for request in requests[start:start + BATCH]:
            sock.send(request)
        replies = [sock.recv(2000) for _ in range(BATCH)]
        codes += [reply[9] if reply[4] == client.REFUSED else 0 for reply in replies]
    return (processor_time(server) - before) / ROUND_SIZE / 1000, max(set(codes), key=codes.count)


def check(server):
    forger = host_at(1, is_listed=False)
    client.cookies[forger] = bytes(8)
    floods = {
        "no cookie": (forger, lambda n: weekly(n), 0),
        "rising": (host_at(1), lambda n: weekly(MIDDLE + n), 8),
        "falling": (host_at(2), lambda n: weekly(MIDDLE - n), 5),
        "repeated": (host_at(3), lambda n: weekly(MIDDLE), 0),
        "same sequence": (host_at(4), lambda n: weekly(MIDDLE, population=11), 5),
        "unknown zones": (host_at(5), lambda n: weekly(MIDDLE + n, zone=f"Mars/{n}"), 4),
        "over the quota": (host_at(5, is_listed=False), lambda n: weekly(n), 7),
    }
    rounds = {name: [] for name in floods}
    for start in range(1, ROUNDS * ROUND_SIZE, ROUND_SIZE):
        for name, (sock, body, _) in floods.items():
            bodies = map(body, range(start, start + ROUND_SIZE))
            rounds[name].append(send_round(server, sock, bodies))

    costs = {name: statistics.median(cost for cost, _ in rounds[name]) for name in floods}
    print(", ".join(f"{name} {cost:.1f} µs" for name, cost in costs.items()))
    for name, (_, _, refusal) in floods.items():
        assert costs[name] < 1.5 * costs["no cookie"], name
        assert all(code == refusal for _, code in rounds[name]), name


if not pathlib.Path("/proc/self/schedstat").exists():
    skip("it needs Linux's schedstat")

with running_server("--max-worlds-per-site", "1") as process:
    check(process)

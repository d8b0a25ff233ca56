#!/usr/bin/env python3
"""A small client for PROTOCOL.md, which plays a host or a player."""
import argparse
import collections
import datetime
import itertools
import os
import socket
import struct
import time
import weakref

SEASONS = ["spring", "summer", "autumn", "winter"]
ORDERS = ["announced", "liveliest", "freshest"]
ACCEPTED, CHALLENGE, PAGE, REFUSED = 129, 130, 131, 255
TOO_FAST = 8

World = collections.namedtuple(
    "World",
    "address port name description population capacity season mods next_reset last_reset demoted")

# The latest cookie that each socket was given.
cookies = weakref.WeakKeyDictionary()


class Refused(Exception):
    """Holds one of the protocol's refusal codes."""


def text(value):
    return bytes([len(value.encode())]) + value.encode()


def mod_list(ids):
    return struct.pack(f">B{len(ids)}I", len(ids), *ids)


def every(days, first, zone):
    """A schedule that resets at the local time `first`, and then every so many days."""
    fields = days, first.year, first.month, first.day, first.hour, first.minute
    return struct.pack(">BHHBBBB", 2, *fields) + text(zone)


def ask(sock, kind, body, padded_size=0):
    """Sends a connected socket's cookie and then `body`, and returns the reply's fields."""
    header = b"SWB1" + bytes([kind]) + os.urandom(4)
    sock.settimeout(1)
    for _ in range(10):
        request = (header + cookies.get(sock, bytes(8)) + body).ljust(padded_size, b"\0")
        sock.send(request)
        try:
            while (reply := sock.recv(65536))[5:9] != request[5:9]:
                pass
        except socket.timeout:
            continue
        assert len(reply) <= len(request)
        if reply[4] == CHALLENGE:
            cookies[sock] = reply[9:]
        elif reply[4] != REFUSED:
            return reply[9:]
        elif reply[9] == TOO_FAST:
            time.sleep(1)
        else:
            raise Refused(reply[9])
    raise TimeoutError("the server didn't answer")


def announcement(name, population, capacity, season="spring", mods=(), schedule=b"\0",
                 description=""):
    """Returns the fields that follow the cookie."""
    body = struct.pack(">Q", time.time_ns()) + text(name) + text(description)
    body += struct.pack(">HHB", population, capacity, SEASONS.index(season))
    return body + mod_list(mods) + schedule


def announce(sock, body):
    """Returns the next reset, and whether the world is demoted."""
    return struct.unpack(">Q?", ask(sock, 1, body))


def find_page(sock, marker, party, until=0, seasons=SEASONS, required=(), banned=(),
              order="announced", least=0, since=0):
    """Returns a page's worlds, and the marker for the next, which is empty at the end."""
    season_bits = sum(1 << SEASONS.index(season) for season in set(seasons))
    terms = struct.pack(">HQB", party, until, season_bits) + mod_list(required)
    terms += b"\0" + mod_list(banned) + struct.pack(">BHQ", ORDERS.index(order), least, since)
    fields = ask(sock, 3, terms + bytes([len(marker)]) + marker, padded_size=1472)
    at = 0

    def take(layout):
        nonlocal at
        values = struct.unpack_from(">" + layout, fields, at)
        at += struct.calcsize(">" + layout)
        return values

    def take_sized():
        return take(f"{take('B')[0]}s")[0]

    marker, worlds = take_sized(), []
    for _ in range(take("B")[0]):
        family, layout = (socket.AF_INET, "4sH") if take("B") == (4,) else (socket.AF_INET6, "16sH")
        address, port = take(layout)
        name, description = take_sized().decode(), take_sized().decode()
        population, capacity, season, mod_count = take("HHBB")
        worlds.append(World(socket.inet_ntop(family, address), port, name, description, population,
                            capacity, SEASONS[season], take(f"{mod_count}I"), *take("QQ?")))
    return worlds, marker


def find(sock, **wishes):
    """Yields every match, and only asks for a page when it's needed."""
    marker = b""
    while True:
        worlds, marker = find_page(sock, marker, **wishes)
        yield from worlds
        if not marker:
            return


def seconds_at(text):
    """Reads a date, or a date and time, which is in UTC unless it has an offset."""
    moment = datetime.datetime.fromisoformat(text)
    return max(0, int(moment.replace(tzinfo=moment.tzinfo or datetime.timezone.utc).timestamp()))


def describe_reset(seconds, verb="resets"):
    if seconds == 0:
        return f"never {verb}"
    return time.strftime(f"{verb} %Y-%m-%d %H:%M UTC", time.gmtime(seconds))


def main():
    parser = argparse.ArgumentParser(description=__doc__)
    parser.add_argument("server", help="HOST:PORT")
    roles = parser.add_subparsers(dest="role", required=True)
    host = roles.add_parser("announce", help="announce a world once")
    host.add_argument("name")
    host.add_argument("population", type=int)
    host.add_argument("capacity", type=int)
    host.add_argument("--port", type=int, default=0, help="the game's own port")
    host.add_argument("--description", default="", help="up to 200 bytes about the world")
    host.add_argument("--season", choices=SEASONS, default="spring")
    host.add_argument("--mods", type=int, nargs="*", default=[])
    host.add_argument("--reset", type=datetime.datetime.fromisoformat, help="a local date and time")
    host.add_argument("--every", type=int, default=7, help="days between resets")
    host.add_argument("--zone", default="Europe/Stockholm")
    player = roles.add_parser("find", help="page through the matches")
    player.add_argument("party", type=int)
    player.add_argument("--days", type=int, default=0, help="how long the world has to last")
    player.add_argument("--seasons", choices=SEASONS, nargs="+", default=SEASONS)
    player.add_argument("--mods", type=int, nargs="*", default=[])
    player.add_argument("--order", choices=ORDERS, default="announced")
    player.add_argument("--least", type=int, default=0, help="how many players a world needs")
    player.add_argument("--since", type=seconds_at, default=0,
                        help="the date and time in UTC since which it has to have been reset")
    player.add_argument("--limit", type=int, help="stop after this many worlds")
    args = parser.parse_args()

    name, _, port = args.server.rpartition(":")
    family, kind, _, _, server = socket.getaddrinfo(name.strip("[]"), port, type=socket.SOCK_DGRAM)[0]
    sock = socket.socket(family, kind)
    if args.role == "announce":
        sock.bind(("", args.port))
        sock.connect(server)
        schedule = every(args.every, args.reset, args.zone) if args.reset else b"\0"
        reset, demoted = announce(sock, announcement(
            args.name, args.population, args.capacity, args.season, args.mods, schedule,
            args.description))
        print("demoted," if demoted else "listed,", describe_reset(reset))
        return

    sock.connect(server)
    worlds = find(sock, party=args.party, until=int(time.time()) + 86400 * args.days,
                  seasons=args.seasons, required=args.mods, order=args.order, least=args.least,
                  since=args.since)
    for world in itertools.islice(worlds, args.limit):
        print(f"{world.name}: {world.address} port {world.port},",
              f"{world.population}/{world.capacity}, {world.season}, mods {list(world.mods)},",
              describe_reset(world.last_reset, "was reset") + ",",
              describe_reset(world.next_reset) + (", demoted" if world.demoted else ""))
        if world.description:
            print(f"  {world.description}")


if __name__ == "__main__":
    main()

#!/usr/bin/env python3
"""A small client for PROTOCOL.md, which plays a host or a player."""
import argparse
import collections
import datetime
import itertools
import os
import re
import socket
import struct
import sys
import time
import weakref

SEASONS = ["spring", "summer", "autumn", "winter"]
ORDERS = ["announced", "liveliest", "freshest"]
ACCEPTED, CHALLENGE, PAGE, REFUSED = 129, 130, 131, 255
TOO_FAST = 8
REFUSALS = {
    1: "a value is out of range, the name is empty, or a text has a character that isn't allowed",
    2: "the query isn't padded enough",
    3: "the search has expired or the server has restarted, so start over",
    4: "the time zone is unknown",
    5: "it has a newer request for this world",
    6: "the list is full",
    7: "this address has as many worlds as it may",
    TOO_FAST: "too many requests are coming from here",
}

World = collections.namedtuple(
    "World",
    "address port name description population capacity season mods next_reset last_reset demoted")

# The latest cookie that each socket was given.
cookies = weakref.WeakKeyDictionary()


class Refused(Exception):
    """Holds one of the protocol's refusal codes."""


def text(value):
    return bytes([len(value.encode())]) + value.encode()


def mod_list(ids):
    return struct.pack(f">B{len(ids)}I", len(ids), *ids)


def every(days, first, zone):
    """A schedule that resets at the local time `first`, and then every so many days."""
    fields = days, first.year, first.month, first.day, first.hour, first.minute
    return struct.pack(">BHHBBBB", 2, *fields) + text(zone)


def ask(sock, kind, body, padded_size=0):
    """Sends a connected socket's cookie and then `body`, and returns the reply's fields."""
    header = b"SWB1" + bytes([kind]) + os.urandom(4)
    sock.settimeout(1)
    failure = TimeoutError("the server didn't answer")
    for _ in range(10):
        request = (header + cookies.get(sock, bytes(8)) + body).ljust(padded_size, b"\0")
        sock.send(request)
        try:
            while (reply := sock.recv(65536))[5:9] != request[5:9]:
                pass
        except socket.timeout:
            continue
        assert len(reply) <= len(request)
        if reply[4] == CHALLENGE:
            cookies[sock] = reply[9:]
        elif reply[4] != REFUSED:
            return reply[9:]
        elif reply[9] == TOO_FAST:
            failure = Refused(TOO_FAST)
            time.sleep(1)
        else:
            raise Refused(reply[9])
    raise failure


def announcement(name, population, capacity, season="spring", mods=(), schedule=b"\0",
                 description="", sequence=None):
    """Returns the fields that follow the cookie. The sequence is the time, unless one is given."""
    sequence = time.time_ns() if sequence is None else sequence
    body = struct.pack(">Q", sequence) + text(name) + text(description)
    body += struct.pack(">HHB", population, capacity, SEASONS.index(season))
    return body + mod_list(mods) + schedule


def announce(sock, body):
    """Returns the next reset, and whether the world is demoted."""
    return struct.unpack(">Q?", ask(sock, 1, body))


def find_page(sock, marker, party, until=0, seasons=SEASONS, required=(), banned=(),
              order="announced", least=0, since=0):
    """Returns a page's worlds, and the marker for the next, which is empty at the end."""
    season_bits = sum(1 << SEASONS.index(season) for season in set(seasons))
    terms = struct.pack(">HQB", party, until, season_bits) + mod_list(required)
    terms += b"\0" + mod_list(banned) + struct.pack(">BHQ", ORDERS.index(order), least, since)
    fields = ask(sock, 3, terms + bytes([len(marker)]) + marker, padded_size=1472)
    at = 0

    def take(layout):
        nonlocal at
        values = struct.unpack_from(">" + layout, fields, at)
        at += struct.calcsize(">" + layout)
        return values

    def take_sized():
        return take(f"{take('B')[0]}s")[0]

    marker, worlds = take_sized(), []
    for _ in range(take("B")[0]):
        family, layout = (socket.AF_INET, "4sH") if take("B") == (4,) else (socket.AF_INET6, "16sH")
        address, port = take(layout)
        name, description = take_sized().decode(), take_sized().decode()
        population, capacity, season, mod_count = take("HHBB")
        worlds.append(World(socket.inet_ntop(family, address), port, name, description, population,
                            capacity, SEASONS[season], take(f"{mod_count}I"), *take("QQ?")))
    return worlds, marker


def find(sock, **wishes):
    """Yields every match, and only asks for a page when it's needed."""
    marker = b""
    while True:
        worlds, marker = find_page(sock, marker, **wishes)
        yield from worlds
        if not marker:
            return


def seconds_at(text):
    """Reads a date, or a date and time, which is in UTC unless it has an offset."""
    moment = datetime.datetime.fromisoformat(text)
    return max(0, int(moment.replace(tzinfo=moment.tzinfo or datetime.timezone.utc).timestamp()))


def local_time(value):
    """Reads a reset, which the protocol gives to the minute and by its zone's own clocks."""
    # Python would take an offset straight after the date for a time of day.
    follows_date = re.match(r"\d{4}-?\d\d-?\d\d[-+Z]", value)
    if follows_date or (moment := datetime.datetime.fromisoformat(value)).tzinfo:
        raise argparse.ArgumentTypeError("give a local time with no offset, and use --zone")
    if moment.second or moment.microsecond:
        raise argparse.ArgumentTypeError("give a whole minute, with no seconds")
    return moment


def between(low, high):
    def number(value):
        if not low <= int(value) <= high:
            raise argparse.ArgumentTypeError(f"it has to be from {low} to {high}")
        return int(value)
    return number


def text_up_to(size):
    def checked(value):
        try:
            if len(value.encode()) > size:
                raise argparse.ArgumentTypeError(f"it's longer than {size} bytes")
        except UnicodeError:
            raise argparse.ArgumentTypeError("it isn't UTF-8") from None
        return value
    return checked


def host_and_port(value):
    name, _, port = value.rpartition(":")
    if not name or not port.isdecimal() or int(port) > 0xffff:
        raise argparse.ArgumentTypeError("give HOST:PORT, with a port up to 65535")
    return name.strip("[]").encode("idna").decode(), int(port)  # That refuses a malformed name.


def describe_reset(seconds, verb="resets"):
    if seconds == 0:
        return f"never {verb}"
    return time.strftime(f"{verb} %Y-%m-%d %H:%M UTC", time.gmtime(seconds))


def read_arguments():
    u16, u32 = between(0, 0xffff), between(0, 0xffff_ffff)
    parser = argparse.ArgumentParser(description=__doc__)
    parser.add_argument("server", type=host_and_port, help="HOST:PORT")
    roles = parser.add_subparsers(dest="role", required=True)
    host = roles.add_parser("announce", help="announce a world once")
    host.add_argument("name", type=text_up_to(64))
    host.add_argument("population", type=u16)
    host.add_argument("capacity", type=u16)
    host.add_argument("--port", type=u16, default=0, help="the game's own port")
    host.add_argument("--description", type=text_up_to(200), default="",
                      help="up to 200 bytes about the world")
    host.add_argument("--season", choices=SEASONS, default="spring")
    host.add_argument("--mods", type=u32, nargs="*", default=[])
    host.add_argument("--reset", type=local_time, help="a date and time in --zone, with no offset")
    host.add_argument("--every", type=u16, default=7, help="days between resets")
    host.add_argument("--zone", type=text_up_to(255), default="Europe/Stockholm")
    player = roles.add_parser("find", help="page through the matches")
    player.add_argument("party", type=u16)
    player.add_argument("--days", type=between(-(int(time.time()) // 86400), 0xffff_ffff),
                        default=0, help="how long the world has to last")
    player.add_argument("--seasons", choices=SEASONS, nargs="+", default=SEASONS)
    player.add_argument("--mods", type=u32, nargs="*", default=[])
    player.add_argument("--order", choices=ORDERS, default="announced")
    player.add_argument("--least", type=u16, default=0, help="how many players a world needs")
    player.add_argument("--since", type=seconds_at, default=0,
                        help="the date and time in UTC since which it has to have been reset")
    player.add_argument("--limit", type=between(0, sys.maxsize), help="stop after this many worlds")
    args = parser.parse_args()
    if len(args.mods) > 255:
        parser.error("argument --mods: there may be 255 mods at most")
    return args


def play(args):
    family, kind, _, _, server = socket.getaddrinfo(*args.server, type=socket.SOCK_DGRAM)[0]
    sock = socket.socket(family, kind)
    if args.role == "announce":
        try:
            sock.bind(("", args.port))
        except OSError as error:
            sys.exit(f"can't use --port {args.port}: {error.strerror}")
        sock.connect(server)
        schedule = every(args.every, args.reset, args.zone) if args.reset else b"\0"
        reset, demoted = announce(sock, announcement(
            args.name, args.population, args.capacity, args.season, args.mods, schedule,
            args.description))
        print("demoted," if demoted else "listed,", describe_reset(reset))
        return

    sock.connect(server)
    worlds = find(sock, party=args.party, until=int(time.time()) + 86400 * args.days,
                  seasons=args.seasons, required=args.mods, order=args.order, least=args.least,
                  since=args.since)
    for world in itertools.islice(worlds, args.limit):
        print(f"{world.name}: {world.address} port {world.port},",
              f"{world.population}/{world.capacity}, {world.season}, mods {list(world.mods)},",
              describe_reset(world.last_reset, "was reset") + ",",
              describe_reset(world.next_reset) + (", demoted" if world.demoted else ""))
        if world.description:
            print(f"  {world.description}")


def main():
    args = read_arguments()
    try:
        play(args)
    except Refused as refusal:
        code, = refusal.args
        sys.exit(f"the server refused: {REFUSALS.get(code, f'its reason, {code}, is a new one')}")
    except ConnectionRefusedError:
        sys.exit("there's no server at %s port %d" % args.server)
    except OSError as error:
        sys.exit(f"{args.role} failed: {error.strerror or error}")


if __name__ == "__main__":
    main()

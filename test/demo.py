#!/usr/bin/env python3
"""Runs the demo client's commands against the built server."""
import socket
import subprocess

from harness import PORT, SERVER, demo_command, running_server


def demo(*args):
    return subprocess.check_output(demo_command(*args), text=True).splitlines()


def complaint(*args, server=SERVER):
    """Returns what a command that has to fail says, without any summary of its usage."""
    run = subprocess.run(demo_command(*args, server=server), capture_output=True, text=True)
    assert run.returncode != 0 and not run.stdout, (args, run.stdout)
    assert "Traceback" not in run.stderr, (args, run.stderr)
    return run.stderr.splitlines()[-1]


def two_free_ports():
    with socket.socket(type=socket.SOCK_DGRAM) as a, socket.socket(type=socket.SOCK_DGRAM) as b:
        a.bind(("127.0.0.1", 0))
        b.bind(("127.0.0.1", 0))
        return str(a.getsockname()[1]), str(b.getsockname()[1])


def check_mistakes():
    world = "announce", "A", "1", "9"
    assert "--zone" in complaint(*world, "--reset", "2027-02-01T19:00+00:00")
    for size in 201, 300:
        assert "200 bytes" in complaint(*world, "--description", "a" * size)
    assert "zone is unknown" in complaint(
        *world, "--reset", "2027-02-01T19:00", "--zone", "Mars/Base")
    assert demo("find", "1") == []
    assert "no server" in complaint("find", "1", server=f"127.0.0.1:{two_free_ports()[0]}")


def check_every_field():
    """Each value that can't be sent as it's meant is explained, and lists no world."""
    world = "announce A 1 9"
    resetting = f"{world} --reset 2027-02-01T19:00"
    mistakes = [
        (f"{world} --reset {start}{offset}", "--zone")
        for start in ("2027-02-01T19:00", "20270201T1900", "2027-02-01")
        for offset in ("Z", "+01:00", "-0500")
    ] + [
        (command.format(number), word)
        for command, word, too_large in [
            ("announce A {} 9", "population", 1 << 16),
            ("announce A 1 {}", "capacity", 1 << 16),
            (world + " --port {}", "--port", 1 << 16),
            (world + " --mods {}", "--mods", 1 << 32),
            (resetting + " --every {}", "--every", 1 << 16),
            ("find {}", "party", 1 << 16),
            ("find 1 --least {}", "--least", 1 << 16),
            ("find 1 --mods {}", "--mods", 1 << 32),
            ("find 1 --days {}", "--days", 1 << 64),
            ("find 1 --limit {}", "--limit", 1 << 64),
        ]
        for number in (too_large, -too_large)
    ] + [
        (f"{world} --reset 2027-02-01T19:00:30", "seconds"),
        (f"announce {'å' * 150} 1 9", "64 bytes"),
        ("announce \udcff 1 9", "UTF-8"),
        (f"{resetting} --zone {'a' * 256}", "255 bytes"),
        (f"{world} --mods {'1 ' * 256}", "255 mods"),
        (f"find 1 --mods {'1 ' * 256}", "255 mods"),
        (f"{world} --port {PORT}", "--port"),
        (f"{world} --reset 1970-01-01T19:00", "out of range"),
        ("find 0", "out of range"),
    ]
    for command, word in mistakes:
        assert word in complaint(*command.split()), command
    for server in "127.0.0.1", "127.0.0.1:x", f"127.0.0.1:{PORT + 65536}":
        assert "HOST:PORT" in complaint(*world.split(), server=server), server
    assert "invalid" in complaint("find", "1", server="a..b:1")
    assert demo("find", "1") == []


def check_listing():
    first, second = two_free_ports()
    demo("announce", "Norrland", "10", "200", "--port", first,
         "--description", "No raids before 18:00")
    demo("announce", "Gotland", "10", "200", "--port", second)
    details = "10/200, spring, mods [], never was reset, never resets"
    assert demo("find", "1") == [
        f"Norrland: 127.0.0.1 port {first}, {details}",
        "  No raids before 18:00",
        f"Gotland: 127.0.0.1 port {second}, {details}",
    ]
    for reset, zone, shown in [
        ("2999-02-01T19:00", "UTC", "19:00"),
        ("2999-02-01 19:00:00", "Europe/Stockholm", "18:00"),
        ("2999-02-01", "UTC", "00:00"),
    ]:
        assert demo("announce", "A", "1", "9", "--reset", reset, "--zone", zone) == [
            f"listed, resets 2999-02-01 {shown} UTC"]


def check_demotion():
    port, _ = two_free_ports()
    assert demo("announce", "A", "10", "200", "--port", port) == ["listed, never resets"]
    assert demo("announce", "A", "90", "200", "--port", port) == ["demoted, never resets"]
    line, = demo("find", "1")
    assert line.endswith("90/200, spring, mods [], never was reset, never resets, demoted")


with running_server():
    check_every_field()
    check_mistakes()
    check_listing()
with running_server():
    check_demotion()

#!/usr/bin/env python3
"""Runs the demo client's commands against the built server."""
import os
import pathlib
import socket
import subprocess
import sys

CLIENT = pathlib.Path(__file__).resolve().parent.parent / "demo" / "client.py"
SERVER = f"127.0.0.1:{os.environ['PORT']}"


def demo(*args):
    return subprocess.check_output([sys.executable, CLIENT, SERVER, *args], text=True).splitlines()


def complaint(*args, server=SERVER):
    """Returns what a command that has to fail says, without any summary of its usage."""
    run = subprocess.run([sys.executable, CLIENT, server, *args], capture_output=True, text=True)
    assert run.returncode != 0 and not run.stdout, (args, run.stdout)
    assert "Traceback" not in run.stderr, (args, run.stderr)
    return run.stderr.splitlines()[-1]


def check_mistakes():
    world = "announce", "A", "1", "9"
    assert "--zone" in complaint(*world, "--reset", "2027-02-01T19:00+00:00")
    for size in 201, 300:
        assert "200 bytes" in complaint(*world, "--description", "a" * size)
    assert "zone is unknown" in complaint(
        *world, "--reset", "2027-02-01T19:00", "--zone", "Mars/Base")
    assert demo("find", "1") == []
    assert "no server" in complaint("find", "1", server=f"127.0.0.1:{two_free_ports()[0]}")


def two_free_ports():
    with socket.socket(type=socket.SOCK_DGRAM) as a, socket.socket(type=socket.SOCK_DGRAM) as b:
        a.bind(("127.0.0.1", 0))
        b.bind(("127.0.0.1", 0))
        return str(a.getsockname()[1]), str(b.getsockname()[1])


def check(server):
    assert server.stdout.readline().startswith(b"listening on")
    check_mistakes()
    first, second = two_free_ports()
    demo("announce", "Norrland", "10", "200", "--port", first,
         "--description", "No raids before 18:00")
    demo("announce", "Gotland", "10", "200", "--port", second)
    details = "10/200, spring, mods [], never was reset, never resets"
    assert demo("find", "1") == [
        f"Norrland: 127.0.0.1 port {first}, {details}",
        "  No raids before 18:00",
        f"Gotland: 127.0.0.1 port {second}, {details}",
    ]


process = subprocess.Popen([os.environ["PROGRAM"], "--listen", SERVER], stdout=subprocess.PIPE)
try:
    check(process)
finally:
    process.kill()

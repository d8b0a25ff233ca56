#!/usr/bin/env python3
"""Runs the demo client's commands against the built server."""
import os
import pathlib
import socket
import subprocess
import sys

CLIENT = pathlib.Path(__file__).resolve().parent.parent / "demo" / "client.py"
SERVER = f"127.0.0.1:{os.environ['PORT']}"


def demo(*args):
    return subprocess.check_output([sys.executable, CLIENT, SERVER, *args], text=True).splitlines()


def two_free_ports():
    with socket.socket(type=socket.SOCK_DGRAM) as a, socket.socket(type=socket.SOCK_DGRAM) as b:
        a.bind(("127.0.0.1", 0))
        b.bind(("127.0.0.1", 0))
        return str(a.getsockname()[1]), str(b.getsockname()[1])


def check(server):
    assert server.stdout.readline().startswith(b"listening on")
    first, second = two_free_ports()
    demo("announce", "Norrland", "10", "200", "--port", first,
         "--description", "No raids before 18:00")
    demo("announce", "Gotland", "10", "200", "--port", second)
    details = "10/200, spring, mods [], never was reset, never resets"
    assert demo("find", "1") == [
        f"Norrland: 127.0.0.1 port {first}, {details}",
        "  No raids before 18:00",
        f"Gotland: 127.0.0.1 port {second}, {details}",
    ]


process = subprocess.Popen([os.environ["PROGRAM"], "--listen", SERVER], stdout=subprocess.PIPE)
try:
    check(process)
finally:
    process.kill()

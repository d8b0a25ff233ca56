"""What the scripts here share. It has no #! line, so `stet test` doesn't run it as one."""
import contextlib
import os
import pathlib
import socket
import subprocess
import sys

sys.path.insert(0, str(pathlib.Path(__file__).resolve().parent.parent / "demo"))
import client

PROGRAM = os.environ["PROGRAM"]
PORT = int(os.environ["PORT"])
SERVER = f"127.0.0.1:{PORT}"


@contextlib.contextmanager
def running_server(*flags):
    """Gives the built server's process once it's listening, and kills it afterward."""
    process = subprocess.Popen([PROGRAM, "--listen", SERVER, *flags], stdout=subprocess.PIPE)
    try:
        assert process.stdout.readline().startswith(b"listening on")
        yield process
    finally:
        process.kill()
        process.wait()


def connect_from(address):
    sock = socket.socket(socket.AF_INET, socket.SOCK_DGRAM)
    sock.bind((address, 0))
    sock.connect(("127.0.0.1", PORT))
    sock.settimeout(10)
    return sock


def demo_command(*args, server=SERVER):
    return [sys.executable, client.__file__, server, *args]


def skip(reason):
    pathlib.Path(os.environ["SKIP_FILE"]).write_text(reason)
    sys.exit()

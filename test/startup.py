#!/usr/bin/env python3
"""Checks how the built server ends when it can't start."""
import subprocess

from harness import PROGRAM, SERVER, client, connect_from, running_server


def failure(*flags):
    """Returns the exit code, and what it said on standard error."""
    run = subprocess.run([PROGRAM, "--listen", SERVER, *flags],
                         capture_output=True, text=True, timeout=60)
    assert not run.stdout, run.stdout
    return run.returncode, run.stderr


code, reason = failure("--max-worlds", "x")
assert code == 2 and "--max-worlds" in reason, (code, reason)

with running_server():
    code, reason = failure()
    assert code == 1 and "in use" in reason, (code, reason)
    assert client.find_page(connect_from("127.0.0.1"), b"", party=1) == ([], b"")

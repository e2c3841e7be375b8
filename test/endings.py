#!/usr/bin/env python3
"""Checks how the built server ends a half-closed connection, and how it exits if it can't start."""
import socket
import subprocess

from server import LISTEN, PROGRAM, connect, join, serving


def exit_code(*options):
    return subprocess.run([PROGRAM, *options], capture_output=True, timeout=30).returncode


def close_only_the_sending_side():
    """There are more commands than fit in the burst, so some are read well after the close."""
    with connect() as client, client.makefile("rb") as replies:
        client.sendall(b"resident bob\n" + b"stop\n" * 40)
        client.shutdown(socket.SHUT_WR)
        _welcome, _joined, *stops = replies.readlines()
    assert stops == [b"ok, you stop\n"] * 40, stops
    join("resident bob").close()


assert exit_code() == 2
assert exit_code(*LISTEN, "--beat", "0ms") == 2
with serving(1000):
    assert exit_code(*LISTEN) == 1
    close_only_the_sending_side()

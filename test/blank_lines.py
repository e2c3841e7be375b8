#!/usr/bin/env python3
"""Sends the built server blank lines over real sockets.

A player has to be gone within a second of a close or a reset, with 500 of them unread, however
wide they are. And the beat has to keep time while a full town sends nothing else.
"""
import os
import re
import socket
import struct
import subprocess
import time

PORT = int(os.environ["PORT"])
BEAT_MS = 50
BLANKS = [b"\n", b" " * 256 + b"\r\n"]


def ask(client, command):
    """Returns the reply's last line."""
    client.sendall(command.encode() + b"\n")
    with client.makefile("rb", buffering=0) as lines:
        return next(line.decode() for line in lines if line.startswith((b"ok", b"no")))


def connect():
    return socket.create_connection(("127.0.0.1", PORT), timeout=10)


def join(command):
    client = connect()
    reply = ask(client, command)
    assert reply.startswith("ok"), (command, reply)
    return client


def leave_with_lines_unread():
    client = join("marshal max dragon")
    for blank in BLANKS:
        for is_reset in [False, True]:
            for _ in range(30):  # This uses up the burst.
                ask(client, "go")
            client.sendall(blank * 500)
            client.setsockopt(socket.SOL_SOCKET, socket.SO_LINGER, struct.pack("ii", is_reset, 0))
            client.close()
            time.sleep(1)
            client = join("marshal max dragon")
    ask(client, "quit")


def beat_now():
    with connect() as visitor:
        return int(re.search(r"beat (\d+)", ask(visitor, "units"))[1])


def flood():
    players = [join(f"resident r{i}") for i in range(190)] + [join(f"marshal m{i}") for i in range(10)]
    for client in players:
        client.setblocking(False)

    first, start = beat_now(), time.monotonic()
    unsent = [b""] * len(players)
    while time.monotonic() - start < 5:
        for i, client in enumerate(players):
            blank = BLANKS[i % 2]
            unsent[i] = unsent[i] or blank * (65536 // len(blank))
            try:
                unsent[i] = unsent[i][client.send(unsent[i]):]
            except BlockingIOError:
                pass
        time.sleep(0.05)

    beat_ms = (time.monotonic() - start) * 1000 / (beat_now() - first)
    print(f"a beat of {BEAT_MS} ms took {beat_ms:.1f} ms")
    assert beat_ms < 1.2 * BEAT_MS


server = subprocess.Popen(
    [os.environ["PROGRAM"], "--listen", f"127.0.0.1:{PORT}", "--beat", f"{BEAT_MS}ms"],
    stdout=subprocess.PIPE,
)
try:
    assert server.stdout.readline().startswith(b"listening"), "the server didn't start"
    leave_with_lines_unread()
    flood()
finally:
    server.kill()

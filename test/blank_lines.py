#!/usr/bin/env python3
"""Sends the built server blank lines over real sockets.

A player has to be gone within a second of a close or a reset, with 500 of them unread, however
wide they are. And the beat has to keep time while a full town sends nothing else.
"""
import socket
import struct
import time

from server import ask, join, keeping_time, serving

BEAT_MS = 50
BLANKS = [b"\n", b" " * 256 + b"\r\n"]


def leave_with_lines_unread():
    client = join("marshal max dragon")
    for blank in BLANKS:
        for is_reset in [False, True]:
            for _ in range(30):  # This uses up the burst.
                ask(client, "go")
            client.sendall(blank * 500)
            client.setsockopt(socket.SOL_SOCKET, socket.SO_LINGER, struct.pack("ii", is_reset, 0))
            client.close()
            time.sleep(1)
            client = join("marshal max dragon")
    ask(client, "quit")


def flood():
    players = [join(f"resident r{i}") for i in range(190)] + [join(f"marshal m{i}") for i in range(10)]
    for client in players:
        client.setblocking(False)

    unsent = [b""] * len(players)
    with keeping_time(BEAT_MS):
        start = time.monotonic()
        while time.monotonic() - start < 5:
            for i, client in enumerate(players):
                blank = BLANKS[i % 2]
                unsent[i] = unsent[i] or blank * (65536 // len(blank))
                try:
                    unsent[i] = unsent[i][client.send(unsent[i]):]
                except BlockingIOError:
                    pass
            time.sleep(0.05)


with serving(BEAT_MS):
    leave_with_lines_unread()
    flood()

"""What the scripts in this folder share: starting the built server, and timing its beat."""
import contextlib
import os
import re
import socket
import subprocess
import time

PROGRAM = os.environ["PROGRAM"]
HOST, PORT = "127.0.0.1", int(os.environ["PORT"])
LISTEN = ["--listen", f"{HOST}:{PORT}"]


@contextlib.contextmanager
def serving(beat_ms):
    """Runs the server during the block, after which it has to stop cleanly."""
    server = subprocess.Popen([PROGRAM, *LISTEN, "--beat", f"{beat_ms}ms"], stdout=subprocess.PIPE)
    try:
        assert server.stdout.readline().startswith(b"listening"), "the server didn't start"
        yield
        server.terminate()
        assert server.wait(10) == 0, "the server didn't stop cleanly"
    finally:
        server.kill()


def connect():
    return socket.create_connection((HOST, PORT), timeout=10)


def ask(client, command):
    """Returns the reply's last line."""
    client.sendall(command.encode() + b"\n")
    with client.makefile("rb", buffering=0) as lines:
        return next(line.decode() for line in lines if line.startswith((b"ok", b"no")))


def join(command):
    client = connect()
    reply = ask(client, command)
    assert reply.startswith("ok"), (command, reply)
    return client


def beat_now():
    with connect() as visitor:
        return int(re.search(r"beat (\d+)", ask(visitor, "units"))[1])


@contextlib.contextmanager
def keeping_time(beat_ms):
    """Fails if the beats during the block take a fifth longer than they should."""
    first, start = beat_now(), time.monotonic()
    yield
    took_ms = (time.monotonic() - start) * 1000 / (beat_now() - first)
    print(f"a beat of {beat_ms} ms took {took_ms:.1f} ms")
    assert took_ms < 1.2 * beat_ms

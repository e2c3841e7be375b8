#!/usr/bin/env python3
"""Fills the built server with 200 players, who all act at once over real sockets.

Every resident has to finish a cake and a grandparent while ten marshals give random orders, and
no map that's drawn may show a resident on top of the parade. The marshals join last, and nobody
may wait past the beat that they were last told.
"""
import asyncio
import os
import random
import re
import subprocess

PORT = int(os.environ["PORT"])
UNITS = "mayor brass dragon drums roses pipes castle samba whale fiddles".split()
RESIDENTS = 190
PARADE_CELLS = 31


class Client:
    @classmethod
    async def connect(cls):
        self = cls()
        self.reader, self.writer = await asyncio.open_connection("127.0.0.1", PORT)
        return self

    async def read(self):
        """Returns the next message's last line, and the details above it."""
        details = []
        while True:
            line = (await self.reader.readline()).decode()
            assert line, "the server closed the connection"
            if not line.startswith("  "):
                return line, details
            details.append(line)

    async def ask(self, command):
        self.writer.write(command.encode() + b"\n")
        while True:
            line, details = await self.read()
            if not line.startswith("*"):
                return line, details

    async def do(self, command):
        line, details = await self.ask(command)
        assert line.startswith("ok"), (command, line)
        return details

    async def hear(self, words):
        due = None
        while words not in (line := (await self.read())[0]):
            if news := re.match(r"\* beat (\d+): you (wait at|step out)", line):
                beat = int(news[1])
                assert due is None or beat <= due, (line, due)
                wait = re.search(r"due in (\d+)", line)
                due = beat + int(wait[1]) if wait else None


async def run_errands(client):
    for _ in range(2):
        for goal in ["now bring", "points!"]:
            await client.do("follow")
            await client.hear(goal)


async def meddle(client, rng):
    while True:
        await client.ask(rng.choice([
            "go",
            f"turn {rng.choice(['inner', 'outer'])}",
            f"halt {rng.randint(1, 8)}",
            f"halt {rng.randint(1, 8)} at {rng.choice('abcdefghijkl')}",
        ]))
        # Residents are drawn last, so one who shared a cell with a unit would hide part of it.
        town = "".join((await client.do("look"))[:-1])
        assert len(re.findall(r"<\d|\d[\d>v^!]", town)) == PARADE_CELLS, town
        await asyncio.sleep(rng.uniform(0.1, 0.5))


async def play():
    marshals = [await Client.connect() for _ in UNITS]
    residents = [await Client.connect() for _ in range(RESIDENTS)]
    await asyncio.gather(*[client.do(f"resident r{i}") for i, client in enumerate(residents)])

    visitor = await Client.connect()
    assert (await visitor.ask("resident late"))[0] == "no, the town is full\n"
    await asyncio.gather(*[client.do(f"marshal {unit} {unit}") for client, unit in zip(marshals, UNITS)])

    errands = asyncio.gather(*map(run_errands, residents))
    orders = asyncio.gather(*[meddle(client, random.Random(i)) for i, client in enumerate(marshals)])
    done, _ = await asyncio.wait([errands, orders], return_when=asyncio.FIRST_COMPLETED)
    for work in done:
        work.result()
    orders.cancel()
    await asyncio.gather(orders, return_exceptions=True)

    rows = [row.split() for row in (await visitor.do("scores"))[1:]]
    paid = sorted((role, int(points)) for _, role, points, _, _ in rows)
    assert paid == [("marshal", 25 * RESIDENTS)] * len(UNITS) + [("resident", 50)] * RESIDENTS, paid


server = subprocess.Popen(
    [os.environ["PROGRAM"], "--listen", f"127.0.0.1:{PORT}", "--beat", "20ms"],
    stdout=subprocess.PIPE,
)
try:
    assert server.stdout.readline().startswith(b"listening"), "the server didn't start"
    asyncio.run(asyncio.wait_for(play(), 120))
    server.terminate()
    assert server.wait(10) == 0, "the server didn't stop cleanly"
finally:
    server.kill()

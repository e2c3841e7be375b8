#!/usr/bin/env python3
"""Fills the built server with 200 players, who all act at once over real sockets.

Every resident has to finish a cake and a grandparent while ten marshals give random orders, and
no map that's drawn may show a resident on top of the parade. The marshals join last, and nobody
may wait past the beat that they were last told. At the end the marshals' connections all drop, and
their orders have to go with them.

Then, in a new town, every resident asks for gaps while the marshals send `offers` and `grant` as
fast as they can. The beat has to keep time, and every promise has to be kept.
"""
import asyncio
import random
import re

from server import HOST, PORT, beat_now, keeping_time, serving

UNITS = "mayor brass dragon drums roses pipes castle samba whale fiddles".split()
RESIDENTS = 190
PARADE_CELLS = 31
FLOOD_BEAT_MS = 50
FLOOD_BEATS = 200


class Client:
    @classmethod
    async def connect(cls):
        self = cls()
        self.reader, self.writer = await asyncio.open_connection(HOST, PORT)
        return self

    async def read(self):
        """Returns the next message's last line, and the details above it."""
        details = []
        while True:
            line = (await self.reader.readline()).decode()
            assert line, "the server closed the connection"
            if not line.startswith("  "):
                return line, details
            details.append(line)

    async def ask(self, command):
        self.writer.write(command.encode() + b"\n")
        while True:
            line, details = await self.read()
            if not line.startswith("*"):
                return line, details

    async def do(self, command):
        line, details = await self.ask(command)
        assert line.startswith("ok"), (command, line)
        return details

    async def hear(self, words):
        due = None
        while words not in (line := (await self.read())[0]):
            if news := re.match(r"\* beat (\d+): you (wait at|step out)", line):
                beat = int(news[1])
                assert due is None or beat <= due, (line, due)
                wait = re.search(r"due in (\d+)", line)
                due = beat + int(wait[1]) if wait else None


async def run_errands(client):
    for _ in range(2):
        for goal in ["now bring", "points!"]:
            await client.do("follow")
            await client.hear(goal)


async def meddle(client, rng):
    while True:
        await client.ask(rng.choice([
            "go",
            f"turn {rng.choice(['inner', 'outer'])}",
            f"halt {rng.randint(1, 8)}",
            f"halt {rng.randint(1, 8)} at {rng.choice('abcdefghijkl')}",
        ]))
        # Residents are drawn last, so one who shared a cell with a unit would hide part of it.
        town = "".join((await client.do("look"))[:-1])
        assert len(re.findall(r"<\d|\d[\d>v^!]", town)) == PARADE_CELLS, town
        await asyncio.sleep(rng.uniform(0.1, 0.5))


async def finish_while(work, background):
    """Runs the background until the work is done, and fails if either does."""
    done, _ = await asyncio.wait([work, background], return_when=asyncio.FIRST_COMPLETED)
    for task in done:
        task.result()
    background.cancel()
    await asyncio.gather(background, return_exceptions=True)


async def drop_with_orders(marshals, visitor):
    for client in marshals:
        client.writer.write(b"halt 8 at e\nturn inner\n")
    while all(row.endswith(" marches\n") for row in await visitor.do("units")):
        pass

    for client in marshals:
        client.writer.transport.abort()
    rows = await visitor.do("units")
    while any(row.split()[2] != "-" for row in rows):
        rows = await visitor.do("units")
    assert all(row.endswith(" marches\n") for row in rows), rows


async def play():
    marshals = [await Client.connect() for _ in UNITS]
    residents = [await Client.connect() for _ in range(RESIDENTS)]
    await asyncio.gather(*[client.do(f"resident r{i}") for i, client in enumerate(residents)])

    visitor = await Client.connect()
    assert (await visitor.ask("resident late"))[0] == "no, the town is full\n"
    await asyncio.gather(*[client.do(f"marshal {unit} {unit}") for client, unit in zip(marshals, UNITS)])

    errands = asyncio.gather(*map(run_errands, residents))
    orders = asyncio.gather(*[meddle(client, random.Random(i)) for i, client in enumerate(marshals)])
    await finish_while(errands, orders)

    rows = [row.split() for row in (await visitor.do("scores"))[1:]]
    paid = sorted((role, int(points)) for _, role, points, _, _ in rows)
    assert paid == [("marshal", 25 * RESIDENTS)] * len(UNITS) + [("resident", 50)] * RESIDENTS, paid
    await drop_with_orders(marshals, visitor)


async def ask_for_gaps(name, delay, kept):
    client = await Client.connect()
    await client.do(f"resident {name}")
    await asyncio.sleep(delay)
    while True:
        await client.do("follow")
        await client.hear("now bring")
        await client.do("follow")
        client.writer.write(b"ask\n")
        due = None
        while "points!" not in (line := (await client.read())[0]):
            assert not line.startswith("no"), line
            if promise := re.search(r"promises you .* by beat (\d+)", line):
                due = int(promise[1])
        if due is not None:
            assert int(re.match(r"\* beat (\d+)", line)[1]) <= due, (line, due)
            kept.append(name)


async def flood(unit, rng):
    """Connects again and again, since each new connection may send a burst of 30 lines."""
    while True:
        client = await Client.connect()
        lines = [
            rng.choice(["offers", "offers", f"grant r{rng.randrange(RESIDENTS)}", "go"])
            for _ in range(28)
        ]
        client.writer.write("\n".join([f"marshal {unit} {unit}", *lines, "quit\n"]).encode())
        replies = re.findall(rb"^(?:ok|no)\b.*", await client.reader.read(), re.MULTILINE)
        assert len(replies) == 30 and replies[0].startswith(b"ok, you lead"), replies
        client.writer.close()


async def time_the_beat():
    with keeping_time(FLOOD_BEAT_MS):
        while await asyncio.to_thread(beat_now) < FLOOD_BEATS:
            await asyncio.sleep(0.1)


async def play_with_promises():
    kept = []
    residents = [ask_for_gaps(f"r{i}", i / 100, kept) for i in range(RESIDENTS)]
    marshals = [flood(unit, random.Random(i)) for i, unit in enumerate(UNITS)]
    await finish_while(asyncio.create_task(time_the_beat()), asyncio.gather(*residents, *marshals))
    print(f"{len(kept)} promises were kept")
    assert kept


def serve(game, beat_ms):
    with serving(beat_ms):
        asyncio.run(asyncio.wait_for(game(), 120))


serve(play, 20)
serve(play_with_promises, FLOOD_BEAT_MS)

#!/usr/bin/env python3
"""Runs long routes through the built program, and checks each stop with exact arithmetic.

It also reads the packed files from README.md's description alone, as a handheld would.
"""
import csv
import io
import random
from decimal import Decimal, getcontext

from layouts import ROUTE_MARK, body_of, route_of
from program import output_of, run

getcontext().prec = 60


def read_packed(file):
    """Returns a file's stops, in degrees."""
    places, stops = route_of(body_of(file, ROUTE_MARK))
    step = Decimal(10) ** -places
    return [(label, north * step, east * step) for label, north, east in stops]


def check(stops, places):
    text = io.StringIO()
    writer = csv.writer(text)
    writer.writerow(["label", "latitude", "longitude"])
    writer.writerows((label, f"{north:f}", f"{east:f}") for label, north, east in stops)
    packed = output_of("pack", "-p", str(places), input=text.getvalue().encode())
    unpacked = output_of("unpack", input=packed)

    rows = list(csv.reader(io.StringIO(unpacked.decode())))[1:]
    returned = [(label, Decimal(north), Decimal(east)) for label, north, east in rows]
    assert len(returned) == len(stops)
    half_step = Decimal(10) ** -places / 2
    for sent, back in zip(stops, returned):
        assert back[0] == sent[0], (sent, back)
        assert abs(back[1] - sent[1]) <= half_step, (sent, back)
        assert abs(back[2] - sent[2]) <= half_step, (sent, back)

    assert read_packed(packed) == returned
    assert output_of("pack", "-p", str(places), input=unpacked) == packed
    cut = run("unpack", input=packed[:-5])
    assert (cut.returncode, cut.stdout) == (1, b"")


def creeping_route(count, places):
    """Each move is under half a step, so a packer that rounded the moves would never leave home."""
    move = Decimal("0.049") * Decimal(10) ** -places
    return [(f"Stop {i}", (i - count // 2) * move, 13 - 3 * i * move) for i in range(count)]


def scattered_route(count, rng):
    def coordinate(limit):
        scale = 10 ** rng.randrange(25)
        return Decimal(rng.randint(-limit * scale, limit * scale)) / scale

    return [(f'Café "{i}", rear', coordinate(90), coordinate(180)) for i in range(count)]


rng = random.Random(1)
for places in range(17):
    check(creeping_route(1000, places), places)
    check(scattered_route(1000, rng), places)

check(creeping_route(250_000, 5), 5)

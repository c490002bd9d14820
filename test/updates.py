#!/usr/bin/env python3
"""Runs diff and apply on routes of full size, and checks each update's size and time.

It also applies the updates from README.md's description alone, as a handheld would.
"""
import random
from pathlib import Path

from layouts import ROUTE_MARK, UPDATE_MARK, Reader, body_of, route_of
from program import output_of

MAX_SECONDS = 10
rng = random.Random(1)


def quick_output_of(*arguments, **options):
    return output_of(*arguments, timeout=MAX_SECONDS, **options)


def pack(stops, places=5):
    rows = "".join(f"{label},{north:.5f},{east:.5f}\n" for label, north, east in stops)
    text = f"label,latitude,longitude\n{rows}"
    return quick_output_of("pack", "-p", str(places), input=text.encode())


def crc64(data):
    register = 2**64 - 1
    for byte in data:
        register ^= byte
        for _ in range(8):
            register = register >> 1 ^ 0xC96C5795D7870F42 * (register & 1)
    return (register ^ 2**64 - 1).to_bytes(8, "little")


def check_layout(old, update, new):
    old, new = body_of(old, ROUTE_MARK), body_of(new, ROUTE_MARK)
    reader = Reader(body_of(update, UPDATE_MARK))
    assert (reader.take(8), reader.take(8)) == (crc64(old), crc64(new))
    places, added = route_of(reader.take(reader.varint()))
    line, stops = route_of(old)[1] + added, []
    while reader.remaining():
        start = reader.varint()
        stops += line[start : start + reader.varint()]
    assert (places, stops) == route_of(new)


def check(old, new, max_size=None):
    """Returns the update between two packed files."""
    Path("old.psr").write_bytes(old)
    Path("new.psr").write_bytes(new)
    update = quick_output_of("diff", "old.psr", "new.psr")
    assert update == quick_output_of("diff", "old.psr", "new.psr")
    assert len(update) <= len(new) + 40, (len(update), len(new))
    assert max_size is None or len(update) <= max_size, (len(update), max_size)
    Path("update.psu").write_bytes(update)
    assert quick_output_of("apply", "old.psr", "update.psu") == new
    if len(old) + len(new) < 20_000:
        check_layout(old, update, new)
    return update


def far_stop(label):
    return label, rng.uniform(-90, 90), rng.uniform(-180, 180)


def depot_round(count):
    stops = [far_stop(f"{i} Mill Road") for i in range(count - 1)]
    return stops + stops[:1]


def shuffled(stops):
    return rng.sample(stops, len(stops))


def change(stops, kind, label):
    """Makes one change, and returns the bytes that it's allowed."""
    at = rng.randrange(len(stops))
    if kind in ("add", "edit"):
        stops[at : at + (kind == "edit")] = [far_stop(label)]
        return 20 + len(label)
    end = at + 1 + rng.randrange(len(stops) // 20 + 1)
    run = stops[at:end]
    del stops[at:end]
    if kind == "move":
        to = rng.randrange(len(stops) + 1)
        stops[to:to] = run
    return 20


KINDS = ["add", "edit", "drop", "move"]

# The limit for changes, of each kind and mixed.
for count in (150, 9_900):
    stops = depot_round(count)
    old = pack(stops)
    for kinds in (*([kind] for kind in KINDS), KINDS):
        for changes in (0, 1, 3, 60):
            changed = list(stops)
            labels = [f"Pickup {i}" + "x" * rng.choice([0, 200]) for i in range(changes)]
            allowed = 40 + sum(change(changed, rng.choice(kinds), label) for label in labels)
            check(old, pack(changed), allowed)

# Routes that have nothing in common, or only their precision apart.
files = [pack(stops, places) for stops in ([], depot_round(50), depot_round(9)) for places in (0, 16)]
for old in files:
    for new in files:
        check(old, new)

# The limit for a new order, and the longest routes.
stops = depot_round(10_000)
check(pack(stops), pack(shuffled(stops)), 40 + 4 * len(stops))
stops = depot_round(250_000)
alike = stops[:1] * 250_000
two_kinds = [rng.choice(stops[:2]) for _ in stops]
unlabeled = [("", i / 100_000, 0) for i in range(250_000)]
for old, new in (
    (stops, shuffled(stops)),
    (stops, depot_round(250_000)),
    (alike, alike[:100_000] + stops[1:2] + alike[100_001:]),
    (alike[:1], alike),
    (two_kinds, shuffled(two_kinds)),
    (unlabeled[::2], unlabeled),
):
    check(pack(old), pack(new))

# A day out of coverage.
stops = depot_round(150)
morning = latest = pack(stops)
names = [f"{i}.psu" for i in range(200)]
for name in names:
    change(stops, rng.choice(KINDS), name)
    earlier, latest = latest, pack(stops)
    Path(name).write_bytes(check(earlier, latest))
Path("morning.psr").write_bytes(morning)
assert quick_output_of("apply", "morning.psr", *names) == latest

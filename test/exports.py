#!/usr/bin/env python3
"""Packs exports of full size, and checks that each gives the bytes of its plain list."""
import csv
import io
import random

from program import output_of, run


def pack(text, *options):
    return output_of("pack", *options, input=text.encode())


def refusal(text):
    done = run("pack", input=text.encode())
    assert (done.returncode, done.stdout) == (1, b""), done.returncode
    return done.stderr.decode()


def list_of(rows):
    text = io.StringIO()
    csv.writer(text).writerows(rows)
    return text.getvalue()


def check(stop_count, other_count, notes):
    stops = [
        [f'Café "{i}", rear', f"{rng.uniform(-90, 90):.6f}", f"{rng.uniform(-180, 180):.6f}"]
        for i in range(stop_count)
    ]
    header = [" Address", rng.choice(["Lat", "latitude"]), rng.choice(["LON", "Lng ", "longitude"])]
    header += rng.choices(["", "label", "Notes"], k=other_count)
    rows = [header] + [stop + rng.choices(notes, k=other_count) for stop in stops]
    order = rng.sample(range(len(header)), len(header))
    export = list_of([row[position] for position in order] for row in rows)

    plain = list_of([["label", "latitude", "longitude"], *stops])
    assert pack(export, "--label", "address") == pack(plain)


rng = random.Random(1)
NOTES = ["", "12.5", 'Ring twice, then "wait"', "Side door,\tthen up the stairs"]
for other_count in range(20):
    check(50, other_count, NOTES)

check(250_000, 5, NOTES)
check(3, 200_000, NOTES)
check(3, 1, ["," * 1_000_000 + "\t" * 1_000_000])

# Stray quotes are noticed however far apart they are.
swallowed = "Quay,53.9,-1.6,\n" * 250_000
assert refusal(f'label,lat,lng,notes\nDepot,53.8,-1.5,"Ring\n{swallowed}Farm,53.6,-1.8,12"\n') == (
    "routepack: line 2: a cell has a line break, so look for a stray quote\n"
)

# A long export that has lost its line breaks is one header of 750,000 names.
assert "line breaks may be missing" in refusal(f"label,lat,lng,notes\n{swallowed}".replace("\n", " "))

# These bytes are fixed, so that a change in how a list is packed is noticed.
assert pack("label,latitude,longitude\n").hex() == "505352010105987fd517"
assert pack(
    '\ufeff\r\n" Label\n", LATITUDE ,Longitude\r\n\r\n'
    '" Café, ""rear""", 53.820115 ,-1.570205\r\n,"-90\n",+180\r\nlat,0.000005,-0.000004'
).hex() == (
    "505352012c050e20436166c3a92c20227265617222f8fd9005b99513"
    "00f7cedb0dbab7a811036c617482d1ca08ffa19511b0cb278d"
)

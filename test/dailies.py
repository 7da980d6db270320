#!/usr/bin/env python3
"""Runs the built program with ten year-long dailies beside 200 other bundles."""
import datetime
import json
import os
import pathlib
import random
import re
import subprocess

ALLOWANCE = 60_000
FIRST_NIGHT = datetime.date(2027, 1, 7)
rng = random.Random(1)
shore, ship = pathlib.Path("shore"), pathlib.Path("ship")
shore.mkdir()
ship.mkdir()


def day(n):
    return str(FIRST_NIGHT + datetime.timedelta(n))


def new_file(name, size):
    (shore / name).write_bytes(rng.randbytes(size))
    return name


def run(*arguments):
    # A plan takes under a second. The limit leaves room for a slow machine.
    command = [os.environ["PROGRAM"], *arguments]
    return subprocess.run(command, check=True, capture_output=True, text=True, timeout=20).stdout


font = new_file("font", 2000)
dailies = [
    {
        "name": f"paper{n}",
        "value": 100 + n,
        "from": day(1),
        "until": day(366),
        "expect": 3000 + 400 * n,
        "files": [font, f"paper{n}-{{date}}"],
    }
    for n in range(10)
]
bundles = [
    {
        "name": f"bundle{n}",
        "value": rng.randint(1, 100),
        "until": day(rng.randint(1, 366)),
        "files": [font, new_file(f"own{n}", rng.randint(20_000, 100_000))],
    }
    for n in range(200)
]
catalog = {"allowance": ALLOWANCE, "bundles": bundles, "dailies": dailies}
(shore / "catalog.json").write_text(json.dumps(catalog))

# Each night's papers come late, so a second run has to bring them.
run("index", "shore")
for n in range(3):
    shown = run("run", "shore", "ship", "--night", day(n))
    assert len(re.findall(rf"{366 - n} of {366 - n} +-", shown)) == 10, shown

    for daily in dailies:
        new_file(f"{daily['name']}-{day(n + 1)}", daily["expect"])
    run("index", "shore")
    run("run", "shore", "ship", "--night", day(n))
    assert len(list(ship.glob(f"library/paper*-{day(n + 1)}"))) == 10

    arrived = [*ship.glob(".mirror/files/*"), *ship.glob(".mirror/parts/*")]
    copied = sum(file.stat().st_size for file in arrived)
    assert copied == (n + 1) * ALLOWANCE, copied

# The first day's papers have been taken out, and thousands of awaited issues don't hold that up.
expected = sum(daily["expect"] for daily in dailies)
assert run("clear", "shore", "ship", "--night", day(2)) == f"Cleared 10 files, {expected / 1000} kB.\n"

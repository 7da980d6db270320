#!/usr/bin/env python3
"""Runs the built program on a long, crowded voyage: 2,000 bundles over 120 nights."""
import datetime
import json
import os
import pathlib
import random
import subprocess

ALLOWANCE = 300_000
FIRST_NIGHT = datetime.date(2027, 1, 7)
rng = random.Random(1)
shore, ship = pathlib.Path("shore"), pathlib.Path("ship")
shore.mkdir()
ship.mkdir()


def new_file(name, max_size):
    (shore / name).write_bytes(rng.randbytes(rng.randint(100, max_size)))
    return name


def run(*arguments):
    subprocess.run([os.environ["PROGRAM"], *arguments], check=True, stdout=subprocess.DEVNULL)


shared = [new_file(f"shared{n}", 100_000) for n in range(200)]
bundles = {
    f"bundle{n}": {
        "name": f"bundle{n}",
        "value": rng.randint(1, 100),
        "until": str(FIRST_NIGHT + datetime.timedelta(rng.randint(1, 120))),
        "files": rng.sample(shared, 2) + [new_file(f"own{n}-{k}", 20_000) for k in range(3)],
    }
    for n in range(2000)
}
catalog = {"allowance": ALLOWANCE, "bundles": list(bundles.values())}
(shore / "catalog.json").write_text(json.dumps(catalog))

run("index", "shore")
for n in range(3):
    run("run", "shore", "ship", "--night", str(FIRST_NIGHT + datetime.timedelta(n)))
    arrived = [*ship.glob(".mirror/files/*"), *ship.glob(".mirror/parts/*")]
    copied = sum(file.stat().st_size for file in arrived)
    assert copied == (n + 1) * ALLOWANCE, copied

shelves = list((ship / "library").iterdir())
assert shelves
for shelf in shelves:
    for name in bundles[shelf.name]["files"]:
        assert (shelf / name).read_bytes() == (shore / name).read_bytes()

# Nothing that's on show is cleared, and after the voyage everything is.
last_night = str(FIRST_NIGHT + datetime.timedelta(121))
run("clear", "shore", "ship", "--night", last_night)
stored = {file.stat().st_ino for file in ship.glob(".mirror/files/*")}
assert stored == {file.stat().st_ino for file in ship.glob("library/*/*")}
run("run", "shore", "ship", "--night", last_night)
run("clear", "shore", "ship", "--night", last_night)
left = sorted(file.name for file in ship.rglob("*") if file.is_file())
assert left == ["purposes.json", "state.json", "witness.json"]

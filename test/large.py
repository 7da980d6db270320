#!/usr/bin/env python3
"""Runs the built program on a long, crowded voyage: 2,000 bundles over 120 nights."""
from voyage import bytes_copied, day, index_shore, new_file, on_night, rng, ship, shore, write_catalog

ALLOWANCE = 300_000

shared = [new_file(f"shared{n}", rng.randint(100, 100_000)) for n in range(200)]
bundles = {
    f"bundle{n}": {
        "name": f"bundle{n}",
        "value": rng.randint(1, 100),
        "until": day(rng.randint(1, 120)),
        "files": rng.sample(shared, 2)
        + [new_file(f"own{n}-{k}", rng.randint(100, 20_000)) for k in range(3)],
    }
    for n in range(2000)
}
write_catalog(allowance=ALLOWANCE, bundles=list(bundles.values()))

index_shore()
for n in range(3):
    on_night(n, "run")
    assert bytes_copied() == (n + 1) * ALLOWANCE, bytes_copied()

shelves = list((ship / "library").iterdir())
assert shelves
for shelf in shelves:
    for name in bundles[shelf.name]["files"]:
        assert (shelf / name).read_bytes() == (shore / name).read_bytes()

# Nothing that's on show is cleared, and after the voyage everything is.
last_night = 121
on_night(last_night, "clear")
stored = {file.stat().st_ino for file in ship.glob(".mirror/files/*")}
assert stored == {file.stat().st_ino for file in ship.glob("library/*/*")}
on_night(last_night, "run")
on_night(last_night, "clear")
left = sorted(file.name for file in ship.rglob("*") if file.is_file())
assert left == ["purposes.json", "state.json", "witness.json"]

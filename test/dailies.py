#!/usr/bin/env python3
"""Runs the built program with ten year-long dailies beside 200 other bundles."""
import re

from voyage import bytes_copied, day, index_shore, new_file, on_night, rng, ship, write_catalog

ALLOWANCE = 60_000

font = new_file("font", 2000)
dailies = [
    {
        "name": f"paper{n}",
        "value": 100 + n,
        "from": day(1),
        "until": day(366),
        "expect": 3000 + 400 * n,
        "files": [font, f"paper{n}-{{date}}"],
    }
    for n in range(10)
]
bundles = [
    {
        "name": f"bundle{n}",
        "value": rng.randint(1, 100),
        "until": day(rng.randint(1, 366)),
        "files": [font, new_file(f"own{n}", rng.randint(20_000, 100_000))],
    }
    for n in range(200)
]
write_catalog(allowance=ALLOWANCE, bundles=bundles, dailies=dailies)

# Each night's papers come late, so a second run has to bring them.
index_shore()
for n in range(3):
    shown = on_night(n, "run")
    assert len(re.findall(rf"{366 - n} of {366 - n} +-", shown)) == 10, shown

    for daily in dailies:
        new_file(f"{daily['name']}-{day(n + 1)}", daily["expect"])
    index_shore()
    on_night(n, "run")
    assert len(list(ship.glob(f"library/paper*-{day(n + 1)}"))) == 10
    assert bytes_copied() == (n + 1) * ALLOWANCE, bytes_copied()

# The first day's papers have been taken out, and thousands of awaited issues don't hold that up.
expected = sum(daily["expect"] for daily in dailies)
assert on_night(2, "clear") == f"Cleared 10 files, {expected / 1000} kB.\n"

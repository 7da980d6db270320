# shipmirror

Chooses which newspapers, guides and programs to copy to a ship within each night's allowance, and
copies tonight's portion. A shared file crosses once, a large one carries on from night to night,
and a port guide arrives before its port or isn't sent. Two folders stand for the shore and the ship.

    shipmirror index SHORE        # ashore, whenever files change: records their checksums
    shipmirror plan SHORE SHIP    # shows what will arrive and what will miss out
    shipmirror run SHORE SHIP     # shows the same, and copies tonight's portion
    shipmirror clear SHORE SHIP   # deletes the stored files that the ship has finished with

Use `run` every night, and **run `clear` after the night's last run,** or the ship's disk will fill.
Both are safe to interrupt, or to run again. The exit code is 0 if all went to plan, even if some
bundles don't fit or are still awaited, 1 if a file or a folder gave trouble, and 2 for a bad
command line, catalog or index.

- `--night DATE` overrides the clock, and `run` then spends the named night's allowance. So two runs
  that name different nights copy two allowances at once.
- Only the bundles' files are charged. Reading the catalog and the index isn't, though every `plan`,
  `run` and `clear` reads both whole. The index has about 200 bytes for each file.

## Try it

    stet build
    sh demo/make.sh tmp/demo
    tmp/main index tmp/demo/shore
    tmp/main run tmp/demo/shore tmp/demo/ship --night 2027-01-07

`tmp/main` is shipmirror. The last command prints:

    Night of 2027-01-07: 5.0 MB allowed, 0 B used so far.

    Night       Allowance  To copy
    2027-01-07     5.0 MB   5.0 MB
    2027-01-08     5.0 MB   5.0 MB
    2027-01-09     2.0 MB   2.0 MB
    2027-01-10     5.0 MB   5.0 MB
    2027-01-11     5.0 MB   5.0 MB
    2027-01-12     5.0 MB   1.1 MB

    Will arrive    Value   To copy  On the night of  Needed for
    times-jan-8       30    2.7 MB  2027-01-07       2027-01-08
    post-jan-8        20  900.0 kB  2027-01-07       2027-01-08
    lisbon-guide      80    4.5 MB  2027-01-08       Lisbon on 2027-01-09
    madeira-guide     80    3.0 MB  2027-01-09       Madeira on 2027-01-11
    whale-film        60   12.0 MB  2027-01-12       2027-01-13

    Will miss out  Value  Why
    quiz-night        10  needs 3.0 MB before 2027-01-09, and others make better use of it
    cup-final         90  needs 20.0 MB, which is 8.0 MB too much before 2027-01-10

    Now in the library: times-jan-8
    Now in the library: post-jan-8
    Used 5.0 MB of tonight's allowance, and 0 B is left.

## The catalog

`SHORE/catalog.json` looks like this, and [the demo's](demo/catalog.json) is longer:

```json
{
  "allowance": "5MB",
  "nights": {"2027-01-09": "2MB"},
  "ports": {"Lisbon": "2027-01-09"},
  "bundles": [
    {"name": "times-jan-8", "value": 30, "from": "2027-01-08", "until": "2027-01-08",
     "files": ["fonts/serif.ttf", "times/jan-8.pdf"]},
    {"name": "lisbon-guide", "value": 80, "port": "Lisbon",
     "files": ["maps/atlantic.png", "guides/lisbon.pdf"]}
  ]
}
```

- `allowance` is for each night, in bytes or with a unit (MB is a million, MiB is 2^20). `nights` is
  optional, and gives other allowances to particular nights.
- A night is named by the date on which it begins, and lasts until 06:00. So a bundle that's useful
  `until` the 8th, or whose `port` is on the 8th, has to be finished on the night of the 7th.
- A bundle needs `until`, its last useful day, or a `port`, or both. `from`, its first, is optional.
- `value` is a whole number from 1 to a billion. The plan seeks the highest total.
- `files` are paths below SHORE. Files with the same contents are shared, whatever their names.

Passengers see `SHIP/library/NAME/`. `SHIP/.mirror/` has what's been spent, copied and shown, so
keep it. Without it, the ship counts as new: the night's allowance starts afresh, and the folders in
the library are left alone as someone else's.

## Dailies

A paper that only reaches the shore on the night before its day goes under `dailies` in the catalog,
so that the plan can keep room for it:

```json
"dailies": [
  {"name": "times", "value": 30, "from": "2027-01-08", "until": "2027-01-20",
   "skip": ["Sunday", "2027-01-12"], "expect": "1.2MB",
   "files": ["fonts/serif.ttf", "times/{date}.pdf"]}
]
```

- There's an issue for each day from `from` to `until`, which may be up to 365 days later. `skip` is
  optional, and leaves out weekdays and dates.
- An issue is a bundle such as `times-2027-01-08`, which is useful on its day only. That day takes
  the place of each `{date}`, and at least one path needs one. `index` records the dated files that
  exist, and says nothing of the others.
- `expect` estimates the total size of an issue's dated files. **Set it a little above the usual
  size,** since a larger issue may find that the rest of its night has been spent.

An issue is *awaited* while any of its dated files isn't in the index, up to and including the night
before its day. Otherwise it's a bundle like any other. An awaited issue competes by its value, and
if it's chosen, `expect` bytes of that night are kept for it. Tonight's issues also need room for
what the ship lacks of their undated files, unless those are copied tonight for another bundle. The
preview then has:

    Awaited  Value  Expect  Room for  First without
    times       30  1.2 MB  10 of 10  -
    post        20  1.0 MB  8 of 10   2027-01-11

    Keeping 2.2 MB tonight for times-2027-01-08, post-2027-01-08.

"To copy" leaves out that room, and `run` leaves it unspent. When a late paper comes, `index` the
shore and `run` again that night.

## Clearing

A run deletes nothing from the ship's store to make room. `clear` deletes the files, whole or
partial, of bundles that are past their last useful day or have left the catalog, and of editions
that have been replaced. It prints `Nothing to clear.`, or a line such as:

    Cleared 3 files, 65 B.

- What's still in the library keeps its files until a run has taken it out. A file that another
  bundle still needs stays too.
- Files with the same contents count as one, and a partial file counts for the bytes that it had.
- If a later catalog lists a cleared file anew, it's copied and charged like any new one.
- `clear` finds tonight and waits its turn as `run` does. **A `--night` in the future clears what
  will have expired by then.** Where `plan` would refuse to start, it deletes nothing.
- A file that can't be deleted is named on standard error and left out of the line. The rest are
  cleared, and the exit code is 1.
- If a file that may be aboard has dropped out of the index, `clear` can't tell which one it is. It
  says so, and keeps the files that it could be until that's indexed again or no longer needed.

## How sure is it?

**Proved**
- `run` reads nothing through the shore's folder but the catalog, the index and pieces of files. A
  piece is only read after just that many bytes have been charged to tonight and the charge has been
  saved. The few functions that read the ship's files are let off, and it's only tested that they
  read nothing else.
- No charge takes tonight past the allowance that's written in the catalog, counting what the ship
  had on record. Decoding the catalog and that record, and reading the clock, are only tested. So is
  that the record outlasts crashes and overlapping runs, and that its loss is noticed.
- `plan` changes no file, and copies nothing.
- A plan has no file twice, whatever its paths and bundles, and has just the bytes that were found
  to be lacking. Finding how much of a partial file is aboard is only tested.
- `run` copies only its plan's files, in the plan's order, each from where it had stopped. A second
  plan after a setback counts what the first one spent. That it goes on until the allowance is used
  up, apart from kept room, is only tested.
- No charge goes into the room that the plan being followed keeps tonight.
- Room is only kept for an issue that was found to be awaited, on the night before its day, and it's
  at least the daily's `expect`. Decoding a daily, which days have issues, which of those are
  awaited, the room for their undated files, and what the preview says of them, are only tested.
- `clear` reads no piece of a file ashore, charges nothing, and saves the record of what's been
  spent just as it found it (or rebuilt it, if it was lost).
- `clear` only deletes files in the store, and the drafts and discards in `SHIP/.mirror/`, and only
  saves the ship's state. So it writes to no path in the library. That passengers see the same even
  after a power cut is only tested. No other command uses its way of deleting stored files.
- `clear` spares each file that the index has for a bundle that's still useful, and each file in the
  records that it reads for the bundles in the library. Reading those records, bundles that have
  none, and files that have dropped out of the index are only tested. So is that it deletes all the
  rest, and the line that it prints.

**Checked on every run**
- No allowance goes to a bundle that can't be finished. It's proved that a plan only passes this
  check if each of its files is for a bundle in the catalog, and it brings all that this bundle
  lacks before its port and its last useful day, within what the nights have left once kept room is
  taken off. That bundle has all its files in the index, so it isn't an awaited issue. The same goes
  for each bundle that it says will arrive. That supposes that no night is missed, nothing changes,
  each file is what the index says, and the ship's disk has room. That the search's choice always
  passes, and the night that's shown for an arrival, are only tested.
- No night has more kept than it has left. It's proved that this check isn't skipped, that no two
  issues are given the same room, and that a plan only counts on the rest of each night for copying.
- A file is only stored, or found to be aboard, if it matches its checksum. It's proved that this
  check isn't skipped. Working out the checksum is only tested.
- A bundle's folder is compared with its files before it's moved into the library, and again on each
  run while it's there, even if the shore can't be reached. It's proved that a folder is only moved
  in if it passes, and that one which is checked and holds no known edition is taken out, unless the
  disk fails or refuses. The comparison itself, the record of editions, that a run comes to every
  folder, and that files reach the library in no other way, are only tested.

**Tested**
- The bytes that are really read ashore, by a meter between the program and its disk.
- Small random voyages, against brute force: they deliver the most value possible, waste no byte,
  and bring what the preview promised.
- Rough random voyages, against a model, with several mishaps between runs: changes to the catalog
  and the allowance, missed nights, a link that's down, new editions, held-up bundles and files
  harmed aboard. Some have dailies, whose issues come early, late or never. Some are cleared
  before and after their runs.
- Small random plans with awaited issues, against brute force: they're worth the most possible.
- Files that have gone bad ashore, and each of a small ship's files lost or made unusable in turn.
- A night's run with kills, power cuts and disk errors, or with a file that changes ashore, and up
  to three runs at once.
- `clear` with the same faults, after a run that had them, on a full disk, and beside other commands.
- A voyage with 2,000 bundles, and one with ten year-long dailies beside 200. When there are too many
  choices to try them all, which can happen from a few dozen bundles and issues, the preview says
  so, and the plan is the best found in about a second.

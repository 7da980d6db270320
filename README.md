# shipmirror

Chooses which newspapers, guides and programs to copy to a ship within each night's allowance, and
copies tonight's portion. A shared file crosses once, a large one carries on from night to night,
and a port guide arrives before its port or isn't sent. Two folders stand for the shore and the ship.

    shipmirror index SHORE        # ashore, whenever files change: records their checksums
    shipmirror plan SHORE SHIP    # shows what will arrive and what will miss out
    shipmirror run SHORE SHIP     # shows the same, and copies tonight's portion
    shipmirror clear SHORE SHIP   # deletes the stored files that the ship has finished with

Use `run` every night, and **run `clear` after the night's last run,** or the ship's disk will fill.
The plan doesn't look at free space. SHIP has to exist already, and a second run on it waits its turn.
`run` and `clear` are safe to interrupt, or to run again. The exit code is 0 if all went to plan, even if some
bundles don't fit or are still awaited, 1 if a file or a folder gave trouble, and 2 for a bad
command line, catalog or index.

- `--night DATE` overrides the clock, and `run` then spends the named night's allowance. So two runs
  that name different nights copy two allowances at once.
- Only the bundles' files are charged. Reading the catalog and the index isn't, though every `plan`,
  `run` and `clear` reads both whole. The index has about 200 bytes for each file.
- If the ship's disk won't take a file of some size, as FAT32 takes none over 4 GB, `run` names the
  file, plans again without it, copies the rest and exits with 1. Later runs spend nothing on it
  until the disk takes it, and then resume it. A full disk stops the run.

## Try it

    stet build
    sh demo/make.sh tmp/demo
    tmp/main index tmp/demo/shore
    tmp/main run tmp/demo/shore tmp/demo/ship --night 2027-01-07

`tmp/main` is shipmirror. The last command prints:

    Night of 2027-01-07: 5.0 MB allowed, 0 B used so far.

    Night       Allowance  To copy
    2027-01-07     5.0 MB   5.0 MB
    2027-01-08     5.0 MB   5.0 MB
    2027-01-09     2.0 MB   2.0 MB
    2027-01-10     5.0 MB   5.0 MB
    2027-01-11     5.0 MB   5.0 MB
    2027-01-12     5.0 MB   1.1 MB

    Will arrive    Value   To copy  On the night of  Needed for
    times-jan-8       30    2.7 MB  2027-01-07       2027-01-08
    post-jan-8        20  900.0 kB  2027-01-07       2027-01-08
    lisbon-guide      80    4.5 MB  2027-01-08       Lisbon on 2027-01-09
    madeira-guide     80    3.0 MB  2027-01-09       Madeira on 2027-01-11
    whale-film        60   12.0 MB  2027-01-12       2027-01-13

    Will miss out  Value  Why
    quiz-night        10  needs 3.0 MB before 2027-01-09, and others make better use of it
    cup-final         90  needs 20.0 MB, which is 8.0 MB too much before 2027-01-10

    Now in the library: times-jan-8
    Now in the library: post-jan-8
    Used 5.0 MB of tonight's allowance, and 0 B is left.

## The catalog

`SHORE/catalog.json` looks like this, and [the demo's](demo/catalog.json) is longer:

```json
{
  "allowance": "5MB",
  "nights": {"2027-01-09": "2MB"},
  "ports": {"Lisbon": "2027-01-09"},
  "bundles": [
    {"name": "times-jan-8", "value": 30, "from": "2027-01-08", "until": "2027-01-08",
     "files": ["fonts/serif.ttf", "times/jan-8.pdf"]},
    {"name": "lisbon-guide", "value": 80, "port": "Lisbon",
     "files": ["maps/atlantic.png", "guides/lisbon.pdf"]}
  ]
}
```

- `allowance` is for each night, in bytes or with a unit (MB is a million, MiB is 2^20). `nights` is
  optional, and gives other allowances to particular nights.
- A night is named by the date on which it begins, and lasts until 06:00. So a bundle that's useful
  `until` the 8th, or whose `port` is on the 8th, has to be finished on the night of the 7th.
- A bundle needs `until`, its last useful day, or a `port`, or both. `from`, its first, is optional.
- `value` is a whole number from 1 to a billion. The plan seeks the highest total.
- `files` are paths below SHORE. Files with the same contents are shared, whatever their names.
- **`index` replaces `SHORE/index.json`, whatever that holds,** so keep nothing of your own there.
  Every command refuses a catalog in which a bundle lists that path, in capitals or not.
  `site/index.json` is fine.

Passengers see `SHIP/library/NAME/`. `SHIP/.mirror/` has what's been spent, copied and shown, so
keep it. Without it, the ship counts as new: the night's allowance starts afresh, and the folders in
the library are left alone as someone else's.

If `SHIP/.mirror/state.json` is damaged, **remove it, and don't restore it.** It's rebuilt from the
ship's files, and copying goes on the next night. A state from before a later run that copied or
showed anything counts as a missing one, since `.mirror/witness.json` gives it away. **Restoring all
of `.mirror/`, or both of those files, can't be noticed,** and can overspend a night and leave a
bundle on show for good. Nor can an old state be noticed if the witness is lost or damaged too.

## Dailies

A paper that only reaches the shore on the night before its day goes under `dailies` in the catalog,
so that the plan can keep room for it:

```json
"dailies": [
  {"name": "times", "value": 30, "from": "2027-01-08", "until": "2027-01-20",
   "skip": ["Sunday", "2027-01-12"], "expect": "1.2MB",
   "files": ["fonts/serif.ttf", "times/{date}.pdf"]}
]
```

- There's an issue for each day from `from` to `until`, which may be up to 365 days later. `skip` is
  optional, and leaves out weekdays and dates.
- An issue is a bundle such as `times-2027-01-08`, which is useful on its day only. That day takes
  the place of each `{date}`, and at least one path needs one. `index` records the dated files that
  exist, and says nothing of the others.
- `expect` estimates the total size of an issue's dated files. **Set it a little above the usual
  size,** since a larger issue may find that the rest of its night has been spent.

An issue is *awaited* while any of its dated files isn't in the index, up to and including the night
before its day. Otherwise it's a bundle like any other. An awaited issue competes by its value, and
if it's chosen, `expect` bytes of that night are kept for it. Tonight's issues also need room for
what the ship lacks of their undated files, unless those are copied tonight for another bundle. The
preview then has:

    Awaited  Value  Expect  Room for  First without
    times       30  1.2 MB  10 of 10  -
    post        20  1.0 MB  8 of 10   2027-01-11

    Keeping 2.2 MB tonight for times-2027-01-08, post-2027-01-08.

"To copy" leaves out that room, and `run` leaves it unspent. When a late paper comes, `index` the
shore and `run` again that night.

## Clearing

A run deletes nothing from the ship's store to make room. `clear` deletes the files, whole or
partial, of bundles that are past their last useful day or have left the catalog, and of editions
that have been replaced. It prints `Nothing to clear.`, or a line such as:

    Cleared 3 files, 65 B.

- What's still in the library keeps its files until a run has taken it out. A file that another
  bundle still needs stays too.
- Files with the same contents count as one, and a partial file counts for the bytes that it had.
- If a later catalog lists a cleared file anew, it's copied and charged like any new one.
- `clear` finds tonight and waits its turn as `run` does. **A `--night` in the future clears what
  will have expired by then.** Where `plan` would refuse to start, it deletes nothing.
- A file that can't be deleted is named on standard error and left out of the line. The rest are
  cleared, and the exit code is 1.
- While the index lacks a path that an unexpired bundle lists, `clear` keeps what that bundle had
  aboard, and what was last aboard for that path under any bundle. If that spares a file, it names
  the path on standard error, and still exits with 0.
- **That goes by the names and paths that a run has seen, so index before you clear.** A file isn't
  recognized if its path and its bundle's name have both changed since. Nor is one that's moved to a
  path for which the index still has another file, as that looks like a new edition.
- A file that an earlier version copied has no record until a run finds it in the index. `clear`
  then has to guess, as NOTES.md describes. It may keep too much, and can still delete an early
  issue, or a file that was copied for another bundle.

## How sure is it?

The proofs start from what the program has read. Reading the catalog, the index, the ship's records
and the clock is only tested, and so is working out a checksum. [REVIEWS.md](REVIEWS.md) lists the
known bugs.

**Proved**
- Apart from the catalog and the index, `run` reads no byte ashore until it has charged that byte to
  tonight's allowance and saved the charge. That the code which reads the ship's own files never
  reads ashore is only tested.
- No charge takes tonight past the catalog's allowance, counting what the ship has on record as
  spent. Each charge is in the witness too, and whichever state is restored, no night gets back a
  charge that the witness has. That these records survive crashes and overlapping runs, and that a
  lost or old state ends that night's copying, are only tested.
- `index` writes to no path that a bundle lists, in capitals or not. That it doesn't reach a listed
  file through a link is only tested.
- `plan` changes no file, and copies nothing.
- A plan copies a shared file once, and only the bytes of it that the ship lacks. Finding how much
  of a partial file is aboard is only tested.
- `run` copies only its plan's files, in the plan's order, each from where it had stopped. If a file
  fails and it plans again, it counts what it has already spent. That it goes on until the allowance
  is used up, apart from kept room, is only tested.
- A run never copies into the room that its current plan keeps for awaited issues.
- Room is only kept for an awaited issue, on the night before its day, and it's at least the daily's
  `expect`. Which days have issues, which are awaited, the room for their undated files, and what
  the preview says of them, are only tested.
- `clear` copies nothing, uses no allowance, and gives none back.
- `clear` writes and deletes only in `SHIP/.mirror/`, and never in the library. That passengers see
  the same after a power cut is only tested.
- `clear` keeps the files that the ship has on record for the bundles in the library. For a bundle
  with no record, that's only tested.
- `clear` keeps the files of bundles that are still useful, if the index has them under the paths
  that the catalog now gives. That it deletes what's finished with, and the line that it prints,
  are only tested.
- `clear` keeps the files that it finds to be needed for a path that the index lacks. Recording what
  each file is for, and finding them from that, are only tested.

**Checked on every run**

The program makes these checks as it goes, and it's proved that they aren't skipped.
- No allowance goes to a bundle that can't be finished. A plan only passes if each bundle that it
  copies for, or says will arrive, has all its files in the index and can be whole before its port
  and its last useful day, without using kept room. That supposes that no night is missed, the files
  and allowances stay as they are, and the ship's disk takes the files. **It's no promise about
  later plans:** each run plans afresh, and can drop a bundle even if nothing has changed. That
  plans always pass and are worth the most, and the night shown for an arrival, are only tested.
- No night keeps more room than it has left, and no two issues are given the same room.
- A file is only stored, or counted as aboard, if it matches its checksum.
- A bundle's folder only goes into the library once it's found to hold all of the bundle's files. If
  a later run finds that it isn't whole, it's taken out, unless the disk fails or refuses. The
  comparison itself is only tested. So is that each run checks every folder, even if the shore can't
  be reached, that nothing reaches the library another way, and that a whole bundle is shown on the
  right days.

**Tested**
- The bytes that are really read ashore, by a meter between the program and its disk.
- Small random voyages, against brute force: they deliver the most value possible, waste no byte,
  and each run brings what its preview promised for that night.
- Rough random voyages, against a model, with several mishaps between runs: changes to the catalog
  and the allowance, missed nights, a link that's down, new editions, held-up bundles, files moved
  ashore and files harmed aboard. Some have dailies, whose issues come early, late or never. Some
  are cleared before and after their runs.
- Random voyages on which any earlier state is restored, and the clock goes back.
- Random voyages on disks that limit a file's size, and later take more.
- Small random plans with awaited issues, against brute force: they're worth the most possible.
- Files that have gone bad ashore, and each of a small ship's files lost or made unusable in turn.
- A night's run with kills, power cuts and disk errors, or with a file that changes ashore, and up
  to three runs at once.
- `clear` with the same faults, after a run that had them, on a full disk, and beside other commands.
- A voyage with 2,000 bundles, and one with ten year-long dailies beside 200. When there are too many
  choices to try them all, which can happen from a few dozen bundles and issues, the preview says
  so, and the plan is the best found in about a second.

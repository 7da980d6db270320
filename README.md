# shipmirror

A cruise ship refreshes its passengers' library over an expensive satellite link, which allows only
so many bytes a night. shipmirror chooses the newspapers, guides and programs that are worth the
most within that allowance, and copies tonight's portion of them.

Each of those is a *bundle* of files, and passengers only see it once all of them have arrived. A
shared file crosses the link once, a large one carries on from night to night, and a port guide
arrives before its port or isn't sent. Two folders stand for the shore and the ship.

## A night's work

1. Ashore, list the bundles in `SHORE/catalog.json`. Whenever the files change, run
   `shipmirror index SHORE` to record their checksums.
2. If you'd like a preview, `shipmirror plan SHORE SHIP` shows what will arrive and what will miss
   out. It changes nothing.
3. Every night, run `shipmirror run SHORE SHIP`. It shows the same preview, copies tonight's
   portion, and puts each whole bundle in `SHIP/library/NAME/`, where passengers see it.
4. **After the night's last run, run `shipmirror clear SHORE SHIP`** to delete the files that the
   ship has finished with. The plan doesn't look at free space, so the disk will fill otherwise.

To try it, run these commands from the top of the project. They build shipmirror as `tmp/main`, make
a sample shore and an empty ship, and do the first night's work.

    stet build
    sh demo/make.sh tmp/demo
    tmp/main index tmp/demo/shore
    tmp/main run tmp/demo/shore tmp/demo/ship --night 2027-01-07
    tmp/main clear tmp/demo/shore tmp/demo/ship --night 2027-01-07

The last three commands print this:

    Indexed 9 files.
    Night of 2027-01-07: 5.0 MB allowed, 0 B used so far.

    Night       Allowance  To copy
    2027-01-07     5.0 MB   5.0 MB
    2027-01-08     5.0 MB   5.0 MB
    2027-01-09     2.0 MB   2.0 MB
    2027-01-10     5.0 MB   5.0 MB
    2027-01-11     5.0 MB   5.0 MB
    2027-01-12     5.0 MB   1.1 MB

    Will arrive    Value   To copy  On the night of  Needed for
    times-jan-8       30    2.7 MB  2027-01-07       2027-01-08
    post-jan-8        20  900.0 kB  2027-01-07       2027-01-08
    lisbon-guide      80    4.5 MB  2027-01-08       Lisbon on 2027-01-09
    madeira-guide     80    3.0 MB  2027-01-09       Madeira on 2027-01-11
    whale-film        60   12.0 MB  2027-01-12       2027-01-13

    Will miss out  Value  Why
    quiz-night        10  needs 3.0 MB before 2027-01-09, and others make better use of it
    cup-final         90  needs 20.0 MB, which is 8.0 MB too much before 2027-01-10

    Now in the library: times-jan-8
    Now in the library: post-jan-8
    Used 5.0 MB of tonight's allowance, and 0 B is left.
    Nothing to clear.

The two papers are now in `tmp/demo/ship/library/`. Go on with `--night 2027-01-08` to bring the
Lisbon guide, or delete `tmp/demo` to start again.

The example names its night, but a real ship leaves out `--night` and goes by its clock. A run
spends the allowance of the night that it names, so two that name different nights spend two
allowances.

The SHIP folder has to exist already. `run` and `clear` are safe to interrupt or to repeat, and each
waits its turn if another is at work. The exit code is 0 if all went to plan, even if some bundles
don't fit or are still awaited. It's 1 if a file or a folder gave trouble, and 2 for a bad command
line, catalog or index.

## The catalog

`SHORE/catalog.json` looks like this, and [the demo's](demo/catalog.json) is longer.

```json
{
  "allowance": "5MB",
  "nights": {"2027-01-09": "2MB"},
  "ports": {"Lisbon": "2027-01-09"},
  "bundles": [
    {"name": "times-jan-8", "value": 30, "from": "2027-01-08", "until": "2027-01-08",
     "files": ["fonts/serif.ttf", "times/jan-8.pdf"]},
    {"name": "lisbon-guide", "value": 80, "port": "Lisbon",
     "files": ["maps/atlantic.png", "guides/lisbon.pdf"]}
  ]
}
```

- `allowance` is what each night may copy, in bytes or with a unit (MB is a million, and MiB is
  2^20). `nights` is optional, and gives other allowances to particular nights.
- A night is named by the date on which it begins, and lasts until 06:00. So a bundle that's useful
  `until` the 8th, or whose `port` is on the 8th, has to be finished on the night of the 7th.
- A bundle needs `until`, its last useful day, or a `port`, or both. `from`, its first, is optional.
- `value` is a whole number from 1 to a billion. The plan seeks the highest total. When there are
  too many choices to try them all, which can happen from a few dozen bundles, the preview says so,
  and the plan is the best found in about a second.
- `files` are paths below SHORE. Files with the same contents are shared, whatever their names.
- **`index` replaces `SHORE/index.json`, whatever that holds,** so keep nothing of your own there.
  Every command refuses a catalog in which a bundle lists that path, in capitals or not.
  `site/index.json` is fine.

Only the bundles' files count against the allowance. The catalog and the index don't, though every
`plan`, `run` and `clear` reads both whole. The index has about 200 bytes for each file.

## Dailies

A paper that only reaches the shore on the night before its day goes under `dailies` in the catalog,
so that the plan can keep room for it.

```json
"dailies": [
  {"name": "times", "value": 30, "from": "2027-01-08", "until": "2027-01-20",
   "skip": ["Sunday", "2027-01-12"], "expect": "1.2MB",
   "files": ["fonts/serif.ttf", "times/{date}.pdf"]}
]
```

- There's an issue for each day from `from` to `until`, which may be up to 365 days later. `skip` is
  optional, and leaves out weekdays and dates.
- An issue is a bundle such as `times-2027-01-08`, which is useful on its day only. That day takes
  the place of each `{date}`, and at least one path needs one. `index` records the dated files that
  exist, and says nothing of the others.
- `expect` estimates the total size of an issue's dated files. **Set it a little above the usual
  size,** since a larger issue may find that the rest of its night has been spent.

An issue is *awaited* while any of its dated files isn't in the index, up to and including the night
before its day. Otherwise it's a bundle like any other. An awaited issue competes by its value, and
if it's chosen, `expect` bytes of that night are kept for it. Tonight's issues also need room for
what the ship lacks of their undated files, unless those are copied tonight for another bundle. The
preview then has lines like these:

    Awaited  Value  Expect  Room for  First without
    times       30  1.2 MB  10 of 10  -
    post        20  1.0 MB  8 of 10   2027-01-11

    Keeping 2.2 MB tonight for times-2027-01-08, post-2027-01-08.

"To copy" leaves out that room, and `run` leaves it unspent. When a late paper comes, `index` the
shore and `run` again that night.

## Clearing

A run deletes nothing from the ship's store to make room. `clear` deletes the files, whole or
partial, of bundles that are past their last useful day or have left the catalog, and of editions
that have been replaced. It prints `Nothing to clear.`, or a line such as `Cleared 3 files, 65 B.`

- What's still in the library keeps its files until a run has taken it out. A file that another
  bundle still needs stays too.
- Files with the same contents count as one, and a partial file counts for the bytes that it had.
- If a later catalog lists a cleared file anew, it's copied and charged like any new one.
- `clear` finds tonight as `run` does, so **a `--night` in the future clears what will have expired
  by then.** Where `plan` would refuse to start, it deletes nothing.
- A file that can't be deleted is named on standard error and left out of the line. The rest are
  cleared, and the exit code is 1.

**Index the shore before you clear.** While the index lacks a path that an unexpired bundle lists,
`clear` keeps what that bundle had aboard, and what was last aboard for that path under any bundle.
If that spares a file, it names the path on standard error, and still exits with 0. But it can only
go by the names and paths that a run has seen. A file isn't recognized if its path and its bundle's
name have both changed since. Nor is one that's moved to a path for which the index still has
another file, as that looks like a new edition.

A file that an earlier version copied has no record until a run finds it in the index. `clear` then
has to guess, as [NOTES.md](NOTES.md) describes. It may keep too much, and can still delete an early
issue, or a file that was copied for another bundle.

## When something goes wrong

**If the ship's disk won't take a file** of some size, as FAT32 takes none over 4 GB, `run` names
the file, plans again without it, copies the rest and exits with 1. Later runs spend nothing on it
until the disk takes it, and then resume it. A full disk stops the run.

**If `SHIP/.mirror/state.json` is damaged, remove it, and don't restore it.** It's rebuilt from the
ship's files, and copying goes on the next night. A state from before a later run that copied or
showed anything counts as a missing one, since `.mirror/witness.json` gives it away. An old state
can't be noticed if the witness is lost or damaged too.

**Don't delete or restore all of `SHIP/.mirror/`,** which records what's been spent, copied and
shown. Without it, the ship counts as new: the night's allowance starts afresh, and the folders in
the library are left alone as someone else's. Restoring it, or both the state and the witness, can't
be noticed, and can overspend a night and leave a bundle on show for good.

[NOTES.md](NOTES.md) has the rules for rarer cases.

## Known limits

These three matter most.

1. **A bundle that's wholly aboard may not be put on show.** It stays out while the link is down, or
   while its file ashore has changed or left the index.
2. **A wholly full disk can stay full.** `run` then can't take out an expired bundle, so `clear`
   can't free its files.
3. **A large font can keep out every issue of a daily,** though the preview showed room for them,
   since an issue's undated files aren't copied ahead.

There are also some lesser ones.

- An issue that's indexed while it's empty, or that's changed after indexing, can lose its room.
- An edition that's waiting for its `from` doesn't stand in for a revision that comes too late.
- A shared file only makes the bundle that it was copied for count as begun, which doubles its value
  in later plans. That bundle still counts as begun after a wholly new edition.
- Each run plans afresh, so a promised bundle can be swapped for one of equal value. When there are
  too many choices to try them all, it can also be dropped though nothing has changed.
- Reads that keep failing ashore can waste 1 MB for each file, and so a whole night.
- A run can take minutes if many bundles share a large file, while that's being replaced or the link
  is down.

## How sure is it?

`stet prove --thorough` checks the proofs, and `stet test --thorough --scripts` runs the tests. The
proofs start from what the program has read, and take that to be right.

### What's proved

- Apart from the catalog and the index, `run` reads no byte of a file that it opens ashore until it
  has charged that byte to tonight's allowance and saved the charge.
- No charge takes tonight past the catalog's allowance, counting what the ship has on record as
  spent. Each charge is in the witness too, and whichever state is restored, no night gets back a
  charge that the witness has.
- `index` writes to no path that a bundle lists, in capitals or not.
- `plan` changes no file, and copies nothing.
- A plan copies a shared file once, and only the bytes of it that the ship was found to lack.
- `run` copies only its plan's files, in the plan's order, each from where it had stopped. If a file
  fails and it plans again, it counts what it has already spent.
- A run never copies into the room that its current plan keeps. Room is only kept for an issue that
  was found to be awaited, on the night before its day, and it's at least the daily's `expect`.
- `clear` copies nothing, uses no allowance, and gives none back. It writes and deletes only in
  `SHIP/.mirror/`, and never in the library.
- `clear` keeps the files that the ship has on record for the bundles in the library. It keeps the
  files of bundles that are still useful, if the index has them under the paths that the catalog now
  gives. It also keeps the files that it finds to be needed for a path that the index lacks.

### What's checked on every run

The program makes these checks as it goes, and it's proved that they aren't skipped.

- No allowance goes to a bundle that can't be finished. A plan only passes if each bundle that it
  copies for, or says will arrive, has all its files in the index and can be whole before its port
  and its last useful day, without using kept room. That supposes that no night is missed, the files
  and allowances stay as they are, and the ship's disk takes the files. It's no promise about later
  plans.
- No night keeps more room than it has left, and no two issues are given the same room.
- A file is only stored, or counted as aboard, if it matches its checksum.
- A bundle's folder only goes into the library once it's found to hold all of the bundle's files. If
  a later run finds that it isn't whole, it's taken out, unless the disk fails or refuses.

### What's only tested

- The catalog, the index, the ship's records and the clock are read correctly, and checksums are
  worked out correctly. `index` doesn't reach a listed file through a link.
- The code that reads the ship's own files never reads ashore. The records of what's spent survive
  crashes and overlapping runs, and a lost or old state ends that night's copying.
- Plans always pass their check, are worth the most, and show the right night for each arrival.
- A run finds how much of a partial file is aboard, and goes on until the allowance is used up,
  apart from kept room.
- The right days have issues, the right issues are awaited, their undated files have room, and the
  preview says so.
- A bundle's folder is compared correctly with its files, and each run checks every folder, even if
  the shore can't be reached. Nothing reaches the library another way, and a whole bundle is shown
  on the right days.
- `clear` deletes what's finished with and prints the right line, and passengers see the same after
  a power cut. It keeps the files of a bundle on show that has no record.
- A run records what each file is for, and `clear` finds from that what an unindexed path needs.

Most tests run the whole program on a simulated machine, where a meter counts the bytes that are
really read ashore. They're in `src/scenes/`, with a file for each subject.

- Small random voyages and plans are compared with a brute-force search for the most value.
- Rough random voyages are compared with a plain model, while the catalog changes, nights are
  missed, the link goes down, issues come early, late or never, and files are moved, harmed or
  cleared.
- Other random voyages restore earlier states, turn the clock back, spoil files ashore, or limit the
  size of a file. Each of a small ship's files is also lost or made unusable in turn.
- `run` and `clear` meet kills, power cuts, disk errors, a full disk and other commands at once.
- The scripts in `test/` run the built program on the demo, on 2,000 bundles, and on ten year-long
  dailies beside 200 bundles.

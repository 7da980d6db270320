# Notes

## Rules that must always hold
1. The bytes copied in a night never exceed its allowance, however often the command is run or
   interrupted, and even if an earlier run's `state.json` is restored.
2. Passengers see a bundle only when all its files have arrived, whole and undamaged.
3. No allowance goes to an awaited issue alone, or to a bundle that can't be finished, without using
   kept room, before it stops being useful. For a port guide, that's before its port.
4. A shared file crosses the link once, and a partial transfer carries on where it stopped. A file
   that was cleared, and that a later catalog lists anew, is a new one.
5. A preview changes nothing, and tonight's copy does what the preview said.
6. No run copies into the room that its plan keeps, and no night has more kept and planned than it
   has left.
7. `clear` copies nothing, uses no allowance, and never changes what passengers see, even if it's
   interrupted.
8. `clear` keeps what's aboard of a listed bundle through the night of its last useful day, unless a
   new edition has replaced it. That's so even if the bundle is held up, awaited, crowded out or too
   late for its port.
9. `index` never changes a file that a bundle lists.

## Other rules

### The catalog
- One mistake in the catalog refuses all of it.
- An allowance's unit is always bytes, so `5Mb` is five megabytes.
- Each date has one allowance, so a date that's skipped at the date line needs a 0 under `nights`.
- Bundle names have to differ by more than case, and so do the files and folders within a bundle. A
  bundle's name can't begin with a dot. For two calls at one port, list it under two names.
- Weekdays in `skip` are in English, in full and with a capital. A date there may be outside the
  daily's own. Two dailies may have one name if no day has an issue of both.
- A catalog is refused if the issues that fit their nights expect over 2^62 bytes (4.6 EB) in all,
  as that's too much to add up.

### Planning and copying
- A bundle's value is the same whichever night it arrives, so long as it's in time. The most urgent
  bundles are copied first, and then the most valuable.
- A begun bundle counts for twice its value, until the first `run` or `clear` after it has expired
  or left the catalog. So it can be given up, though its bytes were then spent for nothing.
- Unused allowance doesn't carry over, and it's only held back for a daily's awaited issues.
- A run stops at 06:00, unless it was given `--night`.
- A crash or a failed write can waste up to 1 MB of that night's allowance.

### Room for awaited issues
- An awaited issue keeps all of `expect`, even if some of its dated files are ashore already.
- Kept room binds only the plan that keeps it. A later run, or a second plan after a file fails,
  chooses again and may spend it.
- An undated file that's copied tonight for another bundle comes after the bundles that are due
  tonight, and before all the rest.
- "Too much" in the preview is measured against all that the nights have left, kept or not.

### Held-up bundles
- A held-up bundle gets no allowance and no kept room, and `run` copies the rest and exits with 1. A
  bundle is held up while:
  - a file that it lacks is missing ashore, as on the day of an issue that never came;
  - any of its files ashore is a symbolic link, or has changed since it was indexed;
  - one of its files has failed its checksum on arrival, and the shore hasn't been indexed since;
  - one of its stored files can't be read;
  - it lacks a file of a size that the ship's disk has refused, or of more; or
  - something else in the library has its name. That holds up an awaited issue on any night, but a
    failure to look there doesn't.
- An awaited issue that's held up still counts among its daily's awaited issues in the preview.
- A run plans again without a file that fails its checksum on arrival, which is thrown away, or
  whose partial copy can't be written. Each run does the latter until someone mends or removes that.
- The ship only learns of its disk's limit on a file's size when a copy reaches it. Every `run` asks
  the disk again before it plans, and `plan` goes by the last answer.

### The library
- A bundle may be copied ahead of its `from` date, and goes into the library on the night before. A
  guide whose port has passed is still shown if all its files are aboard.
- A bundle is taken out by the first run after the night of its last useful day, or after it leaves
  the catalog.
- An old edition stays in the library until the new one is whole. It goes by the new one's dates, so
  it's taken out if their `from` is still to come.
- The library's files are read-only. Anything added inside a bundle's folder is removed, but other
  things in the library are left alone.
- Harm aboard is found by the next run, even in an old edition or a held-up bundle, and a bundle
  that may not be read counts as harmed. The bundle is taken out, and put straight back if its
  stored files are whole. If they aren't, the damaged files are thrown away, and it stays out until
  they've been copied again, so an old edition is gone for good.
- A run that can't read the catalog or the index, or print its preview, copies nothing and takes out
  no bundle for its age. It still looks for harm.
- What's taken out but can't be deleted stays in `SHIP/.mirror/discard/`, and a bundle's folder that
  may not be moved stays on show. Each run reports these and exits with 1.

### The ship's records
- If the state is damaged, `plan`, `run` and `clear` refuse to start. If it's missing from a ship
  that has copied or shown anything, or counts as missing, that night's runs exit with 1. The
  rebuilt one has what the other nights spent, but no bundle counts as begun.
- A state that an earlier version wrote counts as missing if it lacks a charge that the witness has,
  or a bundle that's on show, or if the store holds more bytes than it has ever charged.
- If the witness or `SHIP/.mirror/purposes.json` is damaged or out of reach, it counts as missing,
  and is replaced when it's next saved. A run that can't save the purposes stops before it copies.
- A bundle that has no record in `SHIP/.mirror/editions/`, as when an earlier version put it up,
  only stays in the library if it's the catalog's edition.

### Clearing
- For a path that the index lacks, `clear` goes by what `purposes.json` says of each file:
  - What a bundle "had aboard" is the last file that was aboard for each of its paths. A path that
    it no longer lists stops counting once a run finds all of the bundle in the index.
  - An undated file that came for others, while a bundle wasn't all in the index, is only kept for
    that bundle if the file's path is unindexed, or has left the bundle while an undated one is. So
    awaited issues don't keep a font that has been replaced.
  - A file with no record is kept while the index lacks a path that an unexpired bundle lists and
    that may be aboard, unless the index has that file for a path in the catalog. The path may be
    aboard if its bundle is begun. So it may if the bundle isn't in the library, and either shares
    the path with an expired one or could have been copied ahead of its `from` (which leaves out
    dated files). A file that got its record later is kept in that way too, until a run finds every
    unexpired bundle in the index.
- A file counts by its size on the disk, and once if it's there both whole and in part. If none
  could be deleted, the line is `Nothing to clear.`
- `clear` also deletes `SHIP/.mirror/draft/` and `discard/`, without counting them. A stored file
  that still has a link there counts as one that can't be deleted.
- In the store, `clear` leaves alone what isn't named by a checksum, and never empties a folder.
- `clear` deletes nothing, and exits with 1, if it can't list the store, if the disk fails as it
  finds what the library needs, or if it can't first save a state that it has had to rebuild.
- `clear` saves the state after it deletes. If the disk is still too full for that, it prints its
  line, says so and exits with 1.

# Reviews

Bug 4 of the first review, and bugs 2, 4 and 5 of the second, are still open. The others are fixed,
and so is the loss of an issue that was copied early. The owner has settled the other questions as
built.

## 2027-01-07, of bdc4b6a

Four bugs were seen in the built program. Below, each bundle has a value of 10 unless it says
otherwise, and "run 7" is `run shore ship --night 2027-01-07`.

**Tried.** 2,500 small voyages with many ties, against brute force and cleared every night. 1,500
with dailies whose issues came early, late or never. About 100 kills among three commands at once,
and stored files cut short. Links and pipes ashore, links aboard, a ship inside its shore, long and
odd names, a path 300 folders deep, the years 0 and 9999, and malformed catalogs. 8,000 bundles (a
run takes 14 s) and one bundle of 30,000 files (16 s). In the voyages and the kills, no night was
overspent and no bundle was seen in part, and nothing panicked. Not tried: permissions, a full disk,
power cuts, and the ship's own clock.

### Bugs, worst first

**1. `clear` silently deletes a begun bundle's file that has just been moved ashore.**
- Input: the allowance is 100. `film` is useful until 2027-01-10, and has `film.mp4`, of 250 B.
  Index, run 7 and run 8, which leaves 200 B aboard. Ashore, move the file to `films/film.mp4`, and
  change its path in the catalog. Clear 8 before the shore is indexed again. Then index, and run 9.
- Right: `clear` keeps the 200 B, and run 9 copies the last 50 B and shows the film. That's what
  happens if `index` comes just before `clear`. The bundle hasn't expired, left the catalog or been
  replaced, which are the ticket's only grounds, and rule 4 says that a transfer carries on.
  NOTES.md does let `clear` delete "what the index still names", but here that's the needed file.
- Seen: `Cleared 1 file, 200 B.`, with no warning and exit code 0. Run 9 says that the film `needs
  250 B, which is 150 B too much`, so two nights are wasted and it never arrives. A whole bundle
  that's waiting for its `from` is cleared in the same way, and crosses the link twice.

**2. `index` destroys a bundle's own file if that's called `index.json`.**
- Input: a bundle has `"files": ["index.html", "index.json"]`, and `shore/index.json` holds
  `{"pages":["deck plan"]}`. Run `index shore`.
- Right: the file is left as it is, and the bundle is either copied or refused. README.md says that
  `files` are paths below SHORE, and nowhere says that this name is taken.
- Seen: `Indexed 2 files.` and exit code 0, with the file overwritten by the checksums. Each run
  then holds up the bundle, as `changed since it was indexed`, and indexing again doesn't help. An
  `index.json` that the catalog doesn't list is overwritten too.

**3. A bundle that's listed before its file comes ashore stops `clear` from freeing the disk.**
- Input: the allowance is 100. `menu` is useful until 2027-01-08, and has a file of 5 B. Index, and
  run 7. Replace it in the catalog by `paper`, from and until 2027-01-12, whose `paper.pdf` has
  never existed. Index, run 10 (which takes `menu` out), and clear 10.
- Right: `Cleared 1 file, 5 B.`, as it is when `paper` has no `from`. By the ticket, the files of a
  bundle that has left the catalog are deleted, and `paper.pdf` was never indexed or copied.
- Seen: `Nothing to clear.`, exit code 0, and `keeping the files that could be paper.pdf`. NOTES.md
  says that `clear` may keep too much "for a while", but it needn't end. On a 21-night cruise whose
  catalog always had today's paper, tomorrow's and the next one (not yet ashore), the store ended
  with all 21 papers, with 2 on show. That's the trouble that the ticket set out to end.

**4. A bundle that three previews promised is dropped for one of equal value, with nothing changed.**
- Input: the allowance is 10, and all three bundles are useful until 2027-01-13. `b0` (value 2) has
  `f2` and `f3`, `b1` (value 1) has `f4` and `f3`, and `b2` (value 1) has `f1`. `f3` is 10 B, and
  the others are 20 B, all different. Index, and run 7 to 12.
- Right: `b2` arrives. The spec has the preview say what will arrive, and NOTES.md only warns of an
  unprovoked change "when there are too many choices to try them all", which no preview here says.
- Seen: runs 7, 8 and 9 say that `b2` will arrive on the 11th and `b1` will miss out. Run 10 swaps
  them, for the same value and the same bytes, and `b2` never comes. A promised bundle was dropped
  in 13 of the 2,500 voyages, though none lost value or wasted a byte.

### For the owner to decide

README.md or NOTES.md allows each of these. Each was tried, and could hurt a user.
- **Should a bundle that's wholly aboard need the shore in order to be shown?** One that was copied
  ahead stays out of the library on the night before its `from` if the link is down, if its file
  ashore was merely touched, or if that was removed and the shore indexed again. The run exits
  with 1. A one-day paper or guide then misses its day, though it was paid for.
- **Should a daily's undated files be copied ahead?** With an allowance of 100, `expect` 50 and a
  font of 80 B, the preview says that there's room for `5 of 5` issues, and two nights go unused.
  Then each issue is 30 B too large for its night, and none arrives. Every run exits with 0.
- **Should `clear` refuse a night in the future?** A slip in the year of `--night` deleted a begun
  film, and exited with 0.
- **The open question in NOTES.md is a real loss.** An issue that was copied early, and then removed
  ashore, was cleared with no warning three days before its day.
- **May a begun bundle be given up?** A newcomer worth 21 displaced one worth 10 that had had a
  whole night, so that allowance went to a bundle that was never finished.
- **The allowance can be exceeded by hand.** After `SHIP/.mirror/` was deleted, one night copied
  190 B of 100. Two runs that name different nights also spend two allowances at once.

## 2027-01-07, second review, of ec8795b

Five more bugs were seen in the built program. The code is the same as in the review above, so its
four still stand. Values and "run 7" are as they are there.

**Tried.** A full disk, a limit on a file's size, and failing reads ashore, all by making system
calls fail. Four sets of permissions on each file and folder of a small ship and shore (108 cases).
The ship's own clock under 15 settings of TZ, and a run that crosses 06:00. 80 unchanging voyages of
40 to 150 bundles, which wasted no byte and dropped no begun bundle. A large file that many bundles
share, 66,000 equal files in one bundle, empty files, odd allowances and file times, a restored
state, and a preview left open in a pager. Nothing panicked, and no bundle was seen in part. Not
tried: power cuts, and a disk that's really full, is FAT32, or is across a network.

### Bugs, worst first

**1. One file that the ship's disk won't take stops all the bundles behind it, night after night.**
- Input: the disk takes no file over 4 MB, as FAT32 takes none over 4 GB. (This was RLIMIT_FSIZE,
  with SIGXFSZ ignored.) The allowance is 5 MB. `film` (value 50, until 2027-01-12) has a file of
  6 MB, and `guide` (value 40, for a port on 2027-01-12) has one of 2 MB. Index, and run 7 to 12.
- Right: the guide arrives. NOTES.md says that a partial file "that can't be written makes each run
  plan again without it", and there's room for the guide on any of nights 8 to 11.
- Seen: runs 7 to 11 each say that the guide will arrive, then stop at the film's partial file with
  `it's too large` and exit code 1. Runs 8 to 11 each waste 1 MB on it, and leave 4 MB unused. The
  guide gets no byte, and misses its port.

**2. On a full disk, `run` can't take out an expired bundle, and so `clear` can't free its space.**
- Input: the allowance is 5 MB. `paper` (until 2027-01-08) has a file of 3 MB, and `film` (until
  2027-01-30) has one of 8 MB. Index, run 7 and clear 7. The disk then has no free block, even for a
  new folder, as on ext4. (This was `strace -f -e inject=mkdirat,pwrite64:error=ENOSPC`.) Run and
  clear on nights 9, 10 and 20.
- Right: run 9 takes `paper` out, and clear 9 frees its 3 MB. That's what happens if only the writes
  fail. NOTES.md has a bundle taken out by the first run after its last night, and a full disk is
  what the ticket added `clear` for.
- Seen: each run says `can't update paper in the library: ship/.mirror/discard: the disk is full`,
  copies nothing and exits with 1. Each `clear` says `Nothing to clear.` and exits with 0. The paper
  is still on show on the 20th, and neither command has freed a byte.

**3. Restoring a damaged state, as the program advises, overspends and strands a bundle for good.**
- Input: the allowance is 100. `a` (until 2027-01-08), `b` (until 2027-01-09) and `c` (until
  2027-01-20) each have a file of 100 B. Index, run 7, back up `.mirror/state.json`, and run 8. Cut
  the state short, so that a run says `restore it or remove it`. Restore the backup, and run 8
  again. Then run and clear on nights 12 and 25.
- Right: night 8 copies nothing more (rule 1), and run 12 takes `b` out. Both happen if the state is
  removed instead. Neither the message nor the documents warn against last night's backup.
- Seen: night 8 copies 200 B of its 100. `b` is held up, as `something else in the library has its
  name`. Once it has expired, nothing mentions it, and every command exits with 0. It's still on
  show on the 25th. Clear 12 says `Cleared 2 files, 200 B.`, though `b`'s 100 B stay on the disk.

**4. A mostly copied bundle doesn't count as begun if a cheaper one shares its file.**
- Input: the allowance is 100. `film` (value 100, until 2027-01-11) has `film.mp4`, of 250 B, and
  `subs`, of 10 B. `silent` (value 1, until 2027-01-10) has just `film.mp4`. Index, and run 7 and 8.
  Add `new` (value 110, until 2027-01-11), with a file of 200 B. Index, and run 9 and 10.
- Right: `film` arrives on night 9, as it does if `silent` isn't in the catalog. It has 200 of its
  260 B aboard, and by NOTES.md a begun bundle counts for twice its value, which beats 110.
- Seen: run 9 gives up both `film` and `silent` for `new`, and exits with 0, so two nights were
  spent for nothing.
- The opposite happens too. A begun film (value 10) got a wholly new edition, and `clear` deleted
  the old part. With no byte aboard, it still beat a bundle of the same size that was worth 19.

**5. A run takes minutes, and not seconds, while a large shared file's new edition is on its way.**
- Input: 100 guides each have a file of 100 kB, and share a map of 1 GB. All are in the library.
  Replace the map ashore, index, and run on a night that allows 500 MB.
- Right: a few seconds, as the ship holds just 1 GB. The run that copied it all took 3 s, and one
  with nothing to do took 0.7 s.
- Seen: 153 s. With the shore out of reach and the map unchanged, a run took 72 s. With 40 guides
  and a map of 500 MB, each of the new map's three nights took 33 to 50 s.

### For the owner to decide

README.md or NOTES.md allows each of these. Each was tried, and could hurt a user.
- **Should a run give up when reads ashore keep failing?** NOTES.md's "up to 1 MB" is for each file,
  and not for the run. With files that opened but couldn't be read, one run of the demo spent 4 MB
  of its 5 MB and copied nothing, so a retry couldn't bring either paper. With 60 bundles, 49 MB of
  50 MB went in that way.
- **Should an issue keep its room while it's being replaced ashore?** One that was corrected between
  `index` and `run` was held up, and a film with weeks to spare took the whole night. Indexing and
  running again, as README.md advises for a late paper, couldn't bring it.
- **Should an empty dated file count as the issue?** One that was indexed just as its upload began
  was shown to passengers with 0 B, and its room went to a film. The real paper then didn't fit, and
  every command exited with 0.
- **Should a whole edition that's waiting for its `from` stand in for a new one?** A guide was
  copied days ahead, and then revised too late for the revision to cross. Passengers got no guide
  for that port, though the first was still aboard. Had it been on show, it would have stayed.

# Reviews

## 2027-01-07, of bdc4b6a

Four bugs were seen in the built program. Below, each bundle has a value of 10 unless it says
otherwise, and "run 7" is `run shore ship --night 2027-01-07`.

**Tried.** 2,500 small voyages with many ties, against brute force and cleared every night. 1,500
with dailies whose issues came early, late or never. About 100 kills among three commands at once,
and stored files cut short. Links and pipes ashore, links aboard, a ship inside its shore, long and
odd names, a path 300 folders deep, the years 0 and 9999, and malformed catalogs. 8,000 bundles (a
run takes 14 s) and one bundle of 30,000 files (16 s). In the voyages and the kills, no night was
overspent and no bundle was seen in part, and nothing panicked. Not tried: permissions, a full disk,
power cuts, and the ship's own clock.

### Bugs, worst first

**1. `clear` silently deletes a begun bundle's file that has just been moved ashore.**
- Input: the allowance is 100. `film` is useful until 2027-01-10, and has `film.mp4`, of 250 B.
  Index, run 7 and run 8, which leaves 200 B aboard. Ashore, move the file to `films/film.mp4`, and
  change its path in the catalog. Clear 8 before the shore is indexed again. Then index, and run 9.
- Right: `clear` keeps the 200 B, and run 9 copies the last 50 B and shows the film. That's what
  happens if `index` comes just before `clear`. The bundle hasn't expired, left the catalog or been
  replaced, which are the ticket's only grounds, and rule 4 says that a transfer carries on.
  NOTES.md does let `clear` delete "what the index still names", but here that's the needed file.
- Seen: `Cleared 1 file, 200 B.`, with no warning and exit code 0. Run 9 says that the film `needs
  250 B, which is 150 B too much`, so two nights are wasted and it never arrives. A whole bundle
  that's waiting for its `from` is cleared in the same way, and crosses the link twice.

**2. `index` destroys a bundle's own file if that's called `index.json`.**
- Input: a bundle has `"files": ["index.html", "index.json"]`, and `shore/index.json` holds
  `{"pages":["deck plan"]}`. Run `index shore`.
- Right: the file is left as it is, and the bundle is either copied or refused. README.md says that
  `files` are paths below SHORE, and nowhere says that this name is taken.
- Seen: `Indexed 2 files.` and exit code 0, with the file overwritten by the checksums. Each run
  then holds up the bundle, as `changed since it was indexed`, and indexing again doesn't help. An
  `index.json` that the catalog doesn't list is overwritten too.

**3. A bundle that's listed before its file comes ashore stops `clear` from freeing the disk.**
- Input: the allowance is 100. `menu` is useful until 2027-01-08, and has a file of 5 B. Index, and
  run 7. Replace it in the catalog by `paper`, from and until 2027-01-12, whose `paper.pdf` has
  never existed. Index, run 10 (which takes `menu` out), and clear 10.
- Right: `Cleared 1 file, 5 B.`, as it is when `paper` has no `from`. By the ticket, the files of a
  bundle that has left the catalog are deleted, and `paper.pdf` was never indexed or copied.
- Seen: `Nothing to clear.`, exit code 0, and `keeping the files that could be paper.pdf`. NOTES.md
  says that `clear` may keep too much "for a while", but it needn't end. On a 21-night cruise whose
  catalog always had today's paper, tomorrow's and the next one (not yet ashore), the store ended
  with all 21 papers, with 2 on show. That's the trouble that the ticket set out to end.

**4. A bundle that three previews promised is dropped for one of equal value, with nothing changed.**
- Input: the allowance is 10, and all three bundles are useful until 2027-01-13. `b0` (value 2) has
  `f2` and `f3`, `b1` (value 1) has `f4` and `f3`, and `b2` (value 1) has `f1`. `f3` is 10 B, and
  the others are 20 B, all different. Index, and run 7 to 12.
- Right: `b2` arrives. The spec has the preview say what will arrive, and NOTES.md only warns of an
  unprovoked change "when there are too many choices to try them all", which no preview here says.
- Seen: runs 7, 8 and 9 say that `b2` will arrive on the 11th and `b1` will miss out. Run 10 swaps
  them, for the same value and the same bytes, and `b2` never comes. A promised bundle was dropped
  in 13 of the 2,500 voyages, though none lost value or wasted a byte.

### For the owner to decide

README.md or NOTES.md allows each of these. Each was tried, and could hurt a user.
- **Should a bundle that's wholly aboard need the shore in order to be shown?** One that was copied
  ahead stays out of the library on the night before its `from` if the link is down, if its file
  ashore was merely touched, or if that was removed and the shore indexed again. The run exits
  with 1. A one-day paper or guide then misses its day, though it was paid for.
- **Should a daily's undated files be copied ahead?** With an allowance of 100, `expect` 50 and a
  font of 80 B, the preview says that there's room for `5 of 5` issues, and two nights go unused.
  Then each issue is 30 B too large for its night, and none arrives. Every run exits with 0.
- **Should `clear` refuse a night in the future?** A slip in the year of `--night` deleted a begun
  film, and exited with 0.
- **The open question in NOTES.md is a real loss.** An issue that was copied early, and then removed
  ashore, was cleared with no warning three days before its day.
- **May a begun bundle be given up?** A newcomer worth 21 displaced one worth 10 that had had a
  whole night, so that allowance went to a bundle that was never finished.
- **The allowance can be exceeded by hand.** After `SHIP/.mirror/` was deleted, one night copied
  190 B of 100. Two runs that name different nights also spend two allowances at once.

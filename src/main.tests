// These tests run the real main on a simulated machine.
import random { Rng }
import server/scenarios { CommandResult, main_host, remove_file, run_command, write_file }
import ./helpers { january }
import ./link { Meter, Tally, Tap }
import ./world { Aboard, Listing, World }
import ./scenes/helpers/aboard {
  bytes_copied, checksum, files_below, names_in, on_show, purposes_file, state_file, witness_file,
}
import ./scenes/helpers/catalogs { entry, starting, write_catalog, write_world_catalog }
import ./scenes/helpers/commands {
  expect_cleared, expect_spared, index_shore, keeping_line, metered, on_night, read_ashore,
  record_was_lost, sail, with_shore,
}
import ./scenes/helpers/draws {
  draw_rough_world, happen, pick_some, publish, rough_events, rough_texts,
}
import ./scenes/helpers/harm { change_unseen }

with Meter = Tally.new()

pub fn metered_main() -> u8 {
  with Fs = Tap {}, Disk = Tap {} { main() }
}

test "a bad catalog or command line is refused" with scenarios {
  with_shore([], () => {
    write_catalog(10, [entry("one", 1, 9, [])])
    expect run_command("index shore") == CommandResult {
      exit_code: 2,
      stderr: "shipmirror: shore/catalog.json: bundle one has no files\n",
    }

    remove_file("shore/catalog.json")
    expect run_command("index shore") == CommandResult {
      exit_code: 1,
      stderr: "shipmirror: shore/catalog.json: no such file or folder\n",
    }

    expect run_command("index").exit_code == 2
  })
}

test "a run with its folders swapped leaves nothing ashore" with scenarios {
  with_shore([("a", "a")], () => {
    expect run_command("run ship shore").exit_code == 1
    expect names_in("shore") == ["a"]
  })
}

test "a ship's folder has to exist" with scenarios {
  with_shore([], () => {
    expect run_command("run shore sihp")
      == CommandResult { exit_code: 1, stderr: "shipmirror: sihp: no such file or folder\n" }
  })
}

// Each of its files is a run of one letter, and is named by its contents.
fn draw_plain_listing(edit rng: Rng, number: Int, until: Int, texts: [Text]) -> Listing {
  Listing {
    name: "bundle{number}",
    value: 1 + rng.below(9),
    paths: pick_some(edit rng, texts, 3),
    from: none,
    until,
    port_day: none,
  }
}

fn bytes_of(bundles: [Listing]) -> Int {
  Set.of(bundles.flat_map(bundle => bundle.paths)).keys().sum(text => text.size)
}

// The most value that any voyage could deliver, where allowances[0] is for the night of the 7th.
fn best_value(bundles: [Listing], allowances: [Int]) -> Int {
  var best = 0
  for subset in 0..1 << bundles.size {
    var chosen = List<Listing>()
    for at, bundle in bundles {
      if ((subset >> at) & 1) == 1 { chosen.push(bundle) }
    }

    fits = chosen.all(
      last => bytes_of(chosen.filter(bundle => bundle.due() <= last.due()))
        <= allowances[..last.due() - 7].sum()
    )
    if fits { best = max(best, chosen.sum(bundle => bundle.value)) }
  }

  best
}

test "a voyage keeps every rule, wastes no byte and delivers the most value" (seed: u64)
    with scenarios {
  set_time_limit(120s)
  var rng = random.new(seed)
  texts = ["a", "b", "c", "d", "e", "f"].map(letter => letter.repeat(1 + rng.below(9)))
  allowances = List.filled_by(3, _ => rng.below(12))
  bundles = List.filled_by(5, n => {
    due = 7 + rng.below(4)
    listing = draw_plain_listing(edit rng, n, due, texts)
    is_guide = rng.below(2) == 0
    if is_guide { Listing { ..listing, until: 20, port_day: due } } else { listing }
  })

  with_shore(texts.map(text => (text, text)), () => {
    exceptions = Map.of_pairs(List.filled_by(allowances.size, n => (7 + n, allowances[n])))
    write_world_catalog(World { day: 7, nightly: 0, exceptions, listings: bundles })
    index_shore()
    var on_time = List<Listing>(), total_read = 0
    for n, allowance in allowances {
      before = bytes_copied()
      (result, bytes_read) = metered(() => on_night(7 + n, "run"))
      total_read += bytes_read
      expect result.exit_code == 0 and bytes_copied() - before <= allowance
      expect total_read == bytes_copied()

      shown = on_show()
      for bundle in bundles {
        its_files = shown.filter(line => line.starts_with("{bundle.name}/"))
        expect its_files.is_empty()
          or its_files == bundle.paths.map(text => "{bundle.name}/{text}={text}").sorted()
        is_new = not its_files.is_empty() and 7 + n < bundle.due() and not on_time.has(bundle)
        if is_new { on_time.push(bundle) }

        // What the preview promised for tonight is what arrived.
        expect is_new == result.stdout.lines()
          .any(line => line.starts_with(bundle.name) and line.contains(" B  {january(7 + n)}"))
      }
    }

    expect on_time.sum(bundle => bundle.value) == best_value(bundles, allowances)
    expect bytes_copied() == bytes_of(on_time)
  })
}

test "whichever files have gone bad ashore, none crosses twice until it's indexed again" (seed: u64)
    with scenarios {
  set_time_limit(120s)
  var rng = random.new(seed)
  texts = ["a", "b", "c", "d", "e"].map(letter => letter.repeat(1 + rng.below(6)))
  bad = texts.filter(_ => rng.below(3) == 0)
  bundles = List.filled_by(4, n => draw_plain_listing(edit rng, n, 31, texts))

  // Six nights are enough for every file to cross once.
  allowance = max(bytes_of(bundles).ceil_div(6), 1 + rng.below(9))
  with_shore(texts.map(text => (text, text)), () => {
    write_world_catalog(World { day: 7, nightly: allowance, listings: bundles })
    index_shore()
    for text in bad { change_unseen("shore/{text}", "#".repeat(text.size)) }
    expect read_ashore(() => sail(7, 13)) <= bytes_of(bundles)
    expect on_show()
      == lines_of(bundles.filter(bundle => not bad.any(text => bundle.paths.has(text))))

    // The index comes out the same as before, as it would if the link had done the damage.
    for text in bad { change_unseen("shore/{text}", text) }
    index_shore()
    sail(13, 19)
    expect on_show() == lines_of(bundles)
  })
}

// What `on_show` gives if just these bundles are in the library.
fn lines_of(bundles: [Listing]) -> List<Text> {
  bundles.flat_map(bundle => bundle.paths.map(text => "{bundle.name}/{text}={text}")).sorted()
}

const rough_checksums = Map.of(rough_texts, text => (checksum(text), text))

pub fn look_aboard() -> Aboard {
  var aboard = Aboard { progress: Map(), library: Map() }
  for path, held in files_below("") {
    if path.strip_prefix("library/") is some(shown) and shown.cut('/') is (name, some(below)) {
      aboard.library.get_or_insert(name, Map())[below] = held
    } else if rough_checksums.get(path.cut_last('/').1 else "") is some(text)
        and text.starts_with(held) {
      aboard.progress[text] = max(held.size, aboard.progress.get(text) else 0)
    }
  }

  aboard
}

// What the preview has to say of the awaited issues if just these have room, with single spaces.
fn lines_on_room(model: World, issues: [Listing], kept: Int) -> List<Text> {
  var lines = List<Text>()
  for one in model.dailies {
    awaited = model.bundles().filter(listing => listing.daily == one and model.is_awaited(listing))
    if awaited.is_empty() { continue }
    without = awaited.filter(issue => not issues.has(issue))
    first = without.first().map(issue => "{january(issue.until)}") else "-"
    room = "{awaited.size - without.size} of {awaited.size}"
    lines.push("{one.name} {one.value} {one.expected} B {room} {first}")
  }

  names = issues.filter(issue => issue.until == model.day + 1).map(issue => issue.name)
  if not names.is_empty() {
    lines.push("Keeping {kept} B tonight for {names.join(", ")}.")
  }

  lines
}

// The preview doesn't list the issues that have room, so this finds each set that it could mean.
fn issues_with_room(
  model: World,
  preview: Str,
  awaited: [Listing],
  promised: [Listing],
  aboard: Aboard,
) -> List<List<Listing>> {
  said = preview.lines()
    .map(line => line.words().list().join(" "))
    .filter(
      line => line.starts_with("Keeping ")
        or model.dailies.any(one => line.starts_with("{one.name} "))
    )
  world.subsets(awaited).filter(
    issues => lines_on_room(model, issues, model.kept_on(model.day, issues, promised, aboard))
      == said
  )
}

// Runs on the model's night, and checks each of the rules in NOTES.md.
fn run_and_check(edit model: World) {
  before = look_aboard()
  (result, bytes_read) = metered(() => on_night(model.day, "run"))
  after = look_aboard()

  unexpired = model.bundles().filter(listing => listing.until >= model.day)
  usable = unexpired.filter(listing => not model.is_held_up(listing, before))
  ready = usable.filter(listing => not model.is_awaited(listing))
  awaited = usable.filter(listing => model.is_awaited(listing))
  expect result.exit_code == if usable == unexpired { 0 } else { 1 }

  // The bundles that the preview promises can all be finished, and no other could be as well.
  rows = result.stdout.lines().filter(line => line.contains(" B  2027-"))
  promised = ready.filter(listing => rows.any(row => row.starts_with(listing.name)))
  expect promised.size == rows.size
  left_out = ready.filter(
    listing => not promised.has(listing)
      and model.texts([listing]).any(text => before.lacks(text) > 0)
  )
  full_choices = issues_with_room(model, result.stdout, awaited, promised, before).filter(
    issues => model.has_room_for(issues, promised, before)
      and not left_out.any(listing => model.has_room_for(issues, promised + [listing], before))
      and awaited.all(
        issue => issues.has(issue) or not model.has_room_for(issues + [issue], promised, before)
      )
  )
  expect not full_choices.is_empty()
  issues = full_choices[0]
  unkept = model.keeping(issues, promised, before) else panic("they have room")

  // Each byte that's read is within the allowance and outside the kept room, is new, and is for one
  // of those bundles.
  needed = model.texts(promised)
  expect bytes_read == min(unkept.left_on(model.day), needed.sum(text => before.lacks(text)))
  expect bytes_read == needed.sum(text => before.lacks(text) - after.lacks(text))
  expect rough_texts.all(text => needed.has(text) or after.lacks(text) == before.lacks(text))

  // Tonight's share is done, so the later nights are enough for the rest.
  expect unkept.can_finish(promised, after, model.day + 1)
  for issue in issues.filter(issue => issue.until == model.day + 1) {
    expect model.texts([issue.undated()])
      .all(text => not needed.has(text) or after.lacks(text) == 0)
  }

  for listing in promised {
    expect model.texts([listing]).all(text => after.lacks(text) == 0)
      == rows.any(row => row.starts_with(listing.name) and row.contains(" B  {january(model.day)}"))
  }

  // Whatever the index says, a new edition has no file that differs from the one ashore.
  for name, files in after.library {
    expect model.shown.get(name) == files
      or files.all((path, text) => (model.ashore.get(path) else text) == text)
  }

  expect after.library == model.library(before, after)
  model.shown = after.library
  model.spent.get_or_insert(model.day, 0) += bytes_read
}

// A run that can't make a plan copies nothing, and leaves on show just what's whole or can be
// mended.
fn run_cut_off_and_check(edit model: World, edit rng: Rng) {
  (needed, exit_code) = match rng.below(3) {
    0 => ("shore", 1)
    1 => ("shore/catalog.json", 1)
    else => ("shore/index.json", 2)
  }

  here: Path = "."
  path = here.inside(needed) else panic("it's ashore")
  before = look_aboard()
  main_host().run_function(() => io.rename(path, "away"))
  expect on_night(model.day, "run").exit_code == exit_code
  main_host().run_function(() => io.rename("away", path))

  model.shown.retain((name, files) => before.library.get(name) == files or before.has_all(files))
  expect look_aboard() == Aboard { progress: before.progress, library: model.shown }
}

// The contents that have a file in the store, even a partial or a damaged one.
fn texts_stored() -> List<Text> {
  files_below(".mirror/").filter_map((path, _) => rough_checksums.get(path.cut('/').1 else ""))
}

// Clears on the model's night, and checks that just the finished files are gone, and are counted.
fn clear_and_check(model: World) {
  before = files_below("")
  (result, bytes_read) = metered(() => on_night(model.day, "clear"))
  expect result.exit_code == 0 and bytes_read == 0

  var expected = copy before, sizes = Map<Text, Int>(), warnings = Set<Text>()
  for path, held in before {
    text = rough_checksums.get(path.cut_last('/').1 else "") else continue
    if not model.has_finished_with(text) { continue }
    sparing = model.paths_sparing(text)
    warnings.extend(sparing.map(lost => keeping_line(lost)))
    if sparing.is_empty() {
      _ = expected.swap_remove(path)
      sizes[text] = max(held.size, sizes.get(text) else 0)
    }
  }

  var after = files_below("")
  _ = after.swap_remove(".mirror/state.json")
  _ = expected.swap_remove(".mirror/state.json")
  expect after == expected
  expect result.stderr.lines().map(line => Text(line)).sorted() == warnings.keys().sorted()
  expect result.stdout == match sizes.size {
    0 => "Nothing to clear.\n"
    1 => "Cleared 1 file, {sizes.values().sum()} B.\n"
    else => "Cleared {sizes.size} files, {sizes.values().sum()} B.\n"
  }
}

fn sail_rough_voyage(seed: u64, has_dailies: Bool = false, is_cleared: Bool = false) {
  var rng = random.new(seed)
  nightly = 2 + rng.below(6)
  var model = draw_rough_world(edit rng, nightly)

  with_shore(model.ashore.map((path, text) => (path, text)), () => {
    (has_links, has_swaps) = (rng.below(4) > 0, rng.below(4) > 0)
    main_host().edit_disk(disk => {
      disk.supports_links = has_links
      disk.supports_swaps = has_swaps
    })

    for turn in 0..16 {
      for _ in 0..rng.below(6) {
        event = rng.choice(rough_events) else panic("there are events")
        if event is not :missed_night or model.day < 14 { happen(event, edit model, edit rng) }
      }

      if turn > 0 and rng.below(4) == 0 { run_cut_off_and_check(edit model, edit rng) }
      if has_dailies { publish(edit model, edit rng) }
      write_world_catalog(model)
      if turn == 0 or rng.below(3) > 0 {
        _ = run_command("index shore")
        model.index()
      }

      if is_cleared and rng.below(2) == 0 { clear_and_check(model) }
      stored = texts_stored()
      run_and_check(edit model)
      model.note_stored(stored, texts_stored())
      if is_cleared and rng.below(2) == 0 { clear_and_check(model) }
      model.day = min(model.day + rng.below(2), 24)
    }
  })
}

test "a voyage keeps every rule while the catalog changes and files are harmed" (seed: u64)
    with scenarios {
  set_time_limit(120s)
  sail_rough_voyage(seed)
}

test "such a voyage keeps every rule with dailies whose issues come early, late or never" (
  seed: u64,
) with scenarios {
  set_time_limit(120s)
  sail_rough_voyage(seed, has_dailies: true)
}

test "such a voyage keeps every rule when it's cleared before and after its runs" (
  seed: u64,
  has_dailies: Bool,
) with scenarios {
  set_time_limit(120s)
  sail_rough_voyage(seed, has_dailies, is_cleared: true)
}

test "a voyage meets a late paper, a moved film and an earlier version's backup" with scenarios {
  film = "film ".repeat(40)
  files: List<(Text, Text)> = [
    ("menu.pdf", "menu "),
    ("site/index.json", `{"pages":["deck plan"]}`),
    ("site/index.html", "deck ".repeat(19) + "de"),
    ("film.mp4", film),
  ]
  with_shore(files, () => {
    deck_plan = entry("deck-plan", 20, 9, ["site/index.json", "site/index.html"])
    others = [deck_plan, entry("film", 45, 11, ["film.mp4"])]
    write_catalog(100, [entry("menu", 10, 8, ["menu.pdf"])] + others)
    expect run_command("index shore") == CommandResult { stdout: "Indexed 4 files.\n" }
    expect on_night(7, "run") == CommandResult {
      stdout: """
        Night of 2027-01-07: 100 B allowed, 0 B used so far.

        Night       Allowance  To copy
        2027-01-07      100 B    100 B
        2027-01-08      100 B    100 B
        2027-01-09      100 B    100 B
        2027-01-10      100 B     25 B

        Will arrive  Value  To copy  On the night of  Needed for
        menu            10      5 B  2027-01-07       2027-01-08
        deck-plan       20    120 B  2027-01-08       2027-01-09
        film            45    200 B  2027-01-10       2027-01-11

        Now in the library: menu
        Used 100 B of tonight's allowance, and 0 B is left.

        """,
    }

    paper = entry("paper", 30, 12, ["paper.pdf"], starting(12))
    write_catalog(100, [paper] + others)
    expect run_command("index shore") == CommandResult {
      exit_code: 1,
      stdout: "Indexed 3 files.\n",
      stderr: "shipmirror: not indexed: shore/paper.pdf: no such file or folder\n",
    }

    expect on_night(8, "run") == CommandResult {
      exit_code: 1,
      stderr: "shipmirror: paper is held up: shore/paper.pdf: no such file or folder\n",
      stdout: """
        Night of 2027-01-08: 100 B allowed, 0 B used so far.

        Night       Allowance  To copy
        2027-01-08      100 B    100 B
        2027-01-09      100 B    100 B
        2027-01-10      100 B     25 B

        Will arrive  Value  To copy  On the night of  Needed for
        deck-plan       20     25 B  2027-01-08       2027-01-09
        film            45    200 B  2027-01-10       2027-01-11

        Will miss out  Value  Why
        paper             30  shore/paper.pdf: no such file or folder

        Taken out of the library: menu
        Now in the library: deck-plan
        Used 100 B of tonight's allowance, and 0 B is left.

        """,
    }

    write_file("shore/films/film.mp4", film)
    write_catalog(100, [paper, deck_plan, entry("film", 45, 11, ["films/film.mp4"])])
    expect_spared(8, "films/film.mp4", "Cleared 1 file, 5 B.")

    write_file("shore/paper.pdf", "paper paper paper pa")
    expect run_command("index shore") == CommandResult { stdout: "Indexed 4 files.\n" }
    write_file(
      state_file,
      `{"ledger":{"spent":{"2027-01-07":100}},"received":{"`
        + checksum("deck ".repeat(19) + "de")
        + `":72},"begun":["deck-plan"],"shelved":["menu"],"rejected":{}}`,
    )
    expect on_night(8, "run") == CommandResult {
      exit_code: 1,
      stderr: record_was_lost,
      stdout: """
        Night of 2027-01-08: 100 B allowed, all taken to be used.

        Night       Allowance  To copy
        2027-01-08      100 B      0 B
        2027-01-09      100 B    100 B
        2027-01-10      100 B     45 B

        Will arrive  Value  To copy  On the night of  Needed for
        paper           30     20 B  2027-01-10       2027-01-12
        film            45    125 B  2027-01-10       2027-01-11

        Already aboard
        deck-plan

        Used 0 B of tonight's allowance, and 0 B is left.

        """,
    }
  })
}

test "a voyage meets a taken name, a better newcomer, a recut film and damaged records"
    with scenarios {
  files: List<(Text, Text)> = [
    ("film.mp4", "film ".repeat(33)),
    ("guide.pdf", "lisbon"),
    ("menu.pdf", "menu"),
  ]
  with_shore(files, () => {
    entries = [
      entry("film", 10, 31, ["film.mp4"]),
      entry("guide", 20, 12, ["guide.pdf"], starting(10)),
    ]
    write_catalog(10, entries + [entry("menus", 5, 12, ["menu.pdf"])])
    write_file("ship/library/menus/lunch.txt", "soup")
    unindexed = on_night(7, "plan")
    expect unindexed.exit_code == 2 and unindexed.stdout == ""
    expect unindexed.stderr.contains("index.json")

    expect run_command("index shore") == CommandResult { stdout: "Indexed 3 files.\n" }
    expect on_night(7, "run") == CommandResult {
      exit_code: 1,
      stderr: "shipmirror: menus is held up: something else in the library has its name\n",
      stdout: """
        Night of 2027-01-07: 10 B allowed, 0 B used so far.

        Night       Allowance  To copy
        2027-01-07       10 B     10 B
        2027-01-08       10 B     10 B
        2027-01-09       10 B     10 B
        2027-01-10       10 B     10 B
        2027-01-11       10 B     10 B
        2027-01-12       10 B     10 B
        2027-01-13       10 B     10 B
        2027-01-14       10 B     10 B
        2027-01-15       10 B     10 B
        2027-01-16       10 B     10 B
        2027-01-17       10 B     10 B
        2027-01-18       10 B     10 B
        2027-01-19       10 B     10 B
        2027-01-20       10 B     10 B
        4 more                    31 B

        Will arrive  Value  To copy  On the night of  Needed for
        guide           20      6 B  2027-01-07       2027-01-12
        film            10    165 B  2027-01-24       2027-01-31

        Will miss out  Value  Why
        menus              5  something else in the library has its name

        Used 10 B of tonight's allowance, and 0 B is left.

        """,
    }

    write_file("shore/concert.mp4", "song ".repeat(20))
    write_catalog(10, entries + [entry("concert", 19, 31, ["concert.mp4"])])
    expect run_command("index shore") == CommandResult { stdout: "Indexed 3 files.\n" }
    write_file(witness_file, "\{")
    write_file(purposes_file, "\{")
    expect on_night(9, "run") == CommandResult {
      stdout: """
        Night of 2027-01-09: 10 B allowed, 0 B used so far.

        Night       Allowance  To copy
        2027-01-09       10 B     10 B
        2027-01-10       10 B     10 B
        2027-01-11       10 B     10 B
        2027-01-12       10 B     10 B
        2027-01-13       10 B     10 B
        2027-01-14       10 B     10 B
        2027-01-15       10 B     10 B
        2027-01-16       10 B     10 B
        2027-01-17       10 B     10 B
        2027-01-18       10 B     10 B
        2027-01-19       10 B     10 B
        2027-01-20       10 B     10 B
        2027-01-21       10 B     10 B
        2027-01-22       10 B     10 B
        3 more                    21 B

        Will arrive  Value  To copy  On the night of  Needed for
        film            10    161 B  2027-01-25       2027-01-31

        Will miss out  Value  Why
        concert           19  needs 100 B before 2027-01-31, and others make better use of it

        Already aboard
        guide

        Now in the library: guide
        Used 10 B of tonight's allowance, and 0 B is left.

        """,
    }

    write_file("shore/film.mp4", "recut ".repeat(20))
    expect on_night(10, "plan") == CommandResult {
      stdout: """
        Night of 2027-01-10: 10 B allowed, 0 B used so far.

        Night       Allowance  To copy
        2027-01-10       10 B     10 B
        2027-01-11       10 B     10 B
        2027-01-12       10 B     10 B
        2027-01-13       10 B     10 B
        2027-01-14       10 B     10 B
        2027-01-15       10 B     10 B
        2027-01-16       10 B     10 B
        2027-01-17       10 B     10 B
        2027-01-18       10 B     10 B
        2027-01-19       10 B     10 B

        Will arrive  Value  To copy  On the night of  Needed for
        concert         19    100 B  2027-01-19       2027-01-31

        Will miss out  Value  Why
        film              10  shore/film.mp4: changed since it was indexed

        Already aboard
        guide

        """,
    }

    expect_cleared(10, "Nothing to clear.")
    write_file(state_file, "\{")
    refused = on_night(10, "clear")
    expect refused.exit_code == 1 and refused.stdout == "" and refused.stderr.contains("damaged")
  })
}

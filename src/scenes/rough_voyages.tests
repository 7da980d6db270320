// Random voyages with mishaps between the runs, checked against the model in world.tests.
import io
import random { Rng }
import server/scenarios { main_host, run_command }
import /src/helpers { january }
import /src/link { Meter, Tally }
import /src/world { Aboard, Listing, World }
import ./helpers/aboard { checksum, files_below }
import ./helpers/catalogs { write_world_catalog }
import ./helpers/commands { keeping_line, metered, on_night, with_shore }
import ./helpers/draws { draw_rough_world, happen, publish, rough_events, rough_texts }

with Meter = Tally.new()

const rough_checksums = Map.of(rough_texts, text => (checksum(text), text))

pub fn look_aboard() -> Aboard {
  var aboard = Aboard { progress: Map(), library: Map() }
  for path, bytes in files_below("") {
    if path.strip_prefix("library/") is some(shown) and shown.cut('/') is (name, some(below)) {
      aboard.library.get_or_insert(name, Map())[below] = bytes
    } else if rough_checksums.get(path.cut_last('/').1 else "") is some(text)
        and text.starts_with(bytes) {
      aboard.progress[text] = max(bytes.size, aboard.progress.get(text) else 0)
    }
  }

  aboard
}

// The contents that have a file in the store, even a partial or a damaged one.
fn texts_stored() -> List<Text> {
  files_below(".mirror/").filter_map((path, _) => rough_checksums.get(path.cut('/').1 else ""))
}

// What the preview has to say of the awaited issues if just these have room, with single spaces.
fn lines_on_room(model: World, issues: [Listing], kept: Int) -> List<Text> {
  var lines = List<Text>()
  for one in model.dailies {
    awaited = model.bundles().filter(listing => listing.daily == one and model.is_awaited(listing))
    if awaited.is_empty() { continue }
    without = awaited.filter(issue => not issues.has(issue))
    first = without.first().map(issue => "{january(issue.until)}") else "-"
    room = "{awaited.size - without.size} of {awaited.size}"
    lines.push("{one.name} {one.value} {one.expected} B {room} {first}")
  }

  names = issues.filter(issue => issue.until == model.day + 1).map(issue => issue.name)
  if not names.is_empty() {
    lines.push("Keeping {kept} B tonight for {names.join(", ")}.")
  }

  lines
}

// The preview doesn't list the issues that have room, so this finds each set that it could mean.
fn issues_with_room(
  model: World,
  preview: Str,
  awaited: [Listing],
  promised: [Listing],
  aboard: Aboard,
) -> List<List<Listing>> {
  said = preview.lines()
    .map(line => line.words().list().join(" "))
    .filter(
      line => line.starts_with("Keeping ")
        or model.dailies.any(one => line.starts_with("{one.name} "))
    )
  world.subsets(awaited).filter(
    issues => lines_on_room(model, issues, model.kept_on(model.day, issues, promised, aboard))
      == said
  )
}

// Runs on the model's night, and checks each of the rules in NOTES.md.
fn run_and_check(edit model: World) {
  before = look_aboard()
  (result, bytes_read) = metered(() => on_night(model.day, "run"))
  after = look_aboard()

  unexpired = model.bundles().filter(listing => listing.until >= model.day)
  usable = unexpired.filter(listing => not model.is_held_up(listing, before))
  ready = usable.filter(listing => not model.is_awaited(listing))
  awaited = usable.filter(listing => model.is_awaited(listing))
  expect result.exit_code == if usable == unexpired { 0 } else { 1 }

  // The bundles that the preview promises can all be finished, and no other could be as well.
  rows = result.stdout.lines().filter(line => line.contains(" B  2027-"))
  promised = ready.filter(listing => rows.any(row => row.starts_with(listing.name)))
  expect promised.size == rows.size
  left_out = ready.filter(
    listing => not promised.has(listing)
      and model.texts([listing]).any(text => before.lacks(text) > 0)
  )
  full_choices = issues_with_room(model, result.stdout, awaited, promised, before).filter(
    issues => model.has_room_for(issues, promised, before)
      and not left_out.any(listing => model.has_room_for(issues, promised + [listing], before))
      and awaited.all(
        issue => issues.has(issue) or not model.has_room_for(issues + [issue], promised, before)
      )
  )
  expect not full_choices.is_empty()
  issues = full_choices[0]
  unkept = model.keeping(issues, promised, before) else panic("they have room")

  // Each byte that's read is within the allowance and outside the kept room, is new, and is for one
  // of those bundles.
  needed = model.texts(promised)
  expect bytes_read == min(unkept.left_on(model.day), needed.sum(text => before.lacks(text)))
  expect bytes_read == needed.sum(text => before.lacks(text) - after.lacks(text))
  expect rough_texts.all(text => needed.has(text) or after.lacks(text) == before.lacks(text))

  // Tonight's share is done, so the later nights are enough for the rest.
  expect unkept.can_finish(promised, after, model.day + 1)
  for issue in issues.filter(issue => issue.until == model.day + 1) {
    expect model.texts([issue.undated()])
      .all(text => not needed.has(text) or after.lacks(text) == 0)
  }

  for listing in promised {
    expect model.texts([listing]).all(text => after.lacks(text) == 0)
      == rows.any(row => row.starts_with(listing.name) and row.contains(" B  {january(model.day)}"))
  }

  // Whatever the index says, a new edition has no file that differs from the one ashore.
  for name, files in after.library {
    expect model.shown.get(name) == files
      or files.all((path, text) => (model.ashore.get(path) else text) == text)
  }

  expect after.library == model.library(before, after)
  model.shown = after.library
  model.spent.get_or_insert(model.day, 0) += bytes_read
}

// A run that can't make a plan copies nothing, and leaves on show just what's whole or can be
// mended.
fn run_cut_off_and_check(edit model: World, edit rng: Rng) {
  (needed, exit_code) = match rng.below(3) {
    0 => ("shore", 1)
    1 => ("shore/catalog.json", 1)
    else => ("shore/index.json", 2)
  }

  here: Path = "."
  path = here.inside(needed) else panic("it's ashore")
  before = look_aboard()
  main_host().run_function(() => io.rename(path, "away"))
  expect on_night(model.day, "run").exit_code == exit_code
  main_host().run_function(() => io.rename("away", path))

  model.shown.retain((name, files) => before.library.get(name) == files or before.has_all(files))
  expect look_aboard() == Aboard { progress: before.progress, library: model.shown }
}

// Clears on the model's night, and checks that just the finished files are gone, and are counted.
fn clear_and_check(model: World) {
  before = files_below("")
  (result, bytes_read) = metered(() => on_night(model.day, "clear"))
  expect result.exit_code == 0 and bytes_read == 0

  var expected = copy before, sizes = Map<Text, Int>(), warnings = Set<Text>()
  for path, bytes in before {
    text = rough_checksums.get(path.cut_last('/').1 else "") else continue
    if not model.has_finished_with(text) { continue }
    sparing = model.paths_sparing(text)
    warnings.extend(sparing.map(unindexed => keeping_line(unindexed)))
    if sparing.is_empty() {
      _ = expected.swap_remove(path)
      sizes[text] = max(bytes.size, sizes.get(text) else 0)
    }
  }

  var after = files_below("")
  _ = after.swap_remove(".mirror/state.json")
  _ = expected.swap_remove(".mirror/state.json")
  expect after == expected
  expect result.stderr.lines().map(line => Text(line)).sorted() == warnings.keys().sorted()
  expect result.stdout == match sizes.size {
    0 => "Nothing to clear.\n"
    1 => "Cleared 1 file, {sizes.values().sum()} B.\n"
    else => "Cleared {sizes.size} files, {sizes.values().sum()} B.\n"
  }
}

fn sail_rough_voyage(seed: u64, has_dailies: Bool = false, is_cleared: Bool = false) {
  var rng = random.new(seed)
  nightly = 2 + rng.below(6)
  var model = draw_rough_world(edit rng, nightly)

  with_shore(model.ashore.map((path, text) => (path, text)), () => {
    (has_links, has_swaps) = (rng.below(4) > 0, rng.below(4) > 0)
    main_host().edit_disk(disk => {
      disk.supports_links = has_links
      disk.supports_swaps = has_swaps
    })

    for turn in 0..16 {
      for _ in 0..rng.below(6) {
        event = rng.choice(rough_events) else panic("there are events")
        if event is not :missed_night or model.day < 14 { happen(event, edit model, edit rng) }
      }

      if turn > 0 and rng.below(4) == 0 { run_cut_off_and_check(edit model, edit rng) }
      if has_dailies { publish(edit model, edit rng) }
      write_world_catalog(model)
      if turn == 0 or rng.below(3) > 0 {
        _ = run_command("index shore")
        model.index()
      }

      if is_cleared and rng.below(2) == 0 { clear_and_check(model) }
      stored = texts_stored()
      run_and_check(edit model)
      model.note_stored(stored, texts_stored())
      if is_cleared and rng.below(2) == 0 { clear_and_check(model) }
      model.day = min(model.day + rng.below(2), 24)
    }
  })
}

test "a voyage keeps every rule while the catalog changes and files are harmed" (seed: u64)
    with scenarios {
  set_time_limit(120s)
  sail_rough_voyage(seed)
}

test "such a voyage keeps every rule with dailies whose issues come early, late or never" (
  seed: u64,
) with scenarios {
  set_time_limit(120s)
  sail_rough_voyage(seed, has_dailies: true)
}

test "such a voyage keeps every rule when it's cleared before and after its runs" (
  seed: u64,
  has_dailies: Bool,
) with scenarios {
  set_time_limit(120s)
  sail_rough_voyage(seed, has_dailies, is_cleared: true)
}

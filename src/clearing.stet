// Deletes the stored files that the ship has finished with.
import system { Stat }
import time { Date }
import ./amount
import ./catalog { FilePath }
import ./complaints
import ./content { Digest }
import ./library
import ./ship { Holding, Ship }
import ./shore { Shore }

pub data Cleared { file_count: Int = 0, bytes: Int = 0, had_trouble: Bool = false }

pub fn Cleared.line(self) -> Text {
  if @file_count == 0 { return "Nothing to clear." }
  "Cleared {@file_count.with_noun("file", "files")}, {amount.show(@bytes)}."
}

spec fn is_wanted(sha256: Digest, source: Shore, tonight: Date) -> Bool {
  any bundle in source.catalog.bundles {
    bundle.until >= tonight
      and any path in bundle.files { source.indexed_content(path)?.sha256 == sha256 }
  }
}

pub fn clear(source: Shore, edit vessel: Ship, tonight: Date) -> Cleared {
  // No bundle that's still useful loses a file that the index has for it.
  claim before Ship.delete(_, held) { not is_wanted(held.sha256, source, tonight) }

  // Nor does one in the library lose a file that it was found to have.
  claim before Ship.delete(_, held) {
    last library.checksums_shown returned shown and not shown.has(held.sha256)
  }

  finished = find_finished(source, vessel, tonight)
  if not finished.is_empty() { vessel.make_state_durable() }
  var cleared = Cleared {}
  library.delete_leftovers(vessel, e => cleared.complain("can't delete {e.unquoted()}"))
  stuck = Map.of(library.leftover_files(vessel), found => (identity_of(found.stat), found.name))
  for _, copies in finished.group_by(held => held.sha256) { cleared.delete(vessel, copies, stuck) }

  // The state comes last, since a full disk has no room to save it until then.
  unexpired = source.catalog.bundles.filter(bundle => bundle.until >= tonight)
  {
    vessel.sync_store()
    vessel.forget_cleared(Set.of(unexpired.map(bundle => Text(bundle.name))))
  } catch e {
    cleared.complain(e.unquoted())
  }

  cleared
}

fn find_finished(source: Shore, vessel: Ship, tonight: Date) -> List<Holding> {
  claim if succeeds {
    every held in result { not is_wanted(held.sha256, source, tonight) }
  }

  claim if succeeds {
    last library.checksums_shown returned on_show
      and every held in result { not on_show.has(held.sha256) }
  }

  listed = checksums_listed(source, tonight)
  shown = library.checksums_shown(vessel)
  unlisted =
    vessel.holdings().filter(held => not listed.has(held.sha256) and not shown.has(held.sha256))

  // The ship only knows its files by their checksums, so any that the index doesn't name could be
  // the one that it has lost.
  lost = find_lost_path(source, vessel, tonight) else return unlisted
  indexed = source.indexed_checksums()
  finished = unlisted.filter(held => indexed.has(held.sha256))
  if finished.size < unlisted.size {
    complaints.warn("keeping the files that could be {lost}, until that's in the index")
  }

  finished
}

// This goes by the catalog and not by a plan, since a bundle that's held up, awaited or crowded out
// tonight may yet arrive.
fn checksums_listed(source: Shore, tonight: Date) -> Set<Digest> {
  claim every sha256: Digest {
    if is_wanted(sha256, source, tonight) { result.has(sha256) }
  }

  var listed = Set<Digest>()
  for bundle in source.catalog.bundles {
    if bundle.until < tonight { continue }
    for path in bundle.files {
      if source.indexed_content(path) is some(file) { _ = listed.add(file.sha256) }
    }
  }

  listed
}

// A file that's still needed, and that allowance may have gone to, but that the index lacks. Most
// that it lacks just haven't come ashore yet.
fn find_lost_path(source: Shore, vessel: Ship, tonight: Date) -> FilePath? {
  expired = source.catalog.bundles.filter(bundle => bundle.until < tonight)
  expired_paths = Set.of(expired.flat_map(bundle => bundle.files))
  first_night = vessel.state.ledger.spent.keys().min() else return none
  for bundle in source.catalog.bundles {
    is_begun = vessel.state.begun.has(bundle.name)
    if bundle.until < tonight or (vessel.state.shelved.has(bundle.name) and not is_begun) {
      continue
    }

    // A whole bundle that's waiting for its first day is neither begun nor in the library.
    may_be_waiting = if library.has_started(bundle, first_night) {
      []
    } else {
      bundle.undated_files()
    }

    for path in bundle.files {
      if source.indexed_content(path) is not none { continue }
      if is_begun or expired_paths.has(path) or may_be_waiting.has(path) { return path }
    }
  }

  none
}

// What all the hard links to one file have in common.
type Identity { device: Int, inode: Int }

fn identity_of(stat: Stat) -> Identity { Identity { device: stat.device, inode: stat.inode } }

// One file may be aboard both whole and in part. It counts once, when both are gone.
fn Cleared.delete(edit self, vessel: Ship, copies: [Holding], stuck: Map<Identity, Text>) {
  claim before Ship.delete(_, held) { copies.has(held) }

  // A file is only counted if each of its copies was deleted.
  claim if @file_count != old @file_count or @bytes != old @bytes {
    every held in copies { Ship.delete(_, held) returned _ }
  }

  var is_gone = true
  for held in copies {
    // It keeps its name in the store, by which a later clearing will find it.
    if stuck.get(identity_of(held.stat)) is some(link) {
      name = vessel.folder.name_of(held.path())
      @complain("can't delete {name}: it's still held by {vessel.folder.name_of(link)}")
      is_gone = false
      continue
    }

    vessel.delete(held) catch e {
      @complain("can't delete {e.unquoted()}")
      is_gone = false
    }
  }

  if not is_gone { return }
  @file_count += 1
  @bytes += copies.map(held => held.stat.size).max() else panic("a file has a copy")
}

fn Cleared.complain(edit self, message: Str) {
  @had_trouble = true
  complaints.warn(message)
}

// Deletes the stored files that the ship has finished with.
import system { Stat }
import time { Date }
import ./amount
import ./catalog { Bundle, FilePath }
import ./complaints
import ./content { Digest }
import ./library
import ./mirror { mirror_folder }
import ./ship { Ship }
import ./shore { Shore }
import ./store { StoredFile }
import ./unindexed { Spared }

pub data Cleared { file_count: Int = 0, bytes: Int = 0, had_trouble: Bool = false }

pub fn Cleared.line(self) -> Text {
  if @file_count == 0 { return "Nothing to clear." }
  "Cleared {@file_count.with_noun("file", "files")}, {amount.show(@bytes)}."
}

spec fn is_wanted(sha256: Digest, source: Shore, tonight: Date) -> Bool {
  any bundle in source.catalog.bundles {
    bundle.until >= tonight
      and any path in bundle.files { source.indexed_content(path)?.sha256 == sha256 }
  }
}

spec fn is_spared(sha256: Digest, spared: [Spared]) -> Bool {
  any group in spared { group.checksums.has(sha256) }
}

pub fn clear(source: Shore, edit vessel: Ship, tonight: Date) -> Cleared {
  // The store that's cleared is this ship's.
  claim before store.delete(folder, _) { identical(folder, old vessel.folder) }

  // No bundle that's still useful loses a file that the index has for it.
  claim before store.delete(_, file) { not is_wanted(file.sha256, source, tonight) }

  // Nor does one in the library lose a file that it was found to have.
  claim before store.delete(_, file) {
    last library.checksums_shown returned shown and not shown.has(file.sha256)
  }

  // Nor is one deleted that was found to be needed for a path that the index lacks.
  claim before store.delete(_, file) {
    last unindexed.find_spared returned found and not is_spared(file.sha256, found)
  }

  Verdict { finished, spared_for } = judge_store(source, vessel, tonight)
  for path in spared_for {
    complaints.warn("keeping the files that could be {path}, until that's in the index")
  }

  if not finished.is_empty() { make_state_durable(vessel) }
  var cleared = Cleared {}
  library.delete_leftovers(vessel, e => cleared.complain("can't delete {e.unquoted()}"))
  stuck = Map.of(library.leftover_files(vessel), found => (identity_of(found.stat), found.name))
  for _, copies in finished.group_by(file => file.sha256) { cleared.delete(vessel, copies, stuck) }

  // The state comes last, since a full disk has no room to save it until then.
  {
    store.sync(vessel.folder)
    forget_cleared(edit vessel, source.catalog.unexpired(tonight))
  } catch e {
    cleared.complain(e.unquoted())
  }

  cleared
}

// If a ship has no witness, only its files show that it has lost its state. Without them it would
// pass for a new one, with a whole allowance to spend.
fn make_state_durable(vessel: Ship) {
  if vessel.is_rebuilt { vessel.save_state() } else { vessel.folder.sync(mirror_folder) }
}

// Forgets the progress of files that are gone, and of all but these bundles, so that what's listed
// anew starts afresh.
fn forget_cleared(edit vessel: Ship, unexpired: [Bundle]) {
  before = copy vessel.state
  vessel.retain_received(Set.of(store.partial_sizes(vessel.folder).keys()))
  vessel.retain_begun(Set.of(unexpired.map(bundle => Text(bundle.name))))
  if vessel.state != before { vessel.save_state() }
}

type Verdict {
  finished: List<StoredFile>,
  spared_for: Set<FilePath>,  // the unindexed paths without which more files would be finished with
}

fn judge_store(source: Shore, vessel: Ship, tonight: Date) -> Verdict {
  claim if succeeds {
    every file in result.finished { not is_wanted(file.sha256, source, tonight) }
  }

  claim if succeeds {
    last library.checksums_shown returned on_show
      and every file in result.finished { not on_show.has(file.sha256) }
  }

  claim if succeeds {
    last unindexed.find_spared returned found
      and every file in result.finished { not is_spared(file.sha256, found) }
  }

  listed = checksums_listed(source, tonight)
  shown = library.checksums_shown(vessel)
  stored = store.list(vessel.folder)
  aboard = Set.of(stored.map(file => file.sha256))
  spared = unindexed.find_spared(source, vessel, aboard, tonight)

  needed = listed.union(shown)
  kept = needed.union(Set.of(spared.flat_map(group => group.checksums)))
  decisive = spared.filter(group => group.checksums.any(sha256 => not needed.has(sha256)))
  Verdict {
    finished: stored.filter(file => not kept.has(file.sha256)),
    spared_for: Set.of(decisive.flat_map(group => group.paths)),
  }
}

// This goes by the catalog and not by a plan, since a bundle that's held up, awaited or crowded out
// tonight may yet arrive.
fn checksums_listed(source: Shore, tonight: Date) -> Set<Digest> {
  claim every sha256: Digest {
    if is_wanted(sha256, source, tonight) { result.has(sha256) }
  }

  var listed = Set<Digest>()
  for bundle in source.catalog.bundles {
    if bundle.has_expired(tonight) { continue }
    for path in bundle.files {
      if source.indexed_content(path) is some(file) { _ = listed.add(file.sha256) }
    }
  }

  listed
}

// What all the hard links to one file have in common.
type Identity { device: Int, inode: Int }

fn identity_of(stat: Stat) -> Identity { Identity { device: stat.device, inode: stat.inode } }

// One file may be aboard both whole and in part. It counts once, when both are gone.
fn Cleared.delete(edit self, vessel: Ship, copies: [StoredFile], stuck: Map<Identity, Text>) {
  claim before store.delete(folder, file) { identical(folder, vessel.folder) and copies.has(file) }

  // A file is only counted if each of its copies was deleted.
  claim if @file_count != old @file_count or @bytes != old @bytes {
    every file in copies { store.delete(_, file) returned _ }
  }

  var is_gone = true
  for file in copies {
    // It keeps its name in the store, by which a later clearing will find it.
    if stuck.get(identity_of(file.stat)) is some(link) {
      name = vessel.folder.name_of(file.path())
      @complain("can't delete {name}: it's still held by {vessel.folder.name_of(link)}")
      is_gone = false
      continue
    }

    store.delete(vessel.folder, file) catch e {
      @complain("can't delete {e.unquoted()}")
      is_gone = false
    }
  }

  if not is_gone { return }
  @file_count += 1
  @bytes += copies.map(file => file.stat.size).max() else panic("a file has a copy")
}

fn Cleared.complain(edit self, message: Str) {
  @had_trouble = true
  complaints.warn(message)
}

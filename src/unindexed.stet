// What `clear` keeps for an unindexed path: one that an unexpired bundle lists and the index lacks.
// The index can't say which stored file such a path needs, so this goes by the record of purposes,
// and guesses for the files that have no record.
import time { Date }
import ./catalog { Bundle, FilePath }
import ./content { Digest }
import ./library
import ./purposes { Purpose, last_of_each_path }
import ./ship { Ship }
import ./shore { Shore }

// Stored files that have to stay, since each could be the file of one of these paths.
pub data Spared { paths: List<FilePath>, checksums: List<Digest> }

pub fn find_spared(
  source: Shore,
  vessel: Ship,
  aboard: Set<Digest>,
  tonight: Date,
) -> List<Spared> {
  record = purposes.read(vessel.folder)
  by_record = spared_by_record(record.of_files(aboard), source, tonight)
  paths = guess_paths_for_unrecorded(source, vessel, tonight)
  if paths.is_empty() { return by_record }

  // A file that has no record could be any of those, unless the catalog accounts for it.
  listed = source.catalog.bundles.flat_map(bundle => bundle.files)
  accounted = Set.of(listed.filter_map(path => source.indexed_content(path)?.sha256))
  by_record + [Spared { paths, checksums: record.unexplained(aboard).difference(accounted).keys() }]
}

// For each unindexed path, this spares what its bundle had aboard, and what was last aboard for
// that path under any bundle.
fn spared_by_record(known: [Purpose], source: Shore, tonight: Date) -> List<Spared> {
  last_by_path = last_of_each_path(known)
  by_bundle = known.group_by(purpose => purpose.bundle)

  var spared = List<Spared>()
  for bundle in source.catalog.bundles {
    if bundle.has_expired(tonight) { continue }
    unindexed = source.unindexed(bundle)
    if unindexed.is_empty() { continue }
    if by_bundle.get(bundle.name) is some(had) {
      spared.append(spared_for_bundle(bundle, unindexed, had))
    }

    for path in unindexed {
      sha256 = last_by_path.get(path) else continue
      spared.push(Spared { paths: [path], checksums: [sha256] })
    }
  }

  spared
}

fn spared_for_bundle(bundle: Bundle, unindexed: [FilePath], had: [Purpose]) -> List<Spared> {
  owned = had.filter(one => one.role is :own)
  own = Spared { paths: unindexed, checksums: last_of_each_path(owned).values() }

  // A file that it only shares is spared if it may have moved. Otherwise the awaited issues of a
  // daily would keep each font that it has ever had.
  undated = unindexed.filter(path => not bundle.is_dated(path))
  if undated.is_empty() { return [own] }
  listed = Set.of(bundle.files)
  moved = had.filter(one => one.role is :sharer and not listed.has(one.path))
  [own, Spared { paths: undated, checksums: last_of_each_path(moved).values() }]
}

// This guess only serves the files that have no record, as when an earlier version copied them. It
// gives the unindexed paths that allowance may have gone to. Most just haven't come ashore yet.
fn guess_paths_for_unrecorded(source: Shore, vessel: Ship, tonight: Date) -> List<FilePath> {
  expired = source.catalog.bundles.filter(bundle => bundle.has_expired(tonight))
  expired_paths = Set.of(expired.flat_map(bundle => bundle.files))
  first_night = vessel.state.ledger.spent.keys().min() else return []
  var paths = List<FilePath>()
  for bundle in source.catalog.bundles {
    if bundle.has_expired(tonight) { continue }
    is_begun = vessel.state.begun.has(bundle.name)
    if vessel.state.shelved.has(bundle.name) and not is_begun { continue }
    for path in source.unindexed(bundle) {
      // A whole bundle that's waiting for its first day is neither begun nor in the library.
      may_be_waiting = not library.has_started(bundle, first_night) and not bundle.is_dated(path)
      if is_begun or expired_paths.has(path) or may_be_waiting { paths.push(path) }
    }
  }

  paths
}

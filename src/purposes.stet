// Remembers what each stored file is for. The store only knows a file by its checksum, so without
// this nothing could say which one a path had, once the index lacks that path. unindexed.stet
// decides what to keep from it.
import io
import json { Json }
import time { Date }
import ./catalog { FilePath }
import ./content { Digest }
import ./records
import ./ship { Ship }
import ./shore { Shore }
import ./store

const purposes_path = ".mirror/purposes.json"

pub type Role =
  | own      // The bundle could be copied with this file, or it's an issue's dated file.
  | sharer   // The bundle wasn't all in the index, so the file can only have come for another.
  | dropped  // A later edition of the bundle has no such path.

pub data Purpose { bundle: Text, path: FilePath, sha256: Digest, role: Role }

pub type Purposes {
  known: List<Purpose> = [],  // oldest first

  // The files that came aboard with no record. Any path that has been out of the index ever since
  // may be a purpose of theirs, besides those that are known.
  doubtful: Set<Digest> = Set(),
}

Purposes is Json { is_saved = true }

// A record that's missing, damaged or out of reach explains no file.
pub fn read(folder: io.Folder) -> Purposes {
  records.read<Purposes>(folder, purposes_path) else Purposes {}
}

// Call this before anything is copied. It notes each file that could be, so that none arrives
// unexplained, however the run ends.
pub fn note(source: Shore, vessel: Ship, tonight: Date) {
  before = read(vessel.folder)
  aboard = Set.of(store.list(vessel.folder).map(file => file.sha256))
  earlier = before.of_files(aboard)
  last_by_path = last_of_each_path(earlier)
  unexpired = source.catalog.unexpired(tonight)

  var current = Set<Purpose>(), wholly_indexed = Map<Text, Set<FilePath>>()
  for bundle in unexpired {
    is_indexed = source.unindexed(bundle).is_empty()
    if is_indexed { wholly_indexed[bundle.name] = Set.of(bundle.files) }
    for path in bundle.files {
      sha256 = (source.indexed_content(path)?.sha256 else last_by_path.get(path)) else continue
      role: Role = if is_indexed or bundle.is_dated(path) { :own } else { :sharer }
      _ = current.add(Purpose { bundle: bundle.name, path, sha256, role })
    }
  }

  var known = List<Purpose>()
  for purpose in earlier {
    if current.has(purpose) { continue }
    is_dropped = wholly_indexed.get(purpose.bundle) is some(paths) and not paths.has(purpose.path)
    known.push(Purpose { ..purpose, role: if is_dropped { :dropped } else { purpose.role } })
  }

  var after = Purposes { known: known + current.keys() }
  if wholly_indexed.size < unexpired.size { after.doubtful = before.unexplained(aboard) }
  if after != before { records.force_save(vessel.folder, purposes_path, after) }
}

pub fn Purposes.of_files(self, checksums: Set<Digest>) -> List<Purpose> {
  @known.filter(purpose => checksums.has(purpose.sha256))
}

// The files that may be for more than the record says.
pub fn Purposes.unexplained(self, aboard: Set<Digest>) -> Set<Digest> {
  explained = Set.of(@known.map(purpose => purpose.sha256)).difference(@doubtful)
  aboard.difference(explained)
}

pub fn last_of_each_path(known: [Purpose]) -> Map<FilePath, Digest> {
  Map.of(known, purpose => (purpose.path, purpose.sha256))
}

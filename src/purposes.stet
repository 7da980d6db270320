// Remembers what each stored file is for. The store only knows a file by its checksum, so without
// this nothing could say which one a path had, once the index lacks that path. unindexed.stet
// decides what to keep from it.
import io
import json { Json }
import time { Date }
import ./catalog { Bundle, FilePath }
import ./content { Digest }
import ./records
import ./shore { Shore }
import ./store

const purposes_path = ".mirror/purposes.json"

pub type Role =
  | own      // The bundle could be copied with this file, or it's an issue's dated file.
  | sharer   // The bundle wasn't all in the index, so the file can only have come for another.
  | dropped  // A later edition of the bundle has no such path.

pub data Purpose { bundle: Text, path: FilePath, sha256: Digest, role: Role }

pub type Purposes {
  known: List<Purpose> = [],  // oldest first

  // The files that came aboard with no record. Any path that has been out of the index ever since
  // may be a purpose of theirs, besides those that are known.
  doubtful: Set<Digest> = Set(),
}

Purposes is Json { is_saved = true }

// A record that's missing, damaged or out of reach explains no file.
pub fn read(folder: io.Folder) -> Purposes {
  records.read<Purposes>(folder, purposes_path) else Purposes {}
}

// Call this before anything is copied. It notes each file that could be, so that none arrives
// unexplained, however the run ends.
pub fn note(source: Shore, folder: io.Folder, tonight: Date) {
  before = read(folder)
  aboard = Set.of(store.list(folder).map(file => file.sha256))
  after = before.updated(source, aboard, tonight)
  if after != before { records.force_save(folder, purposes_path, after) }
}

// The paths of the unexpired bundles that are all in the index, by each one's name.
type WhollyIndexed = Map<Text, Set<FilePath>>

// Has what the catalog's bundles need now, after what the files that are still aboard were for.
fn Purposes.updated(self, source: Shore, aboard: Set<Digest>, tonight: Date) -> Purposes {
  unexpired = source.catalog.unexpired(tonight)
  var wholly_indexed: WhollyIndexed = Map()
  for bundle in unexpired {
    if source.unindexed(bundle).is_empty() { wholly_indexed[bundle.name] = Set.of(bundle.files) }
  }

  earlier = @of_files(aboard)
  current = current_purposes(unexpired, source, wholly_indexed, last_of_each_path(earlier))
  var known = List<Purpose>()
  for purpose in earlier {
    if current.has(purpose) { continue }
    known.push(Purpose { ..purpose, role: purpose.later_role(wholly_indexed) })
  }

  doubtful = if wholly_indexed.size < unexpired.size { @unexplained(aboard) } else { Set() }
  Purposes { known: known + current.keys(), doubtful }
}

// A path that the index lacks is taken to have the file that was last aboard for it.
fn current_purposes(
  bundles: [Bundle],
  source: Shore,
  wholly_indexed: WhollyIndexed,
  last_by_path: Map<FilePath, Digest>,
) -> Set<Purpose> {
  var current = Set<Purpose>()
  for bundle in bundles {
    is_indexed = wholly_indexed.has(bundle.name)
    for path in bundle.files {
      sha256 = (source.indexed_content(path)?.sha256 else last_by_path.get(path)) else continue
      role: Role = if is_indexed or bundle.is_dated(path) { :own } else { :sharer }
      _ = current.add(Purpose { bundle: bundle.name, path, sha256, role })
    }
  }

  current
}

// A path only counts as dropped once its bundle is all in the index, as until then it may have
// moved.
fn Purpose.later_role(self, wholly_indexed: WhollyIndexed) -> Role {
  if wholly_indexed.get(@bundle) is some(paths) and not paths.has(@path) { :dropped } else { @role }
}

pub fn Purposes.of_files(self, checksums: Set<Digest>) -> List<Purpose> {
  @known.filter(purpose => checksums.has(purpose.sha256))
}

// The files that may be for more than the record says.
pub fn Purposes.unexplained(self, aboard: Set<Digest>) -> Set<Digest> {
  explained = Set.of(@known.map(purpose => purpose.sha256)).difference(@doubtful)
  aboard.difference(explained)
}

pub fn last_of_each_path(known: [Purpose]) -> Map<FilePath, Digest> {
  Map.of(known, purpose => (purpose.path, purpose.sha256))
}

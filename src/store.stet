// The files that have arrived or are on their way, each named by its checksum. Each `folder` here
// is the ship's.
import io
import system { Stat }
import ./content { Content, Digest }
import ./mirror { entries_in }

const stored_folder = ".mirror/files"
const partial_folder = ".mirror/parts"

pub fn stored_path(file: Content) -> Text { "{stored_folder}/{file.sha256}" }
pub fn partial_path(file: Content) -> Text { "{partial_folder}/{file.sha256}" }

// Call this before anything is saved or received.
pub fn prepare(folder: io.Folder) {
  for path in [stored_folder, partial_folder] {
    folder.make_folders(path)

    // The last run may have ended before its move of a file was durable. If the library linked to
    // that file, a power cut could then turn it back into a partial one.
    folder.sync(path)
  }
}

pub fn has_whole(folder: io.Folder, file: Content) -> Bool {
  stored = folder.open(stored_path(file)) catch io.Error { reason: :missing, .. } { return false }
  content.of(stored) == file
}

// Makes the piece that begins at `at` the end of a partial file, and returns that file.
pub fn write_piece(folder: io.Folder, file: Content, at: Size, piece: [u8]) -> io.File {
  // After a power cut, the partial name may still lead to a stored file, which mustn't be written.
  if at == 0 { folder.remove_tree(partial_path(file), durable: false) }
  partial = folder.open_to_write(partial_path(file))
  partial.resize(at)
  partial.write_at(at, piece)
  partial.sync()
  partial
}

// A file's last piece arrived, but the whole didn't match its checksum, so it was thrown away.
pub data Damaged {}

// Stores a partial file that has had its last piece.
pub fn finish(folder: io.Folder, file: Content, take partial: io.File) {
  if content.of(partial) != file {
    folder.remove(partial_path(file))
    fail Damaged {}
  }

  partial.close()
  folder.rename(partial_path(file), stored_path(file))
}

// A whole or partial file in the store.
pub data StoredFile { sha256: Digest, is_partial: Bool, stat: Stat }

pub fn StoredFile.path(self) -> Text {
  if @is_partial { "{partial_folder}/{@sha256}" } else { "{stored_folder}/{@sha256}" }
}

// What isn't named by a checksum wasn't put there by us, and is left out.
pub fn list(folder: io.Folder) -> List<StoredFile> {
  var files = List<StoredFile>()
  for is_partial in [false, true] {
    for entry in entries_in(folder, if is_partial { partial_folder } else { stored_folder }) {
      sha256 = Digest.of(entry.name) else continue
      files.push(StoredFile { sha256, is_partial, stat: entry.stat })
    }
  }

  files
}

// These two count all that's there, whatever its name.
pub fn partial_sizes(folder: io.Folder) -> Map<Text, Size> {
  Map.of(entries_in(folder, partial_folder), entry => (entry.name, Size(entry.stat.size)))
}

pub fn has_any_whole(folder: io.Folder) -> Bool { not entries_in(folder, stored_folder).is_empty() }

// A power cut can bring the file back, until the store is synced.
pub fn delete(folder: io.Folder, file: StoredFile) {
  claim never uses files except [io.Folder.remove]
  claim before io.Folder.remove(_, path, _) {
    path == "{stored_folder}/{file.sha256}" or path == "{partial_folder}/{file.sha256}"
  }

  claim if succeeds { io.Folder.remove returned _ }

  folder.remove(file.path(), durable: false)
}

pub fn sync(folder: io.Folder) {
  for path in [stored_folder, partial_folder] { folder.sync(path) }
}

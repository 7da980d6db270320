// The folder aboard that passengers don't see, which has the ship's records and its store.
import io

pub const mirror_folder = ".mirror"

// The folders in it are only made when they're first needed, so one that's missing counts as empty.
pub fn entries_in(folder: io.Folder, path: Str) -> List<io.Entry> {
  folder.list(path) catch io.Error { reason: :missing, .. } { [] }
}

// Finds out and remembers which sizes of file the ship's disk won't take, as FAT32 takes none over
// 4 GB. A disk can't be asked for its limit, so this goes by what it has refused.
import io
import ./content { Content }
import ./obstacles { Obstructed }
import ./ship { Ship }
import ./state { RefusedSize }
import ./store

const probe_path = ".mirror/probe"

pub fn too_large(path: Str) -> Text { "{path}: it's too large for the ship's disk" }

pub fn refuses(vessel: Ship, file: Content) -> Bool {
  vessel.state.refused_sizes.any(size => size <= file.size)
}

// The disk wouldn't let a file grow to `end` bytes. Its whole size is noted too, since the limit
// may be raised by too little for it.
pub fn note_refusal(edit vessel: Ship, file: Content, end: Size) {
  vessel.note_refused([RefusedSize(end), RefusedSize(file.size)])
}

// Fails as writing this piece of a partial file would, if something is in its way or the file would
// be too large. Call it before the piece is charged, so that none is paid for that has nowhere to
// go.
pub fn check_can_resume(folder: io.Folder, file: Content, at: Size, size: Size) {
  partial = folder.open_to_write(store.partial_path(file), create: false, durable: false) catch e {
    if not obstacles.is_obstacle(e) { fail e }
    fail Obstructed { reason: e.unquoted() }
  }

  // Growing the file makes the disk refuse now, for free, what it would refuse to write. It's cut
  // back since those bytes haven't arrived, and a rebuilt state takes its size for its progress.
  partial.resize(at + size)
  partial.resize(at)
}

// Forgets the refused sizes that the disk now takes.
pub fn retry_refused(edit vessel: Ship) {
  refused = vessel.state.refused_sizes.keys().filter(size => not takes(vessel.folder, size))
  vessel.retain_refused(Set.of(refused))
}

// Only ask this of a size that was refused, since some disks write out all that comes before the
// last byte.
fn takes(folder: io.Folder, size: RefusedSize) -> Bool {
  folder.remove_tree(probe_path, durable: false)
  var refusal: io.Error? = none
  folder.open_to_write(probe_path, durable: false).write_at(size - 1, [0]) catch e { refusal = e }
  folder.remove(probe_path)
  if refusal is some(e) and e.reason is not :too_large | :full { fail e }
  refusal is none
}

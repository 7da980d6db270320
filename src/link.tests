// A meter on the satellite link. It sits between the program and its disk, so it counts what's read
// ashore however that's done, and whether or not the bytes ever land aboard.
import system { At, Disk, FileAccess, FileId, Fs, OpenFile, OpenMode }

pub port Meter {
  note_opened(file: FileId, at: At)
  note_read(at: At, bytes: Int)

  // The bytes of the shore's files that have been read so far, apart from the catalog and the
  // index.
  total() -> Int
}

pub shared type Tally { paths: Map<FileId, Text> = Map(), bytes: Int = 0 }

pub fn Tally.new() -> Tally { Tally {} }

pub Tally is Meter {
  fn note_opened(edit self, file: FileId, at: At) { @paths[file] = path_of(at, @paths) }

  fn note_read(edit self, at: At, bytes: Int) {
    name = path_of(at, @paths).strip_prefix("shore/") else return
    if name != "catalog.json" and name != "index.json" { @bytes += bytes }
  }

  fn total(self) -> Int { @bytes }
}

fn path_of(at: At, paths: Map<FileId, Text>) -> Text {
  path: Text = match at {
    :path(path) | :in_parent(_, path) => path.display()
    :below(folder, names) => "{paths.get(folder) else ""}/{names.utf8_lossy()}"
  }

  path.split('/').filter(part => part != "" and part != ".").join("/")
}

// Passes each call on to the disk, and tells the meter what was read.
pub data Tap {}

pub Tap is Fs {
  fn read(self, at: At, max_bytes: Int) -> Fs.read {
    answer = Fs.read(at, max_bytes)
    if answer is :ok(bytes) { Meter.note_read(at, bytes.size) }
    answer
  }

  forward begin,
    write,
    list,
    list_with_stat,
    stat_path,
    prefetch,
    mkdir,
    mkdir_above,
    rename,
    remove
}

pub Tap is Disk {
  fn open(self, at: At, mode: OpenMode, access: FileAccess) -> Disk.open {
    answer = Disk.open(at, mode, access)
    if answer is :ok(file) { Meter.note_opened(file.id(), at) }
    answer
  }

  fn read_at(self, file: OpenFile, at: Int, edit into: [u8]) -> Disk.read_at {
    answer = Disk.read_at(file, at, edit into)
    if answer is :ok(count) { Meter.note_read(file.below(""), count) }
    answer
  }

  fn read_at_yielding(self, file: OpenFile, at: Int, edit into: [u8]) -> Disk.read_at_yielding {
    answer = Disk.read_at_yielding(file, at, edit into)
    if answer is :ok(count) { Meter.note_read(file.below(""), count) }
    answer
  }

  fn copy_range(
    self,
    from: OpenFile,
    at: Int,
    to: OpenFile,
    to_at: Int,
    count: Int,
  ) -> Disk.copy_range {
    answer = Disk.copy_range(from, at, to, to_at, count)
    if answer is :ok(copied) { Meter.note_read(from.below(""), copied) }
    answer
  }

  forward open_like,
    open_to_change,
    open_above,
    save_target,
    draft,
    draft_in_turn,
    draft_like,
    create_to_replace,
    publish,
    write_at,
    sync,
    sync_yielding,
    resize,
    reserve,
    truncate_and_reopen,
    size,
    stat_file,
    lock,
    is_locked,
    sync_parent,
    unlink,
    keep_open,
    free_space,
    close,
    real_path
}

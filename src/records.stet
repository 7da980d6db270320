// Reads and saves the records that a ship can do without, so that none which is spoiled stops it.
import io
import ./ship

// This is none if the record is missing or out of reach.
pub fn read(folder: io.Folder, path: Str) -> List<u8>? {
  folder.read(path) catch e {
    if e.reason is :missing or ship.is_obstacle(e) { return none }
    fail e
  }
}

// This replaces whatever is in the way.
pub fn save(folder: io.Folder, path: Str, record: [u8]) {
  _ = folder.open_to_write(path, create: false, durable: false) catch e {
    if ship.is_obstacle(e) { folder.remove_tree(path) } else if e.reason is not :missing { fail e }
  }

  folder.save(path, record)
}

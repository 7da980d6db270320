// Reads and saves the records that a ship can do without: the witness, the purposes and each
// bundle's editions.
import io
import json { Json }
import ./obstacles

// This is none if the record is missing, damaged or out of reach.
pub fn read<T: Json + Owned>(folder: io.Folder, path: Str) -> T? {
  saved = folder.read(path) catch e {
    if e.reason is :missing or obstacles.is_obstacle(e) { return none }
    fail e
  }

  json.decode_saved<T>(saved) catch _ { return none }
}

// This fails if something such as a folder is in the way. It suits a record of one bundle, whose
// trouble a run reports and then goes on from.
pub fn save<T: Json>(folder: io.Folder, path: Str, record: T) {
  folder.save(path, json.encode(record))
}

// This first removes whatever is in the way. It suits a record that has to be saved before anything
// is copied, since an obstacle there would stop every run.
pub fn force_save<T: Json>(folder: io.Folder, path: Str, record: T) {
  _ = folder.open_to_write(path, create: false, durable: false) catch e {
    if obstacles.is_obstacle(e) {
      folder.remove_tree(path)
    } else if e.reason is not :missing {
      fail e
    }
  }

  save(folder, path, record)
}

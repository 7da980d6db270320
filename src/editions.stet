// Remembers the files of each bundle in the library. The catalog only describes a bundle's latest
// edition, so it can't say whether an earlier one that's still on show is whole.
import json { Json }
import ./plan { Part }
import ./records
import ./ship { Ship }

pub const editions_folder = ".mirror/editions"

fn path_of(name: Str) -> Text { "{editions_folder}/{name}" }

pub data Edition { parts: List<Part> }

// There's one edition, or two while one replaces the other, with the newer first.
data Record { editions: List<Edition> }
Record is Json { is_saved = true }

// A record that's missing, damaged or out of reach vouches for no edition.
pub fn read(vessel: Ship, name: Str) -> List<Edition> {
  saved = records.read(vessel.folder, path_of(name)) else return []
  json.decode_saved<Record>(saved).editions catch _ { [] }
}

pub fn save(vessel: Ship, name: Str, take editions: List<Edition>) {
  vessel.folder.make_folders(editions_folder)
  vessel.folder.save(path_of(name), json.encode(Record { editions }))
}

pub fn forget(vessel: Ship, name: Str) { vessel.folder.remove_tree(path_of(name)) }

// Remembers the files of each bundle in the library. The catalog only describes a bundle's latest
// edition, so it can't say whether an earlier one that's still on show is whole.
import io
import json { Json }
import ./catalog { BundleName }
import ./mirror { entries_in }
import ./plan { Part }
import ./records

const editions_folder = ".mirror/editions"

fn path_of(name: Str) -> Text { "{editions_folder}/{name}" }

pub data Edition { parts: List<Part> }

// There's one edition, or two while one replaces the other, with the newer first.
data Record { editions: List<Edition> }
Record is Json { is_saved = true }

// A record that's missing, damaged or out of reach vouches for no edition.
pub fn read(folder: io.Folder, name: Str) -> List<Edition> {
  record = records.read<Record>(folder, path_of(name)) else return []
  record.editions
}

// The bundles that have an edition on record. A save that's cut short leaves a hidden file there.
pub fn names_on_record(folder: io.Folder) -> Set<Text> {
  names = entries_in(folder, editions_folder).map(entry => entry.name)
  Set.of(names.filter(name => BundleName.of(name) is not none))
}

pub fn save(folder: io.Folder, name: Str, take editions: List<Edition>) {
  folder.make_folders(editions_folder)
  records.save(folder, path_of(name), Record { editions })
}

pub fn forget(folder: io.Folder, name: Str) { folder.remove_tree(path_of(name)) }

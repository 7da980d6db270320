// The folder that passengers see. A bundle's folder is put together out of sight, and then moved in
// or out in one step. Its files are hard links to the stored ones, so sharing saves disk space too.
import file_details
import io
import time { Date }
import ./catalog { Bundle }
import ./complaints
import ./content { Digest }
import ./editions { Edition }
import ./mirror { mirror_folder }
import ./obstacles
import ./plan { Offer, Part, Situation }
import ./ship { Ship }
import ./store

const library_folder = "library"
const draft_folder = ".mirror/draft"
const discard_folder = ".mirror/discard"
const read_only = 0o444

fn shelf_of(name: Str) -> Text { "{library_folder}/{name}" }

// Something that we didn't put in the library is never replaced or removed.
pub fn is_name_taken(vessel: Ship, name: Str) -> Bool {
  not vessel.state.shelved.has(name) and vessel.folder.exists(shelf_of(name))
}

// The files of the editions in the library, from which a run would mend them.
pub fn checksums_shown(vessel: Ship) -> Set<Digest> {
  // No name of ours is passed over, and nor is any file on record.
  claim if succeeds {
    every name in vessel.state.shelved { editions.read(_, name) returned _ }
  }

  claim if succeeds {
    every editions.read(_, _) returned recorded {
      every edition in recorded { is_among(edition, result) }
    }
  }

  var shown = Set<Digest>()
  for name in vessel.state.shelved {
    known = editions.read(vessel.folder, name)
    if known.is_empty() { shown.extend(checksums_in(vessel, shelf_of(name))) }
    add_checksums(edit shown, known)
  }

  shown
}

fn add_checksums(edit checksums: Set<Digest>, known: [Edition]) {
  claim every sha256 in old checksums { checksums.has(sha256) }
  claim every edition in known { is_among(edition, checksums) }

  for edition in known {
    for part in edition.parts { _ = checksums.add(part.content.sha256) }
  }
}

spec fn is_among(edition: Edition, checksums: Set<Digest>) -> Bool {
  every part in edition.parts { checksums.has(part.content.sha256) }
}

// With no record, only a bundle's folder can say which files it has.
fn checksums_in(vessel: Ship, folder: Str) -> List<Digest> {
  var checksums = List<Digest>()
  for found in files_in(vessel, folder) {
    file = vessel.folder.open(found.name) catch e {
      if not obstacles.is_obstacle(e) { fail e }
      continue
    }

    checksums.push(content.of(file).sha256)
  }

  checksums
}

// The files below a folder, by their paths aboard, apart from any that are out of reach.
fn files_in(vessel: Ship, folder: Str) -> List<io.Entry> {
  found = vessel.folder.walk(folder, _ => true, on_failure: (_, e) => {
    if not obstacles.is_obstacle(e) { fail e }
  }) catch e {
    if e.reason is not :missing and not obstacles.is_obstacle(e) { fail e }
    []
  }

  found
    .filter(entry => entry.stat.kind is :file)
    .map(entry => io.Entry { ..entry, name: "{folder}/{entry.name}" })
}

// Makes the library right for one name, whose offer is none if it has expired or left the catalog.
// An earlier edition stays up while a new one is on its way, so long as it's whole.
pub fn update(edit vessel: Ship, name: Str, offer: read Offer?, situation: Situation) {
  // The catalog's edition is only offered to the library once none of its files is lacking.
  claim before show_whole(_, _, latest) {
    if latest is some(edition) {
      offer is some(current)
        and current.supply is :ready(parts)
        and edition.parts == parts
        and every part in parts { not situation.lacking.has(part.content) }
    }
  }

  // No folder of ours is passed over.
  claim if succeeds and (old vessel.state.shelved).has(name) {
    show_whole(_, name, _) returned _ or take_down(_, name) returned _
  }

  if offer is some(current) and is_current(current.bundle, situation.tonight) {
    show_whole(edit vessel, name, edition_aboard(current, situation))
  } else if vessel.state.shelved.has(name) {
    take_down(edit vessel, name)
  }
}

// For a run that can't make a plan, as when the link is down. Each bundle keeps the edition that it
// had, so long as that's whole.
pub fn check_without_catalog(edit vessel: Ship) {
  // No folder of ours is passed over.
  claim if succeeds {
    every name in old vessel.state.shelved { show_whole(_, name, _) called }
  }

  names = vessel.state.shelved.keys()
  if not names.is_empty() { store.prepare(vessel.folder) }
  for name in names {
    show_whole(edit vessel, name, none) catch e {
      complaints.warn("can't update {name} in the library: {e.unquoted()}")
    }
  }
}

// Shows the latest edition if that has arrived, or else the one that was there, or else nothing.
fn show_whole(edit vessel: Ship, name: Str, latest: Edition?) {
  // A folder of ours is either found to hold an edition, or taken down.
  claim if succeeds and (old vessel.state.shelved).has(name) {
    take_down(_, name) returned _ or any holds_exactly(_, folder, parts, _) returned true {
      folder == shelf_of(name) and is_edition(parts, latest)
    }
  }

  // An edition is only put up, or trusted unread, if all of its files are stored whole.
  claim before put_up(_, _, edition, _) { latest == edition or is_stored(_, edition) returned true }
  claim before holds_exactly(_, folder, parts, links) {
    links is :read or folder == draft_folder or latest?.parts == parts
  }

  is_ours = vessel.state.shelved.has(name)
  known = if is_ours { editions.read(vessel.folder, name) } else { [] }
  if latest is some(edition) and holds_exactly(vessel, shelf_of(name), edition.parts, :trust) {
    if known != [edition] { editions.save(vessel.folder, name, [edition]) }
    return
  }

  // What isn't whole comes down first, since putting it right may fail.
  shown = known.first_where(edition => holds_exactly(vessel, shelf_of(name), edition.parts, :read))
  if is_ours and shown is none { take_down(edit vessel, name) }

  if latest is some(edition) {
    put_up(edit vessel, name, edition, shown)
  } else if shown is none
      and known.first_where(edition => is_stored(vessel, edition)) is some(edition) {
    put_up(edit vessel, name, edition, none)
  }
}

// Whether these are the files of the latest edition, or of one that's on record.
spec fn is_edition(parts: [Part], latest: Edition?) -> Bool {
  latest?.parts == parts or any editions.read(_, _) returned known {
    any edition in known { edition.parts == parts }
  }
}

// The catalog's edition of a bundle, if all of its files have arrived.
fn edition_aboard(offer: Offer, situation: Situation) -> Edition? {
  if offer.supply is :ready(parts) and situation.is_aboard(offer) {
    Edition { parts }
  } else {
    none
  }
}

fn is_stored(vessel: Ship, edition: Edition) -> Bool {
  claim if succeeds and result {
    every part in edition.parts { Ship.lacking(_, part.content) returned 0 }
  }

  edition.parts.all(part => vessel.lacking(part.content) == 0)
}

// Tonight's run sets out the library for the rest of today and for tomorrow.
fn is_current(bundle: Bundle, tonight: Date) -> Bool {
  has_started(bundle, tonight) and not bundle.has_expired(tonight)
}

pub fn has_started(bundle: Bundle, night: Date) -> Bool {
  bundle.from.map(from => time.days_between(night, from) <= 1) else true
}

// A link to a stored file needn't be read if that has been checked against its checksum in this
// run.
type Links = trust | read

// Whether the folder has each of these files and nothing else. What's out of reach isn't whole, but
// a fault of the disk says nothing either way.
fn holds_exactly(vessel: Ship, folder: Str, parts: [Part], links: Links) -> Bool {
  compare(vessel, folder, parts, links) catch e {
    if not obstacles.is_obstacle(e) { fail e }
    false
  }
}

fn compare(vessel: Ship, folder: Str, parts: [Part], links: Links) -> Bool {
  if vessel.folder.stat(folder)?.kind != :folder { return false }
  found = vessel.folder.walk(folder, _ => true)
  if found.any(entry => entry.stat.kind is not :file | :folder) { return false }
  if found.size != parts.size + subfolder_count(parts) { return false }
  parts.all(part => {
    path = "{folder}/{part.path}"
    (links is :trust and is_link_to_stored(vessel, path, part))
      or (vessel.folder.stat(path)?.kind == :file
        and content.of(vessel.folder.open(path)) == part.content)
  })
}

fn subfolder_count(parts: [Part]) -> Size {
  Set.of(parts.flat_map(part => catalog.folders_above(part.path))).size
}

fn is_link_to_stored(vessel: Ship, path: Str, part: Part) -> Bool {
  shown = vessel.folder.stat(path) else return false
  stored = vessel.folder.stat(store.stored_path(part.content)) else return false
  shown.is_same_file(stored)
}

fn put_up(edit vessel: Ship, name: Str, edition: Edition, replacing: read Edition?) {
  // The draft only becomes visible once it has been found to hold all of the bundle's files.
  claim before reveal_draft(_, _) {
    last holds_exactly(_, folder, checked, _) returned true
      and folder == draft_folder
      and checked == edition.parts
  }

  discard(vessel, draft_folder)
  for part in edition.parts { add_to_draft(vessel, part) }
  vessel.folder.sync_tree(draft_folder)
  if not holds_exactly(vessel, draft_folder, edition.parts, :trust) {
    fail vessel.folder.error(draft_folder, :changed)
  }

  if is_name_taken(vessel, name) { fail vessel.folder.error(shelf_of(name), :exists) }
  vessel.mark_shelved(name)

  // A crash may leave either edition on show.
  editions.save(
    vessel.folder,
    name,
    if replacing is some(earlier) { [edition, earlier] } else { [edition] },
  )
  reveal_draft(vessel, name)
  Console.print("Now in the library: {name}")
  if replacing is not none { editions.save(vessel.folder, name, [edition]) }
}

fn add_to_draft(vessel: Ship, part: Part) {
  path = "{draft_folder}/{part.path}"
  vessel.folder.make_folders(path.cut_last('/').0, durable: false)
  if part.content.size == 0 {
    return vessel.folder.save(path, "", mode: read_only, durable: false)
  }

  stored = store.stored_path(part.content)
  file_details.set_metadata(vessel.folder, stored, mode: read_only)
  file_details.make_hard_link_in(vessel.folder, stored, path) catch e {
    // The disk has no hard links, or this file has as many as it can.
    if e.reason is not :unsupported | :denied | :invalid { fail e }
    vessel.folder.copy_file(stored, path, durable: false)
  }
}

fn reveal_draft(vessel: Ship, name: Str) {
  shelf = shelf_of(name)
  vessel.folder.make_folders(library_folder)
  if vessel.folder.exists(shelf) and vessel.folder.swap(draft_folder, shelf) {
    return discard(vessel, draft_folder)
  }

  discard(vessel, shelf)
  vessel.folder.rename(draft_folder, shelf)
}

fn take_down(edit vessel: Ship, name: Str) {
  claim if succeeds { last discard(_, path) returned _ and path == shelf_of(name) }

  discard(vessel, shelf_of(name))
  editions.forget(vessel.folder, name)
  vessel.unmark_shelved(name)
  Console.print("Taken out of the library: {name}")
}

// Frees a name in one step, even if what it holds can't be deleted.
fn discard(vessel: Ship, path: Str) {
  claim if succeeds {
    io.Folder.exists(_, path) returned false or io.Folder.rename(_, path, _, _, _) returned _
  }

  claim before io.Folder.rename(_, _, to, _, _) { to.starts_with(discard_folder) }

  if not vessel.folder.exists(path) { return }
  vessel.folder.make_folders(discard_folder)
  var number = 0
  while vessel.folder.exists("{discard_folder}/{number}") { number += 1 }

  place = "{discard_folder}/{number}"
  vessel.folder.rename(path, place)
  vessel.folder.remove_tree(place) catch _ {}  // `delete_discards` tries again, and reports it.
}

pub fn delete_discards(vessel: Ship) { vessel.folder.remove_tree(discard_folder) }

// A run that's interrupted or refused leaves these behind, with links that keep files on the disk.
const leftover_folders: List<Text> = [draft_folder, discard_folder]

pub fn delete_leftovers(vessel: Ship, on_failure: fn(io.Error)) {
  for folder in leftover_folders {
    delete_leftover(vessel, folder) catch e { on_failure(e) }
  }
}

// The last run's moves may not be durable yet. A power cut could then bring back a folder that
// seems to be gone, or put one back on show after its files were deleted.
fn delete_leftover(vessel: Ship, folder: Str) {
  proved require folder == draft_folder or folder == discard_folder
  claim never uses files except [files.read, io.Folder.sync, io.Folder.remove_tree]
  claim before io.Folder.remove_tree(_, path, _) {
    path == folder and io.Folder.sync(_, library_folder) returned _
  }

  if not vessel.folder.exists(folder) { return vessel.folder.sync(mirror_folder) }
  for place in [folder, library_folder, mirror_folder] { vessel.folder.sync(place) }
  vessel.folder.remove_tree(folder)
}

pub fn leftover_files(vessel: Ship) -> List<io.Entry> {
  leftover_folders.flat_map(folder => files_in(vessel, folder))
}

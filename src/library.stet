// The folder that passengers see. A bundle's folder is put together out of sight, and then moved in
// or out in one step. Its files are hard links to the stored ones, so sharing saves disk space too.
import file_details
import time { Date }
import ./catalog { Bundle }
import ./content
import ./plan { Offer, Part, Situation }
import ./ship { Ship }

const library_folder = "library"
const draft_folder = ".mirror/draft"
const discard_folder = ".mirror/discard"
const read_only = 0o444

fn shelf_of(name: Str) -> Text { "{library_folder}/{name}" }

// Something that we didn't put in the library is never replaced or removed.
pub fn is_name_taken(vessel: Ship, name: Str) -> Bool {
  not vessel.state.shelved.has(name) and vessel.folder.exists(shelf_of(name))
}

// Makes the library right for one name, whose offer is none if it has expired or left the catalog.
// An earlier edition stays up while a new one is on its way.
pub fn update(edit vessel: Ship, name: Str, offer: read Offer?, situation: Situation) {
  if offer is some(current) and is_current(current.bundle, situation.tonight) {
    :ready(parts) = current.supply else return
    if situation.is_aboard(current) {
      if not holds_exactly(vessel, shelf_of(name), parts) { put_up(edit vessel, name, parts) }
      return
    }

    if not shows_damage(vessel, name, parts, situation) { return }
  }

  if vessel.state.shelved.has(name) { take_down(edit vessel, name) }
}

// Tonight's run sets out the library for the rest of today and for tomorrow.
fn is_current(bundle: Bundle, tonight: Date) -> Bool {
  has_started = bundle.from.map(from => time.days_between(tonight, from) <= 1) else true
  has_started and tonight <= bundle.until
}

// Whether the folder has each of these files and no others. The stored files have been checked
// against their checksums in this run, so a link to one needn't be read.
fn holds_exactly(vessel: Ship, folder: Str, parts: [Part]) -> Bool {
  if vessel.folder.stat(folder)?.kind != :folder { return false }
  found = vessel.folder.walk(folder, _ => true)
  if found.count(entry => entry.stat.kind is not :folder) != parts.size { return false }
  parts.all(part => {
    path = "{folder}/{part.path}"
    is_link_to_stored(vessel, path, part)
      or (vessel.folder.stat(path)?.kind == :file
        and content.of(vessel.folder.open(path)) == part.content)
  })
}

fn is_link_to_stored(vessel: Ship, path: Str, part: Part) -> Bool {
  shown = vessel.folder.stat(path) else return false
  stored = vessel.folder.stat(ship.stored_path(part.content)) else return false
  shown.is_same_file(stored)
}

// A file that's stored but still lacking has failed its checksum.
fn shows_damage(vessel: Ship, name: Str, parts: [Part], situation: Situation) -> Bool {
  parts.any(
    part => situation.lacking.has(part.content)
      and is_link_to_stored(vessel, "{shelf_of(name)}/{part.path}", part)
  )
}

fn put_up(edit vessel: Ship, name: Str, parts: [Part]) {
  // The draft only becomes visible once it has been found to hold all of the bundle's files.
  claim before reveal_draft(_, _) {
    last holds_exactly(_, folder, checked) returned true
      and folder == draft_folder
      and checked == parts
  }

  vessel.folder.remove_tree(draft_folder)
  for part in parts { add_to_draft(vessel, part) }
  vessel.folder.sync_tree(draft_folder)
  if not holds_exactly(vessel, draft_folder, parts) {
    fail vessel.folder.error(draft_folder, :changed)
  }

  if is_name_taken(vessel, name) { fail vessel.folder.error(shelf_of(name), :exists) }
  vessel.mark_shelved(name)
  reveal_draft(vessel, name)
  Console.print("Now in the library: {name}")
}

fn add_to_draft(vessel: Ship, part: Part) {
  path = "{draft_folder}/{part.path}"
  vessel.folder.make_folders(path.cut_last('/').0, durable: false)
  if part.content.size == 0 {
    return vessel.folder.save(path, "", mode: read_only, durable: false)
  }

  stored = ship.stored_path(part.content)
  file_details.set_metadata(vessel.folder, stored, mode: read_only)
  file_details.make_hard_link_in(vessel.folder, stored, path) catch e {
    // The disk has no hard links, or this file has as many as it can.
    if e.reason is not :unsupported | :denied | :invalid { fail e }
    vessel.folder.copy_file(stored, path, durable: false)
  }
}

fn reveal_draft(vessel: Ship, name: Str) {
  shelf = shelf_of(name)
  vessel.folder.make_folders(library_folder)
  if vessel.folder.exists(shelf) and vessel.folder.swap(draft_folder, shelf) {
    return vessel.folder.remove_tree(draft_folder)
  }

  clear_shelf(vessel, name)
  vessel.folder.rename(draft_folder, shelf)
}

fn take_down(edit vessel: Ship, name: Str) {
  clear_shelf(vessel, name)
  vessel.unmark_shelved(name)
  Console.print("Taken out of the library: {name}")
}

fn clear_shelf(vessel: Ship, name: Str) {
  if not vessel.folder.exists(shelf_of(name)) { return }
  vessel.folder.remove_tree(discard_folder)
  vessel.folder.rename(shelf_of(name), discard_folder)
  vessel.folder.remove_tree(discard_folder)
}

import codec
import error
import file_details
import sha256
import system { FakeDisk }
import ./helpers { january }
import ./store { Damaged, partial_path, stored_path }

with Fs, Disk, FileInfo, FileControl = FakeDisk.new()

const paper = Content { sha256: codec.hex(sha256.sha256("all the news")), size: 12 }

fn open_ship() -> Ship {
  io.make_folders("ship")
  ship = Ship.open_to_edit("ship", january(7))
  store.prepare(ship.folder)
  ship
}

// Leaves the paper's first 7 bytes aboard.
fn begin_paper() {
  var ship = open_ship()
  ship.charge(january(7), 7, 7)
  ship.receive(paper, 0, "all the")
  ship.save_state()
}

test "a partial file carries on in the next run" {
  begin_paper()
  var ship = open_ship()
  expect ship.state.ledger.spent_on(january(7)) == 7
  expect ship.lacking(paper) == 5
  ship.receive(paper, 7, " news")
  expect ship.lacking(paper) == 0
  expect ship.folder.read_text(stored_path(paper)) == "all the news"
}

test "bytes past what the state vouches for are dropped" {
  begin_paper()
  var ship = open_ship()
  ship.folder.save(partial_path(paper), "all the#########")
  expect ship.lacking(paper) == 5
  ship.receive(paper, 7, " news")
  expect ship.lacking(paper) == 0
}

test "a partial file that has been removed or cut short begins again" {
  begin_paper()
  ship = open_ship()
  ship.folder.save(partial_path(paper), "all")
  expect ship.lacking(paper) == 12
  ship.folder.remove(partial_path(paper))
  expect ship.lacking(paper) == 12
}

test "a file that doesn't match its checksum hasn't arrived" {
  begin_paper()
  var ship = open_ship()
  expect ship.receive(paper, 7, " mews") fails Damaged {}
  expect ship.lacking(paper) == 12
  ship.folder.save(stored_path(paper), "all the mews")
  expect ship.lacking(paper) == 12
}

test "a damaged state isn't taken for an empty one" {
  open_ship().folder.save(".mirror/state.json", "\{")
  expect open_ship() fails error.Error { .. }
}

test "a stored file that kept its partial name isn't written through that name" {
  var ship = open_ship()
  ship.folder.save(stored_path(paper), "all the mews", mode: 0o444)
  file_details.make_hard_link_in(ship.folder, stored_path(paper), partial_path(paper))
  ship.receive(paper, 0, "all the")
  expect ship.folder.read_text(stored_path(paper)) == "all the mews"
}

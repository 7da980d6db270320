// Reads and saves the ship's state. One that's missing, or that has been put back to an earlier
// one, is rebuilt from the ship's files.
import error
import io
import json { Json }
import system { FileTime }
import time { Date }
import ./editions
import ./ledger { Ledger }
import ./night { Night }
import ./store
import ./witness { Witness }

const state_path = ".mirror/state.json"

// A size of file that the disk has been found not to take.
pub type RefusedSize = Size where it > 0

// What the ship remembers from one run to the next.
pub data State {
  ledger: Ledger,

  // How much of each partial file is safely on the disk, by its checksum. The file's own size can't
  // say, since its end may be garbage after a power cut.
  received: Map<Text, Size> = Map(),

  begun: Set<Text> = Set(),    // the unfinished bundles that some allowance has gone to
  shelved: Set<Text> = Set(),  // the names in the library that are ours

  // The paths ashore whose copies didn't match the index, and when that index was made.
  rejected: Map<Text, FileTime> = Map(),

  refused_sizes: Set<RefusedSize> = Set(),

  // This goes up whenever something is copied or shown. Only an earlier version's file has none.
  serial: Int? = none,
}

State is Json { is_saved = true }

// A state that has been read always has a serial, so that's also given here as a plain number.
pub data Found { state: State, serial: Int, is_rebuilt: Bool }

pub fn read(folder: io.Folder, named_night: Date?) -> Found {
  claim if succeeds { result.state.serial == result.serial }

  // Whichever state is on the disk, no night gets back a charge that the witness has.
  claim if succeeds {
    last witness.read returned seen
      and if seen is some(known) {
        every night: Date {
          result.state.ledger.spent_on(night) >= known.ledger.spent_on(night)
        }
      }
  }

  latest = witness.read(folder) else Witness { serial: 0, ledger: Ledger.new() }
  if read_saved(folder) is some(saved) and not saved.is_behind(latest, folder) {
    serial = saved.serial else latest.serial
    Found { state: State { ..saved, serial }, serial, is_rebuilt: false }
  } else {
    Found { state: rebuild(folder, latest, named_night), serial: latest.serial, is_rebuilt: true }
  }
}

fn read_saved(folder: io.Folder) -> State? {
  saved = folder.read(state_path) catch io.Error { reason: :missing, .. } { return none }
  json.decode_saved<State>(saved) catch e {
    fail error.other("{folder.name_of(state_path)} is damaged, so remove it: {e}")
  }
}

// Whether anything has been copied or shown since this state was saved.
fn State.is_behind(self, latest: Witness, folder: io.Folder) -> Bool {
  if latest.ledger.spent.any((night, bytes) => @ledger.spent_on(night) < bytes) { return true }
  if @serial is some(serial) { return serial < latest.serial }

  // Earlier versions left no witness, but they too charged each byte and marked each name first.
  files = store.list(folder).filter(file => file.stat.kind is :file)
  stored = Map.of(files, file => (file.sha256, i128(file.stat.size))).values().sum()
  charged = @ledger.spent.values().sum(bytes => i128(bytes))
  charged < stored or not @shelved.has_all(editions.names_on_record(folder))
}

// The state is saved before anything is copied or shown, so a ship that has done either and has no
// state isn't a new one, and has lost it.
fn rebuild(folder: io.Folder, latest: Witness, named_night: Date?) -> State {
  // If a power cut did leave garbage in a partial file, its checksum will tell.
  received = store.partial_sizes(folder)
  shelved = editions.names_on_record(folder)
  is_new = latest.serial == 0
    and received.is_empty()
    and shelved.is_empty()
    and not store.has_any_whole(folder)

  var ledger = copy latest.ledger
  if not is_new { ledger.mark_lost(Night.new(named_night).date) }
  State { ledger, received, shelved, serial: latest.serial }
}

pub fn State.save(self, folder: io.Folder) {
  claim never uses files except [io.Folder.save]
  claim before io.Folder.save(_, path, _, _, _) { path == state_path }
  claim if succeeds {
    last io.Folder.save(_, path, saved, _, is_durable) returned _
      and path == state_path
      and saved == json.encode(self).bytes
      and is_durable
  }

  folder.save(state_path, json.encode(self))
}

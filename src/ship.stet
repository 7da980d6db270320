// The part of the ship's folder that passengers don't see: its state, and the files that have
// arrived or are on their way, each named by its checksum.
import error
import io
import json { Json }
import system { FileTime }
import time { Date }
import ./catalog { BundleName }
import ./complaints
import ./content { Content }
import ./editions
import ./ledger { Ledger }
import ./mirror { entries_in }
import ./night { Night }
import ./store
import ./witness { Witness }

const state_path = ".mirror/state.json"

// A size of file that the disk has been found not to take.
pub type RefusedSize = Size where it > 0

// What the ship remembers from one run to the next.
pub data State {
  ledger: Ledger,

  // How much of each partial file is safely on the disk, by its checksum. The file's own size can't
  // say, since its end may be garbage after a power cut.
  received: Map<Text, Size> = Map(),

  begun: Set<Text> = Set(),    // the unfinished bundles that some allowance has gone to
  shelved: Set<Text> = Set(),  // the names in the library that are ours

  // The paths ashore whose copies didn't match the index, and when that index was made.
  rejected: Map<Text, FileTime> = Map(),

  refused_sizes: Set<RefusedSize> = Set(),

  // This goes up whenever something is copied or shown. Earlier versions didn't keep it.
  serial: Int? = none,
}

State is Json { is_saved = true }

pub type Ship {
  pub readonly folder: io.Folder,
  pub readonly state: State,
  pub readonly is_rebuilt: Bool,  // The state on the disk was missing, or counted as missing.
  _lock: io.Lock,
}
  // Nothing that's done to a ship refunds a charge.
  claim every method {
    every night: Date {
      @state.ledger.spent_on(night) >= (old @state.ledger).spent_on(night)
    }
  }

pub fn Ship.open_to_read(path: Path, named_night: Date?) -> Ship {
  open(io.Folder.open_to_read(path), named_night, shared: true)
}

// The folder has to exist, or a mistyped name would be a new ship with a whole allowance to spend.
pub fn Ship.open_to_edit(path: Path, named_night: Date?) -> Ship {
  open(io.Folder.open_to_edit(path), named_night, shared: false)
}

fn open(take folder: io.Folder, named_night: Date?, shared: Bool) -> Ship {
  // A run starts from the state on the disk, and reads that only once it's its turn.
  claim before read_state(_, _) { io.Folder.lock(shared: shared) returned _ }
  claim if succeeds {
    last read_state returned saved and identical(result.state, saved.state)
  }

  lock = folder.lock(wait: 0s, shared: shared) catch io.Error { reason: :busy, .. } {
    complaints.warn("waiting for another run on this ship")
    folder.lock(shared: shared)
  }

  Found { state, is_rebuilt } = read_state(folder, named_night)
  Ship { folder, state, is_rebuilt, _lock: lock }
}

data Found { state: State, is_rebuilt: Bool }

fn read_state(folder: io.Folder, named_night: Date?) -> Found {
  // Whichever state is on the disk, no night gets back a charge that the witness has.
  claim if succeeds {
    last witness.read returned seen
      and if seen is some(known) {
        every night: Date {
          result.state.ledger.spent_on(night) >= known.ledger.spent_on(night)
        }
      }
  }

  latest = witness.read(folder) else Witness { serial: 0, ledger: Ledger.new() }
  if read_saved_state(folder) is some(saved) and not saved.is_behind(latest, folder) {
    Found { state: State { ..saved, serial: saved.serial else latest.serial }, is_rebuilt: false }
  } else {
    Found { state: rebuild_state(folder, latest, named_night), is_rebuilt: true }
  }
}

fn read_saved_state(folder: io.Folder) -> State? {
  saved = folder.read(state_path) catch io.Error { reason: :missing, .. } { return none }
  json.decode_saved<State>(saved) catch e {
    fail error.other("{folder.name_of(state_path)} is damaged, so remove it: {e}")
  }
}

// Whether anything has been copied or shown since this state was saved.
fn State.is_behind(self, latest: Witness, folder: io.Folder) -> Bool {
  if latest.ledger.spent.any((night, bytes) => @ledger.spent_on(night) < bytes) { return true }
  if @serial is some(serial) { return serial < latest.serial }

  // Earlier versions left no witness, but they too charged each byte and marked each name first.
  files = store.list(folder).filter(file => file.stat.kind is :file)
  stored = Map.of(files, file => (file.sha256, i128(file.stat.size))).values().sum()
  charged = @ledger.spent.values().sum(bytes => i128(bytes))
  charged < stored or not @shelved.has_all(names_on_record(folder))
}

// The state is saved before anything is copied or shown, so a ship that has done either and has no
// state isn't a new one, and has lost it.
fn rebuild_state(folder: io.Folder, latest: Witness, named_night: Date?) -> State {
  // If a power cut did leave garbage in a partial file, its checksum will tell.
  received = store.partial_sizes(folder)
  shelved = names_on_record(folder)
  is_new = latest.serial == 0
    and received.is_empty()
    and shelved.is_empty()
    and not store.has_any_whole(folder)

  var ledger = copy latest.ledger
  if not is_new { ledger.mark_lost(Night.new(named_night).date) }
  State { ledger, received, shelved, serial: latest.serial }
}

// The bundles that have an edition on record. A save that's cut short leaves a hidden file there.
fn names_on_record(folder: io.Folder) -> Set<Text> {
  names = entries_in(folder, editions.editions_folder).map(entry => entry.name)
  Set.of(names.filter(name => BundleName.of(name) is not none))
}

pub fn Ship.save_state(self) {
  claim never uses files except [io.Folder.save]
  claim before io.Folder.save(_, path, _, _, _) { path == state_path }
  claim if succeeds {
    last io.Folder.save(_, path, saved, _, is_durable) returned _
      and path == state_path
      and saved == json.encode(@state).bytes
      and is_durable
  }

  @folder.save(state_path, json.encode(@state))
}

// Call this before anything is copied or shown. The state is saved first, so that no crash can
// leave it behind its witness.
fn Ship.save_with_witness(edit self) {
  claim before Witness.save(_, _) { Ship.save_state returned _ }

  serial = (@state.serial else panic("it's set when the state is read")) + 1
  @state.serial = serial
  @save_state()
  Witness { serial, ledger: @state.ledger }.save(@folder)
}

// These four take effect on the disk with the next save.
pub fn Ship.note_begun(edit self, bundle: Str) { _ = @state.begun.add(bundle) }

pub fn Ship.retain_begun(edit self, bundles: Set<Text>) {
  @state.begun.retain(name => bundles.has(name))
}

pub fn Ship.retain_received(edit self, checksums: Set<Text>) {
  @state.received.retain((sha256, _) => checksums.has(sha256))
}

pub fn Ship.retain_refused(edit self, sizes: Set<RefusedSize>) {
  @state.refused_sizes.retain(size => sizes.has(size))
}

pub fn Ship.note_refused(edit self, sizes: [RefusedSize]) {
  @state.refused_sizes.extend(sizes)
  @save_state()
}

// To copy the file again would most likely waste as much again, until there's a new index.
pub fn Ship.reject(edit self, path: Str, indexed_at: FileTime) {
  @state.rejected.retain((_, at) => at == indexed_at)
  @state.rejected[path] = indexed_at
  @save_state()
}

pub fn Ship.has_rejected(self, path: Str, indexed_at: FileTime) -> Bool {
  @state.rejected.get(path) == indexed_at
}

// A name is marked before its folder appears, and unmarked after it has gone.
pub fn Ship.mark_shelved(edit self, bundle: Str) {
  _ = @state.shelved.add(bundle)
  @save_with_witness()
}

pub fn Ship.unmark_shelved(edit self, bundle: Str) {
  _ = @state.shelved.swap_remove(bundle)
  @save_state()
}

// Charges bytes to a night, on the disk. Call it before they're read, so that a crash can waste
// some of the allowance but can't overspend it.
pub fn Ship.charge(edit self, night: Date, size: Size, allowance: Size) {
  proved require @state.ledger.spent_on(night) + size <= allowance
  claim @state.ledger.spent_on(night) == (old @state.ledger).spent_on(night) + size
  claim before Ship.save_state(saved) {
    saved.state.ledger.spent_on(night) == (old @state.ledger).spent_on(night) + size
  }

  claim if succeeds { Ship.save_state returned _ }
  claim if succeeds {
    last Witness.save(saved, _) returned _ and identical(saved.ledger, @state.ledger)
  }

  @state.ledger.charge(night, size, allowance)
  @save_with_witness()
}

// The bytes of this file that are still to be copied. It's 0 only if the file is aboard and matches
// its checksum, or is empty. A stored file is read again, as the library's files are links to it.
pub fn Ship.lacking(self, file: Content) -> Size {
  claim if succeeds and result == 0 { file.size == 0 or last content.of returned file }
  claim if succeeds { result <= file.size }

  if file.size == 0 or store.has_whole(@folder, file) { return 0 }
  received = @state.received.get(file.sha256) else return file.size
  partial = @folder.stat(store.partial_path(file)) else return file.size
  if received <= partial.size and received < file.size { file.size - received } else { file.size }
}

// Adds the piece that begins at `at` to a partial file, and stores the file if that completes it.
// The progress is noted in the state, for its next save.
pub fn Ship.receive(edit self, file: Content, at: Size, piece: [u8]) {
  require at + piece.size <= file.size

  // A file is only stored once it has matched its checksum.
  claim before io.Folder.rename(_, _, _, _, _) { last content.of returned file }
  claim if succeeds and at + piece.size == file.size { io.Folder.rename returned _ }

  partial = store.write_piece(@folder, file, at, piece)
  if at + piece.size < file.size {
    @state.received[file.sha256] = at + piece.size
    return
  }

  _ = @state.received.swap_remove(file.sha256)
  store.finish(@folder, file, partial)
}

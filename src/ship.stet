// A ship that this command has its turn on, and the changes that can be made to its state.
import io
import system { FileTime }
import time { Date }
import ./complaints
import ./content { Content }
import ./state { RefusedSize, State }
import ./store
import ./witness { Witness }

pub type Ship {
  pub readonly folder: io.Folder,
  pub readonly state: State,
  pub readonly is_rebuilt: Bool,  // The state on the disk was missing, or counted as missing.
  serial: Int,
  _lock: io.Lock,
}
  // The state's own serial is only optional so that an earlier version's file can be read.
  claim @state.serial == @serial

  // Nothing that's done to a ship refunds a charge.
  claim every method {
    every night: Date {
      @state.ledger.spent_on(night) >= (old @state.ledger).spent_on(night)
    }
  }

pub fn Ship.open_to_read(path: Path, named_night: Date?) -> Ship {
  open(io.Folder.open_to_read(path), named_night, shared: true)
}

// The folder has to exist, or a mistyped name would be a new ship with a whole allowance to spend.
pub fn Ship.open_to_edit(path: Path, named_night: Date?) -> Ship {
  open(io.Folder.open_to_edit(path), named_night, shared: false)
}

fn open(take folder: io.Folder, named_night: Date?, shared: Bool) -> Ship {
  // A run starts from the state on the disk, and reads that only once it's its turn.
  claim before state.read(_, _) { io.Folder.lock(shared: shared) returned _ }
  claim if succeeds {
    last state.read returned saved and identical(result.state, saved.state)
  }

  lock = folder.lock(wait: 0s, shared: shared) catch io.Error { reason: :busy, .. } {
    complaints.warn("waiting for another run on this ship")
    folder.lock(shared: shared)
  }

  found = state.read(folder, named_night)
  Ship {
    folder,
    state: found.state,
    is_rebuilt: found.is_rebuilt,
    serial: found.serial,
    _lock: lock,
  }
}

pub fn Ship.save_state(self) {
  claim never uses files except [State.save]
  claim before State.save(_, folder) { identical(folder, @folder) }
  claim if succeeds {
    last State.save(saved, _) returned _ and identical(saved, @state)
  }

  @state.save(@folder)
}

// Call this before anything is copied or shown. The state is saved first, so that no crash can
// leave it behind its witness.
fn Ship.save_with_witness(edit self) {
  claim before Witness.save(_, _) { Ship.save_state returned _ }

  @serial += 1
  @state.serial = @serial
  @save_state()
  Witness { serial: @serial, ledger: @state.ledger }.save(@folder)
}

// These four take effect on the disk with the next save.
pub fn Ship.note_begun(edit self, bundle: Str) { _ = @state.begun.add(bundle) }

pub fn Ship.retain_begun(edit self, bundles: Set<Text>) {
  @state.begun.retain(name => bundles.has(name))
}

pub fn Ship.retain_received(edit self, checksums: Set<Text>) {
  @state.received.retain((sha256, _) => checksums.has(sha256))
}

pub fn Ship.retain_refused(edit self, sizes: Set<RefusedSize>) {
  @state.refused_sizes.retain(size => sizes.has(size))
}

pub fn Ship.note_refused(edit self, sizes: [RefusedSize]) {
  @state.refused_sizes.extend(sizes)
  @save_state()
}

// To copy the file again would most likely waste as much again, until there's a new index.
pub fn Ship.reject(edit self, path: Str, indexed_at: FileTime) {
  @state.rejected.retain((_, at) => at == indexed_at)
  @state.rejected[path] = indexed_at
  @save_state()
}

pub fn Ship.has_rejected(self, path: Str, indexed_at: FileTime) -> Bool {
  @state.rejected.get(path) == indexed_at
}

// A name is marked before its folder appears, and unmarked after it has gone.
pub fn Ship.mark_shelved(edit self, bundle: Str) {
  _ = @state.shelved.add(bundle)
  @save_with_witness()
}

pub fn Ship.unmark_shelved(edit self, bundle: Str) {
  _ = @state.shelved.swap_remove(bundle)
  @save_state()
}

// Charges bytes to a night, on the disk. Call it before they're read, so that a crash can waste
// some of the allowance but can't overspend it.
pub fn Ship.charge(edit self, night: Date, size: Size, allowance: Size) {
  proved require @state.ledger.spent_on(night) + size <= allowance
  claim @state.ledger.spent_on(night) == (old @state.ledger).spent_on(night) + size
  claim before Ship.save_state(saved) {
    saved.state.ledger.spent_on(night) == (old @state.ledger).spent_on(night) + size
  }

  claim if succeeds { Ship.save_state returned _ }
  claim if succeeds {
    last Witness.save(saved, _) returned _ and identical(saved.ledger, @state.ledger)
  }

  @state.ledger.charge(night, size, allowance)
  @save_with_witness()
}

// The bytes of this file that are still to be copied. It's 0 only if the file is aboard and matches
// its checksum, or is empty. A stored file is read again, as the library's files are links to it.
pub fn Ship.lacking(self, file: Content) -> Size {
  claim if succeeds and result == 0 { file.size == 0 or last content.of returned file }
  claim if succeeds { result <= file.size }

  if file.size == 0 or store.has_whole(@folder, file) { return 0 }
  received = @state.received.get(file.sha256) else return file.size
  partial = @folder.stat(store.partial_path(file)) else return file.size
  if received <= partial.size and received < file.size { file.size - received } else { file.size }
}

// Adds the piece that begins at `at` to a partial file, and stores the file if that completes it.
// The progress is noted in the state, for its next save.
pub fn Ship.receive(edit self, file: Content, at: Size, piece: [u8]) {
  require at + piece.size <= file.size

  // A file is only stored once it has matched its checksum.
  claim before io.Folder.rename(_, _, _, _, _) { last content.of returned file }
  claim if succeeds and at + piece.size == file.size { io.Folder.rename returned _ }

  partial = store.write_piece(@folder, file, at, piece)
  if at + piece.size < file.size {
    @state.received[file.sha256] = at + piece.size
    return
  }

  _ = @state.received.swap_remove(file.sha256)
  store.finish(@folder, file, partial)
}

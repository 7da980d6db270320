// A second record of how far the ship has got, which gives away a state that has been put back to
// an earlier one.
import io
import json { Json }
import ./ledger { Ledger }
import ./records

const witness_path = ".mirror/witness.json"

// What the state had when something was last copied or shown.
pub data Witness { serial: Int, ledger: Ledger }
Witness is Json { is_saved = true }

pub fn read(folder: io.Folder) -> Witness? { records.read<Witness>(folder, witness_path) }

pub fn Witness.save(self, folder: io.Folder) { records.force_save(folder, witness_path, self) }

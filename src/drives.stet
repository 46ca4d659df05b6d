// A travel drive. Each copy on it has the path that it has in the studio, so a cue's relative
// references to shared sounds still work.
import io
import json { Json }
import uuid { Uuid }
import ./branches { records_folder }
import ./ledger { DriveName }
import ./records
import ./refusal { Refusal }

const state_file = "drive.json"

// A drive is known by its label, wherever it's mounted.
pub data Label { studio: Uuid, id: Uuid, name: DriveName }

data State { label: Label }

State is Json { is_saved = true }

// Other runs wait until this is dropped.
pub type Drive { pub readonly top: io.Folder, state: State, lock: io.Lock }

pub fn is_drive(top: io.Folder) -> Bool { records.exist(top, state_file) }

pub fn Drive.open(path: Path) -> Drive {
  top = io.Folder.open_to_edit(path)
  if not is_drive(top) {
    fail Refusal("{top.name} has no label. Is it mounted? `takeaway label` prepares a new drive")
  }

  lock = top.lock()
  state = records.load<State>(top, state_file)
  Drive { top, state, lock }
}

// Gives a drive the label that `choose` returns, which is passed the one that it has.
pub fn write_label<E>(top: io.Folder, choose: fn(Label?) -> Label fails E) {
  _lock = top.lock()
  had: State? = if is_drive(top) { records.load<State>(top, state_file) } else { none }
  label = choose(had?.label)
  top.make_folders(records_folder)
  records.save(top, state_file, State { label })
}

pub fn Drive.label(self) -> Label { @state.label }

pub fn Drive.name(self) -> DriveName { @state.label.name }

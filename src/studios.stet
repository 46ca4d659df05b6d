// The studio's tree, and the records that are kept at its top.
import io
import json { Json }
import uuid { Uuid }
import ./branches { records_folder }
import ./ledger { Ledger }
import ./modes { Modes }
import ./records
import ./refusal { Refusal }

const state_file = "studio.json"

pub data State { id: Uuid, ledger: Ledger, modes: Modes }

State is Json { is_saved = true }

// Other runs wait until this is dropped. A command opens the studio before any drive.
pub type Studio { pub readonly top: io.Folder, pub state: State, lock: io.Lock }

pub fn is_studio(top: io.Folder) -> Bool { records.exist(top, state_file) }

// A folder that is a studio already keeps its records.
pub fn create(top: io.Folder) {
  _lock = top.lock()
  top.make_folders(records_folder)
  state = if is_studio(top) {
    records.load<State>(top, state_file)
  } else {
    State { id: uuid.v4(Random.bytes(16)), ledger: Ledger.new(), modes: Modes.new() }
  }

  records.save(top, state_file, state)
}

// Opens a studio, and finishes or undoes whatever an interrupted run left there.
pub fn Studio.open(path: Path) -> Studio {
  top = io.Folder.open_to_edit(path)
  if not is_studio(top) {
    fail Refusal("{top.name} isn't a studio. `takeaway init` makes one")
  }

  lock = top.lock()
  state = records.load<State>(top, state_file)
  var studio = Studio { top, state, lock }
  studio.settle()
  studio
}

pub fn Studio.save(self) { records.save(@top, state_file, @state) }

// Makes the files agree with the saved state. It can be stopped anywhere and run again.
pub fn Studio.settle(edit self) {
  if not @state.modes.any_to_restore(@state.ledger) { return }
  @state.modes.restore(@top, @state.ledger)
  @save()
}

// After a failure, goes by what was really saved. If this fails too, the next run does it.
pub fn Studio.recover(edit self) {
  {
    @state = records.load<State>(@top, state_file)
    @settle()
  } catch _ {
    Log.line("takeaway: the next command will finish tidying the studio")
  }
}

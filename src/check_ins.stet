// What has been checked in of one loan. Only the studio keeps this, under the loan's id, so it's
// right wherever the copy is passed and whenever a drive is pulled.
import json { Json }
import uuid { Uuid }
import ./contents { Content, Tree }
import ./drives { Parcel }
import ./merge { Step }

pub const missing_work = "some work went missing on its way home. Check it in again"

// A check-in that's under way. It's recorded once its delivery has been made.
pub data CheckIn { loan: Uuid, lent_folder: Text }

pub CheckIn is Json

pub type CheckIns {
  // What the drive held at each path that has changed. It's none for a deletion.
  pub readonly changes: Map<Text, Content?> = Map(),
}

pub CheckIns is Json

pub fn CheckIns.new() -> CheckIns { CheckIns {} }

// What the copy held when each path was last checked in, or else when it was lent.
pub fn CheckIns.baseline(self, parcel: Parcel) -> Tree {
  if @changes.is_empty() { return parcel.lent }
  var tree: Tree = Map()
  for path in (parcel.lent.keys() + @changes.keys()).sorted() {
    held = if @changes.has(path) { @changes[path] } else { parcel.lent.get(path) }
    if held is some(content) { tree[path] = content }
  }

  tree
}

pub fn CheckIns.record(edit self, step: Step) { @changes[step.path] = step.to }

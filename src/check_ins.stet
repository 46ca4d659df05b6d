// What has been checked in of one loan. The studio keeps this, under the loan's id, so it's right
// wherever the copy is passed and whenever a drive is pulled.
import io
import json { Json }
import time { Date }
import uuid { Uuid }
import ./branches { is_within }
import ./contents { Content, Tree }
import ./drives { Parcel }
import ./merge { Step }
import ./trees

// A check-in that's under way. It's recorded once its delivery has been made.
pub data CheckIn {
  loan: Uuid,
  lent_folder: Text,
  date: Date,
  stamp: Uuid? = none,  // if the drive could save it
}

pub CheckIn is Json

pub type CheckIns {
  pub last_whole: Date? = none,  // when all of the loan was last checked in at once
  pub stamp: Uuid? = none,       // of the last check-in that changed anything and had one

  // What the drive held at each path that has changed. It's none for a deletion.
  pub readonly changes: Map<Text, Content?> = Map(),

  // The changes that didn't come home, with what the studio had there before it changed too.
  pub readonly conflicts: Map<Text, Content?> = Map(),
}
  claim every path, _ in @conflicts { @changes.has(path) }

pub CheckIns is Json

pub fn CheckIns.new() -> CheckIns { CheckIns {} }

// Such a copy's work can't be measured, since all that it missed would seem to have been undone.
pub fn CheckIns.were_missed_by(self, parcel: Parcel) -> Bool {
  @stamp is some(stamp) and not parcel.has_stamp(stamp)
}

// What the copy held at `path` when that was last checked in, or else when it was lent.
pub fn CheckIns.held_at(self, parcel: Parcel, path: Str) -> Content? {
  claim if not @changes.has(path) { result == parcel.lent.get(path) }
  claim if @changes.has(path) and every part in parcel.gone { not is_within(path, part) } {
    result == @changes[path]
  }

  is_checked_in = @changes.has(path) and not parcel.gone.any(part => is_within(path, part))
  if is_checked_in { @changes[path] } else { parcel.lent.get(path) }
}

// The same for all of `folder`. This is what the copy's new work is measured from.
pub fn CheckIns.baseline(self, parcel: Parcel, folder: Str) -> Tree {
  claim every path: Text {
    result.get(path) == if is_within(path, folder) { @held_at(parcel, path) } else { none }
  }

  var paths = (parcel.lent.keys() + @changes.keys()).filter(path => is_within(path, folder))
  paths.sort()
  prove every path: Text {
    paths.has(path) == (is_within(path, folder) and (parcel.lent.has(path) or @changes.has(path)))
  }

  var tree: Tree = Map()
  for at, path in paths {
    invariant every done: Text {
      tree.get(done) == if paths[..at].has(done) { @held_at(parcel, done) } else { none }
    }

    if @held_at(parcel, path) is some(content) { tree[path] = content }
  }

  tree
}

pub fn CheckIns.record(edit self, step: Step, has_arrived: Bool) {
  @changes[step.path] = step.to
  if has_arrived {
    @conflicts.swap_remove(step.path)
  } else if not @conflicts.has(step.path) {
    @conflicts[step.path] = step.from
  }
}

// If the studio has undone its side of a conflict, the drive's next change there has to start from
// what the studio has again. `found` is what the drive holds now in `folder`.
pub fn CheckIns.without_undone(self, studio: io.Folder, folder: Str, found: Tree) -> CheckIns {
  // This neither hides a change on the drive nor invents one.
  claim if succeeds {
    every path: Text {
      result.changes.has(path) == @changes.has(path)
        and if @changes.has(path) and result.changes[path] != @changes[path] {
          found.get(path) != @changes[path]
            and found.get(path) != result.changes[path]
            and @conflicts.has(path)
            and result.changes[path] == @conflicts[path]
        }
    }
  }

  var changes = copy @changes
  for path, before in @conflicts {
    now = found.get(path)
    is_new = is_within(path, folder) and now != @changes[path] and now != before
    if is_new and trees.content_at(studio, path) == before { changes[path] = before }
  }

  CheckIns { ..self, changes }
}

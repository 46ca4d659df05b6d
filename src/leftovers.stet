// Folders that are safe elsewhere, but couldn't be removed from their drive. The drive keeps its
// own record of each, so that it can be set aside, and tried again by every command.
import io
import uuid { Uuid }
import ./branches { is_within }
import ./contents { Tree }
import ./refusal { Refusal }
import ./trees

pub data Leftover {
  parcel: Uuid?,  // none for a new folder
  folder: Text,
  delivered: Tree,
  passed_to: Text?,  // none if it went home
  obstacle: Text,
}

pub fn Leftover.notice(self, drive: Str) -> Text {
  place: Text = if @passed_to is some(receiver) { "was passed to {receiver}" } else { "is home" }
  "{@folder} {place}, but couldn't be removed from {drive}: {@obstacle}"
}

pub fn change_notice(folder: Str, drive: Str, is_new: Bool, is_passed: Bool) -> Text {
  if is_passed {
    return "{folder} changed on {drive} after it was passed on. Return it for review"
  }

  remedy: Str = if is_new { "a new name and a return" } else { "another return" }
  "{folder} changed on {drive} after it came home, and needs {remedy}"
}

// Whether all of `tree` was delivered, either now or before it was left over.
pub spec fn is_safe(tree: Tree, delivered: Tree, leftovers: [Leftover]) -> Bool {
  every path, content in tree {
    delivered.get(path) == content
      or any leftover in leftovers { leftover.delivered.get(path) == content }
  }
}

// A reel is delivered without the leftovers inside it, but they go when it does.
pub fn with_leftovers(delivered: Tree, folder: Str, leftovers: [Leftover]) -> Tree {
  claim is_safe(result, delivered, leftovers)

  var tree = copy delivered
  for leftover in leftovers {
    if not is_within(leftover.folder, folder) { continue }
    for path, content in leftover.delivered { tree[path] = content }
  }

  tree
}

pub type Removal = removed | changed | changed_meanwhile | stuck(obstacle: Text)

// Removes a folder durably, unless something in it isn't in `expected`. The empty folders above it
// go too, unless it `is_part` of a copy.
pub fn remove_folder(top: io.Folder, folder: Str, expected: Tree, is_part: Bool) -> Removal {
  claim succeeds

  {
    if not trees.remove_if_unchanged(top, folder, expected) { return :changed }
    if not is_part { remove_empty_ancestors(top, folder) }
    trees.sync_ancestors(top, folder)
  } catch failure {
    return match failure {
      io.Error { reason: :changed | :not_empty, .. } => :changed_meanwhile
      io.Error(error) => :stuck(error.unquoted())
      Refusal(refusal) => :stuck(refusal.message)
    }
  }

  :removed
}

fn remove_empty_ancestors(top: io.Folder, folder: Str) {
  for above in branches.ancestors(folder) {
    _ = top.remove_folder_if_empty(above, durable: false) catch error {
      // One that can't be removed is no reason to hold up the return.
      if error.reason is :denied | :busy | :not_folder { return }
      fail error
    }
  }
}

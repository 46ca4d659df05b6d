// Folders that are safe elsewhere, but couldn't be removed from their drive. The drive keeps its
// own record of each, so that it can be set aside, and tried again by every command.
part of drives

data Leftover {
  parcel: Uuid?,  // an Origin, as it's saved
  folder: Text,
  delivered: Tree,
  passed_to: Text?,  // none if it went home
  obstacle: Text,
}

fn Drive.leftovers(self) -> [Leftover] { @state.leftovers else [] }

fn Drive.set_leftovers(edit self, take leftovers: List<Leftover>) {
  @state.leftovers = if leftovers.is_empty() { none } else { leftovers }
}

pub fn Drive.leftover_folders(self) -> List<Text> { @leftovers().map(leftover => leftover.folder) }

pub fn Drive.is_left_over(self, path: Str) -> Bool {
  @leftovers().any(leftover => is_within(path, leftover.folder))
}

pub fn Drive.has_leftovers(self) -> Bool { not @leftovers().is_empty() }

pub fn Drive.overlaps_leftover(self, folder: Str) -> Bool {
  @leftovers().any(leftover => overlap(leftover.folder, folder))
}

// Whether an earlier try at removing just this folder has left it over.
fn Drive.is_stuck(self, folder: Str) -> Bool {
  @leftovers().any(leftover => leftover.folder == folder)
}

fn Drive.leftovers_outside(self, folder: Str) -> List<Leftover> {
  @leftovers().filter(leftover => not is_within(leftover.folder, folder))
}

// What a copy holds in `folder`. A reel may have a cue's leftovers in it, which are no part of it
// any more, so these three are the only ways to read one.
pub fn Drive.scan(self, folder: Str) -> Tree { trees.scan(@top, folder, @leftover_folders()) }

pub fn Drive.refuse_if_in_use(self, folder: Str) {
  trees.refuse_if_in_use(@top, folder, @leftover_folders())
}

// Makes a hidden copy of another drive's parcel, and returns what it holds.
pub fn Drive.stage_passed(self, batch: Uuid, giver: Drive, parcel: Parcel) -> Tree {
  @stage(batch, giver.top, parcel.folder, parcel.role, Map(), skipped: giver.leftover_folders())
}

// Notices the leftovers that have been deleted or edited, and removes any that can be by now.
fn Drive.clear_leftovers(edit self) {
  claim before Drive.clear(_, departure) {
    any leftover in (old self).leftovers() {
      leftover.parcel == departure.origin.parcel_id()
        and leftover.folder == departure.folder
        and identical(leftover.delivered, departure.delivered)
    }
  }

  for leftover in copy @leftovers() {
    _ = @clear(Departure {
      origin: Origin(leftover.parcel),
      folder: leftover.folder,
      delivered: leftover.delivered,
      passed_to: leftover.passed_to,
    })
  }
}

// Whether all of `tree` was delivered, either now or before it was left over.
spec fn is_safe(tree: Tree, delivered: Tree, leftovers: [Leftover]) -> Bool {
  every path, content in tree {
    delivered.get(path) == content
      or any leftover in leftovers { leftover.delivered.get(path) == content }
  }
}

// A reel is delivered without the leftovers inside it, but they go when it does.
fn with_leftovers(delivered: Tree, folder: Str, leftovers: [Leftover]) -> Tree {
  claim is_safe(result, delivered, leftovers)

  var tree = copy delivered
  for leftover in leftovers {
    if not is_within(leftover.folder, folder) { continue }
    for path, content in leftover.delivered { tree[path] = content }
  }

  tree
}

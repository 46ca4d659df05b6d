// Makes originals read-only, and remembers their modes until they're restored.
import file_details
import io
import json { Json }
import unix { Metadata }
import ./branches { is_within }
import ./ledger { Ledger }
import ./refusal { Refusal }
import ./trees

pub type Mode = Int where 0 <= it <= 0o7777

pub fn read_only(mode: Mode) -> Mode {
  claim (result & 0o222) == 0 and (result | 0o222) == (mode | 0o222)

  mode & 0o7555
}

// Closes `mode` to the group unless `readers` has the group's read bit, and likewise to others.
pub fn only_for(mode: Mode, readers: Mode) -> Mode {
  claim (result & 0o070) == if (readers & 0o040) == 0 { 0 } else { mode & 0o070 }
  claim (result & 0o007) == if (readers & 0o004) == 0 { 0 } else { mode & 0o007 }
  claim (result & 0o7700) == (mode & 0o7700)

  read_bits = readers & 0o044
  mode & (0o7700 | read_bits | (read_bits >> 1) | (read_bits >> 2))
}

// A file's read bits for `group` and for others. Any group but its own also counts among the
// others.
pub fn readers_of(details: Metadata, group: Int) -> Mode {
  if details.group == group or (details.mode & 0o004) != 0 { details.mode & 0o044 } else { 0 }
}

data Original { mode: Mode, is_folder: Bool, inode: Int }

pub type Modes {
  originals: Map<Text, Original> = Map(),
  deleted: Map<Text, Mode> = Map(),  // by check-ins. These still say who may read their paths
  moved: List<(Text, Int)> = [],  // the old paths and inodes of folders that a check-in found gone
  closing: Map<Text, Mode> = Map(),  // the read-only modes that a check-in has yet to set
}

pub Modes is Json

pub fn Modes.new() -> Modes { Modes {} }

// Notes the modes in a folder. Save them before calling `make_read_only`.
pub fn Modes.remember(edit self, top: io.Folder, folder: Str) {
  found = trees.survey(top, folder).filter(((_, details)) => has_mode(details))
  @refuse_renamed(top, folder, found)
  @add_originals(top, found)
}

fn Modes.add_originals(edit self, top: io.Folder, found: [(Text, Metadata)]) {
  held = if any_hard_links(found) { @modes_by_file(top, _ => true) } else { Map() }
  for (path, details) in found {
    // A file's names share one mode, so another loan may have made it read-only already.
    mode = held.get((details.device, details.inode)) else details.mode
    @originals[path] = Original { mode, is_folder: details.kind is :folder, inode: details.inode }
  }
}

// A folder that's out can still be renamed and made writable, so it's known by its inode alone.
// `found` is the survey of `folder`.
pub fn Modes.refuse_renamed(self, top: io.Folder, folder: Str, found: [(Text, Metadata)]) {
  var overlapping = found.filter(((_, details)) => details.kind is :folder)
  for above in branches.ancestors(folder) {
    overlapping.push((above, trees.details_of(top, above)))
  }

  by_inode = overlapping.group_by(((_, details)) => details.inode)
  var out = copy @moved
  for path, original in @originals {
    if original.is_folder { out.push((path, original.inode)) }
  }

  for (old_path, inode) in out {
    suspects = by_inode.get(inode) else continue
    for (new_path, details) in suspects {
      if new_path == old_path { continue }
      is_on_another_disk = trees.find(top, old_path) is some(lent)
        and lent.inode == inode
        and lent.device != details.device
      if not is_on_another_disk {
        fail Refusal("{new_path} is already out under its old name, {old_path}")
      }
    }
  }
}

pub fn Modes.make_read_only(self, top: io.Folder, folder: Str) {
  claim if succeeds {
    last trees.survey(top, folder) returned found
      and every (_, details) in found { not has_mode(details) or (details.mode & 0o222) == 0 }
  }

  for path, original in @originals {
    if is_within(path, folder) { set_mode(top, path, read_only(original.mode)) }
  }

  for (path, details) in trees.survey(top, folder) {
    if not has_mode(details) { continue }

    // Someone may have added a file before its folder was closed.
    if not @originals.has(path) { fail top.error(path, :changed) }
    if (details.mode & 0o222) != 0 {
      fail Refusal("{top.name_of(path)} can't be made read-only. Does its disk keep modes?")
    }
  }

  top.sync_tree(folder)
}

// Call this before a check-in changes `path`. A folder that someone has moved from there stays out.
pub fn Modes.note_if_moved(edit self, top: io.Folder, path: Str) {
  original = @originals.get(path) else return
  if original.is_folder and trees.find(top, path)?.inode != original.inode {
    @moved.push_unique((path, original.inode))
  }
}

// For an original that a check-in has deleted. The disk may give its inode to anything now.
pub fn Modes.forget(edit self, path: Str) {
  original = @originals.swap_remove(path) else return
  @deleted[path] = original.mode
}

// Makes originals of whatever a check-in has left at `paths`. Those that have `arrived` hold the
// drive's work, and the rest the studio's. Save before calling `close_adopted`.
pub fn Modes.adopt(edit self, top: io.Folder, paths: [Text], arrived: Set<Text>) {
  var added = List<(Text, Metadata)>()
  for path in paths {
    details = trees.find(top, path) else continue
    if not has_mode(details) { continue }
    if edit @originals.get(path) is some(original)
        and original.is_folder == (details.kind is :folder) {
      original.inode = details.inode
      @closing[path] = read_only(if arrived.has(path) { original.mode } else { details.mode })
    } else {
      @forget(path)
      added.push((path, details))
      @closing[path] = read_only(details.mode)
    }
  }

  @add_originals(top, added)
}

pub fn Modes.any_to_close(self) -> Bool { not @closing.is_empty() }

// Makes what was adopted read-only, durably.
pub fn Modes.close_adopted(edit self, top: io.Folder) {
  paths = @find_all(top, path => @closing.has(path)).map(((path, _)) => path)
  for path in paths {
    // Someone else's file may have been forced into the cue, and mustn't hold up every command.
    set_mode(top, path, @closing[path]) catch io.Error { reason: :denied, .. } {
      Log.line("takeaway: {path} is someone else's, so it can't be made read-only")
    }
  }

  top.sync_all(paths)
  @closing = Map()
}

pub fn Modes.original_of(self, path: Str) -> Mode? { @originals.get(path)?.mode }

// Who can read what the studio has at `path`, and could when it was lent. If there's no original,
// nobody is left out.
pub fn Modes.readers_at(self, top: io.Folder, path: Str, group: Int) -> Mode {
  found = trees.find(top, path) catch io.Error { reason: :denied, .. } { return 0 }
  when_lent = (@original_of(path) else 0o044) & (@deleted.get(path) else 0o044)
  if found is some(details) { when_lent & readers_of(details, group) } else { when_lent }
}

pub fn Modes.by_path(self) -> Map<Text, Int> {
  Map.of_pairs(@originals.map((path, original) => (path, Int(original.mode))))
}

pub fn Modes.any_to_set(self, ledger: Ledger) -> Bool {
  @any_to_close() or @originals.any((path, _) => not ledger.is_out(path))
}

// Restores the mode of all that's no longer out, durably, and then forgets it.
pub fn Modes.restore(edit self, top: io.Folder, ledger: Ledger) {
  home = @find_all(top, path => not ledger.is_out(path))
  @restore_each(top, home, path => ledger.is_out(path))
  paths = Set.of(home.map(((path, _)) => path))
  for (path, details) in home {
    if details.kind is :folder and not paths.has(branches.parent(path)) { top.sync_tree(path) }
  }

  @originals.retain((path, _) => ledger.is_out(path))
  @deleted.retain((path, _) => ledger.is_out(path))
  @moved.retain(((path, _)) => ledger.is_out(path))
}

// Call this before replacing or deleting originals, or their other names would stay read-only.
pub fn Modes.restore_hard_links(self, top: io.Folder, ledger: Ledger, changing: Set<Text>) {
  home = @find_all(top, path => changing.has(path) or not ledger.is_out(path))
  linked = home.filter(((_, details)) => is_hard_linked(details))
  @restore_each(top, linked, path => not changing.has(path) and ledger.is_out(path))
  top.sync_all(linked.map(((path, _)) => path))
}

fn Modes.restore_each(self, top: io.Folder, home: [(Text, Metadata)], stays_out: fn(Str) -> Bool) {
  held = if any_hard_links(home) { @modes_by_file(top, stays_out) } else { Map() }
  for (path, details) in home {
    original = @originals.get(path) else panic("only remembered paths are restored")
    if not held.has((details.device, details.inode)) { set_mode(top, path, original.mode) }
  }
}

// Looks up the chosen originals, apart from any that have gone or become another kind of thing.
fn Modes.find_all(self, top: io.Folder, is_chosen: fn(Str) -> Bool) -> List<(Text, Metadata)> {
  var found = List<(Text, Metadata)>()
  for path, original in @originals {
    if not is_chosen(path) { continue }
    details = trees.find(top, path) else continue
    if has_mode(details) and (details.kind is :folder) == original.is_folder {
      found.push((path, details))
    }
  }

  found
}

// The original modes of the chosen paths, by device and inode.
fn Modes.modes_by_file(self, top: io.Folder, is_chosen: fn(Str) -> Bool) -> Map<(Int, Int), Mode> {
  Map.of(@find_all(top, is_chosen), ((path, details)) => {
    original = @originals.get(path) else panic("only remembered paths are found")
    ((details.device, details.inode), original.mode)
  })
}

fn has_mode(details: Metadata) -> Bool { details.kind is :file | :folder }

fn is_hard_linked(details: Metadata) -> Bool { details.kind is :file and details.links > 1 }

fn any_hard_links(found: [(Text, Metadata)]) -> Bool {
  found.any(((_, details)) => is_hard_linked(details))
}

// Only an owner may set a mode, so one that's right already is left alone.
pub fn set_mode(top: io.Folder, path: Str, mode: Mode) {
  if trees.details_of(top, path).mode != mode { file_details.set_metadata(top, path, mode) }
}

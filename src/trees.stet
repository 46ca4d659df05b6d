// Reads and copies trees of files. No link is ever followed.
import file_details
import io
import sha256 { Sha256 }
import system
import unix { FileControl, Metadata, Process }
import ./branches
import ./contents { Content, Tree }
import ./refusal { Refusal }

// Lists `folder` and all that's below it, sorted by path. It's empty if `folder` is missing.
// Here and below, a `skipped` folder is left out with all that it holds.
pub fn survey(top: io.Folder, folder: Str, skipped: [Text] = []) -> List<(Text, Metadata)> {
  if not top.exists(folder) { return [] }

  // `Folder.walk` passes over a name that it can't look up, which would then count as a deletion.
  var found = List<(Text, Metadata)>(), waiting: List<Text> = [folder]
  while waiting.pop() is some(path) {
    if skipped.has(path) { continue }
    details = details_of(top, path)
    if details.kind is :folder {
      for name in top.list_names(path) { waiting.push("{path}/{name}") }
    }

    found.push((path, details))
  }

  found.sort_by(((path, _)) => path[..])
  found
}

pub fn details_of(top: io.Folder, path: Str) -> Metadata {
  file_details.metadata_in(top, path) else fail top.error(path, :missing)
}

// Returns none if nothing is there, or if it could only be reached through a link.
pub fn find(top: io.Folder, path: Str) -> Metadata? {
  file_details.metadata_in(top, path) catch io.Error { reason: :link, .. } { none }
}

pub fn is_folder(top: io.Folder, path: Str) -> Bool { find(top, path)?.kind == :folder }

// For a name that was typed. On a disk that ignores case, one folder answers to many spellings.
pub fn is_folder_as_spelled(top: io.Folder, path: Str) -> Bool {
  if not is_folder(top, path) { return false }
  var above = ""
  for name in path.split('/') {
    if not top.list_names(above).has(name) { return false }
    above = branches.join(above, name)
  }

  true
}

// Whether `path` is `folder` or lies below it, however the two are spelled.
pub fn lies_in(top: io.Folder, path: Str, folder: Str) -> Bool {
  outer = find(top, folder) else return false
  ([path] + branches.ancestors(path)).any(
    above => find(top, above) is some(details)
      and (details.device, details.inode) == (outer.device, outer.inode)
  )
}

// Returns `path` if it's a folder, and otherwise the nearest folder above it, which may be the top.
pub fn nearest_folder(top: io.Folder, path: Str) -> Text {
  var nearest = path
  while not nearest.is_empty() and not is_folder(top, nearest) {
    nearest = branches.parent(nearest)
  }

  nearest
}

// Whether this user may make a name in `folder`, as far as the system can say.
pub fn may_add_to(top: io.Folder, folder: Str) -> Bool {
  if not folder.is_empty() { return may_add_to(top.subfolder(folder), "") }
  FileControl.check_write_access_in(top.handle, [], false) is not :failed(:denied | :read_only)
}

pub fn content_at(top: io.Folder, path: Str) -> Content? {
  details = file_details.metadata_in(top, path) catch io.Error { reason: :link, .. } {
    return :other
  }

  read_content(top, path, (try details).kind)
}

fn read_content(top: io.Folder, path: Str, kind: system.FileKind) -> Content {
  match kind {
    :folder => :folder
    :file => read_file(top.open(path), _ => {})
    :link => :link(link_target(top, path))
    else => :other
  }
}

fn read_file(file: io.File, each_chunk: fn([u8]) fails io.Error) -> Content {
  var hash = Sha256.new()
  file.fail_if_changed(() => file.read_with(chunk => {
    hash.add(chunk)
    each_chunk(chunk)
  }))

  :file(hash.digest())
}

fn link_target(top: io.Folder, path: Str) -> Text {
  system.decode_file_name(file_details.link_target_in(top, path))
}

pub fn scan(top: io.Folder, folder: Str, skipped: [Text] = []) -> Tree {
  var tree: Tree = Map()
  for (path, details) in survey(top, folder, skipped) {
    tree[path] = read_content(top, path, details.kind)
  }

  tree
}

// A program that has a file open can go on writing to it, whatever its mode is.
pub fn refuse_if_in_use(top: io.Folder, folder: Str, skipped: [Text] = []) {
  for (path, details) in survey(top, folder, skipped) { refuse_if_open(top, path, details) }
}

fn refuse_if_open(top: io.Folder, path: Str, details: Metadata) {
  if details.kind is :file and top.is_open_for_writing(path) == true {
    fail Refusal("{top.name_of(path)} is open for writing. Close it first")
  }
}

// Where `path` goes when `folder`, which it's within, is put at `destination`.
pub fn relocated(path: Str, folder: Str, destination: Str) -> Text {
  "{destination}{path[folder.size..]}"
}

// Copies a folder to a free name, durably, and returns what it wrote. Whoever may use it may use
// the copy, going by `old_modes` for what has been made read-only.
pub fn copy_tree(
  from: io.Folder,
  folder: Str,
  to: io.Folder,
  destination: Str,
  is_read_only: Bool,
  old_modes: Map<Text, Int> = Map(),
  skipped: [Text] = [],
) -> Tree {
  claim if succeeds {
    after copy_entry returned _ { io.Folder.sync_tree(to, destination) returned _ }
  }

  var tree: Tree = Map()
  for (path, details) in survey(from, folder, skipped) {
    usual = old_modes.get(path) else details.mode
    mode = if details.kind is :folder {
      (usual & 0o7777) | 0o700  // Its setgid bit decides which group new work gets.
    } else if is_read_only {
      (usual & 0o555) | 0o400
    } else {
      (usual & 0o777) | 0o600
    }

    at = relocated(path, folder, destination)
    tree[path] = copy_entry(from, path, to, at, mode)

    // The group comes first, since only one of its members can set a folder's setgid bit.
    give_away(to, at, details.user, details.group)
    if details.kind is not :link { if_allowed(() => file_details.set_metadata(to, at, mode)) }
  }

  to.sync_tree(destination)
  tree
}

// Only root can give a file away, and only a member of a group can give it to that group.
pub fn give_away(top: io.Folder, path: Str, user: Int, group: Int) {
  owner: Int? = if Process.user() == 0 { user } else { none }
  if_allowed(() => file_details.set_metadata(top, path, user: owner, group: group))
}

// Many travel drives can't keep owners or modes at all, and a network disk may not know an owner.
fn if_allowed(change: fn() fails io.Error) {
  change() catch io.Error { reason: :denied | :unsupported | :invalid, .. } {}
}

// Copies a file, a link, or a folder without its contents, and doesn't sync it. A file keeps its
// time. With `replacing`, it gets that file's owner and permissions in place of `mode`.
pub fn copy_entry(
  from: io.Folder,
  path: Str,
  to: io.Folder,
  at: Str,
  mode: Int,
  replacing: Str? = none,
) -> Content {
  details = details_of(from, path)
  match details.kind {
    :folder => {
      // A drive that ignores case would otherwise merge two folders into one.
      if to.exists(at) { fail to.error(at, :exists) }

      // A parent that someone has just renamed mustn't be made again.
      to.with_parent(at, (parent, name) => parent.make_folders(name, mode & 0o777, durable: false))
      :folder
    }
    :file => {
      target = to.create_new(at, replacing, mode & 0o777)
      content = read_file(from.open(path), chunk => target.add(chunk))
      file_details.set_metadata(target, modified: details.modified)
      target.close()
      content
    }
    :link => {
      target = link_target(from, path)
      make_link(to, at, target)
      :link(target)
    }
    else => fail uncopyable(from, path)
  }
}

pub fn uncopyable(top: io.Folder, path: Str) -> Refusal {
  Refusal("{top.name_of(path)} is a pipe, a socket or a device, and can't be copied")
}

// A cue may link to a sample library anywhere, so the target is kept exactly as it is.
fn make_link(top: io.Folder, path: Str, target: Str) {
  top.with_parent(path, (parent, name) => {
    outcome = FileControl.any_link_in(
      system.raw_name_bytes(target),
      parent.handle,
      system.raw_name_bytes(name),
    )
    if outcome is :failed(reason) { fail reason }
  })
}

// Makes every name on the way to `path` durable, even one that a killed run made.
pub fn sync_ancestors(top: io.Folder, path: Str) {
  for above in branches.ancestors(path) { top.sync(above) }
  top.sync()
}

// Removes a folder, unless something in it isn't in `expected`. It doesn't sync.
pub fn remove_if_unchanged(top: io.Folder, folder: Str, expected: Tree) -> Bool {
  claim before io.Folder.remove(_, removed, _) {
    any read_content(_, path, _) returned content {
      path == removed and expected.get(path) == content
    }
  }

  found = survey(top, folder)
  for (path, details) in found {
    if expected.get(path) != read_content(top, path, details.kind) { return false }
  }

  refuse_if_in_use(top, folder)
  if found.is_empty() { return true }
  parent = branches.parent(folder)
  above = details_of(top, parent)
  is_parent_closed = is_closed_folder(above)
  if is_parent_closed { file_details.set_metadata(top, parent, above.mode | 0o200) }
  remove_all(top, found) catch failure {
    if is_parent_closed { file_details.set_metadata(top, parent, above.mode) }
    fail failure
  }

  if is_parent_closed { file_details.set_metadata(top, parent, above.mode) }
  true
}

fn remove_all(top: io.Folder, found: [(Text, Metadata)]) {
  for (path, details) in found {
    if is_closed_folder(details) { file_details.set_metadata(top, path, details.mode | 0o200) }
  }

  for (path, details) in reverse found {
    refuse_if_open(top, path, details)
    now = details_of(top, path)
    if now.kind is not :folder and not is_untouched(details, now) { fail top.error(path, :changed) }
    top.remove(path, durable: false)
  }
}

fn is_untouched(before: Metadata, now: Metadata) -> Bool {
  // `changed` can't be put back as `modified` can, but it also moves when a hard link is removed.
  (now.inode, now.size, now.modified) == (before.inode, before.size, before.modified)
    and (now.changed == before.changed or now.links < before.links)
}

// Whether it's a folder in which its owner can't add or remove a name.
pub fn is_closed_folder(details: Metadata) -> Bool {
  details.kind is :folder and (details.mode & 0o200) == 0
}

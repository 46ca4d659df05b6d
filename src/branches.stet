// Paths in a studio's tree. They're relative to its top, and are the same on a drive.

// The folder at the top of a studio or a drive that holds the program's records.
pub const records_folder: Literal = ".takeaway"

// A folder that can be lent. It has only one spelling, so that two can be compared as text.
pub type Branch = Text where is_branch(it)

fn is_branch(path: Str) -> Bool {
  path.split('/').all(name => name is not "" | "." | ".." and not name.starts_with(records_folder))
}

// Reads a folder as a person types it, with or without `./` and extra slashes.
pub fn parse(typed: Str) -> Branch? {
  if typed.starts_with("/") { return none }
  Branch.of(typed.split('/').filter(name => name is not "" | ".").join("/"))
}

// Whether `path` is `folder` or lies below it.
pub fn is_within(path: Str, folder: Str) -> Bool {
  claim result == (path == folder or path.bytes.starts_with(folder.bytes + ['/']))

  path.starts_with(folder) and (path.size == folder.size or path[folder.size] == '/')
}

pub fn overlap(first: Str, second: Str) -> Bool {
  // Folders only overlap if they really have a path in common.
  claim if result {
    [first, second].any(path => is_within(path, first) and is_within(path, second))
  }

  is_within(first, second) or is_within(second, first)
}

// Folders that don't overlap have no file in common.
pub proof fn shared_path_means_overlap(path: Str, first: Str, second: Str) {
  claim if is_within(path, first) and is_within(path, second) { overlap(first, second) }
}

// Returns "" for a name at the top.
pub fn parent(path: Str) -> Str {
  (before, name) = path.cut_last('/')
  if name is none { "" } else { before }
}

pub fn join(folder: Str, name: Str) -> Text {
  if folder.is_empty() { name } else { "{folder}/{name}" }
}

// The folders above `path`, nearest first, without the top.
pub fn ancestors(path: Str) -> List<Str> {
  var above = List<Str>(), folder = parent(path)
  while not folder.is_empty() {
    above.push(folder)
    folder = parent(folder)
  }

  above
}

pub fn last_name(path: Str) -> Str { path.cut_last('/').1 else path }

// Finds what's on a drive outside its copies, which someone might wrongly think has come home too.
import io
import ./branches { is_within }
import ./drives { Drive }
import ./output { say }
import ./trees

pub fn report(paths: [Text], drive: Drive) {
  for path in paths {
    say("{path} isn't in any lent folder, and stays on {drive.name()}")
  }
}

// What was made next to `folders` or the folders above them. The top of the drive only counts
// `with_top`, and then only if one of `folders` is right there.
pub fn beside(folders: [Text], drive: Drive, with_top: Bool) -> List<Text> {
  var parents = parents_of(folders)
  if with_top and folders.any(folder => not folder.has('/')) { parents.add("") }
  copies = copies_on(drive)
  var strays = List<Text>()
  for parent in parents {
    if not trees.is_folder(drive.top, parent) { continue }
    for name in drive.top.list_names(parent) {
      path = branches.join(parent, name)
      if parents.has(path) or copies.any(folder => branches.overlap(folder, path)) { continue }
      if not is_clutter(drive.top, path) { strays.push(path) }
    }
  }

  strays
}

// All of it, with each new folder under the outermost name that a return would take.
pub fn everywhere(returned: [Text], drive: Drive, studio: io.Folder) -> List<Text> {
  search = Search {
    drive: drive.top,
    studio,
    copies: copies_on(drive),
    parents: parents_of(returned),
  }

  search.strays_in("").map(stray => stray.path)
}

data Search {
  drive: read io.Folder,
  studio: read io.Folder,
  copies: List<Text>,
  parents: Set<Text>,  // of what has just been returned
}

// A folder is `known` if the studio has it too, so that it can't come home under its own name.
type Kind = file | new_folder | known_folder

data Stray { path: Text, kind: Kind }

fn Search.strays_in(self, folder: Str) -> List<Stray> {
  var strays = List<Stray>()
  for name in @drive.list_names(folder) {
    path = branches.join(folder, name)
    if @copies.has(path) or (is_clutter(@drive, path) and not @leads_to_copy(path)) { continue }
    if trees.is_folder(@drive, path) {
      strays.append(@strays_for(path) catch io.Error { reason: :denied, .. } {
        [Stray { path, kind: :new_folder }]
      })
    } else {
      strays.push(Stray { path, kind: :file })
    }
  }

  strays
}

// The folder itself, or else what's in it.
fn Search.strays_for(self, folder: Str) -> List<Stray> {
  if @leads_to_copy(folder) { return @strays_in(folder) }
  if not trees.is_folder(@studio, folder) { return [Stray { path: folder, kind: :new_folder }] }

  inside = @strays_in(folder)
  if inside.any(stray => stray.kind is :new_folder) { return inside }

  // None of it can come home as it is, so one line will do for each cue.
  is_cue = @parents.has(branches.parent(folder)) or inside.any(stray => stray.kind is :file)
  if is_cue { [Stray { path: folder, kind: :known_folder }] } else { inside }
}

fn Search.leads_to_copy(self, path: Str) -> Bool {
  @parents.has(path) or @copies.any(folder => is_within(folder, path))
}

fn parents_of(folders: [Text]) -> Set<Text> {
  Set.of(folders.flat_map(folder => branches.ancestors(folder).map(above => copy above)))
}

fn copies_on(drive: Drive) -> List<Text> {
  var folders = drive.leftover_folders()
  for parcel in drive.carried() { folders.push(parcel.folder) }
  folders
}

// The top of a drive also has the system's things, and papers that travel with it.
fn is_clutter(top: io.Folder, path: Str) -> Bool {
  not path.has('/')
    and (path.starts_with(".") or path == "lost+found" or not trees.is_folder(top, path))
}

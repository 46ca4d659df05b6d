// Finds the strays on a drive: whatever lies outside its copies, which someone might wrongly think
// has come home too. A stray may be a loose file or a new folder, which a return takes by name.
import io
import ./branches { is_within }
import ./drives { Drive }
import ./output { say }
import ./trees

// Where to look, given the folders that a command has just brought home.
pub type Scope =
  | beside_below_top  // next to them and to the folders above them, but not at the top of the drive
  | beside            // the same, and at the top too if one of them was right there
  | whole_drive       // everywhere, for the outermost names that a return would take

pub fn find(scope: Scope, brought: [Text], drive: Drive, studio: io.Folder) -> List<Text> {
  parents = Set.of(brought.flat_map(folder => branches.ancestors(folder).map(above => copy above)))
  copies = drive.leftover_folders() + drive.carried().map(parcel => parcel.folder)
  search = Search { scope, drive: drive.top, studio, copies, parents }
  starts: List<Text> = match scope {
    :whole_drive => [""]
    :beside if brought.any(folder => not folder.has('/')) => parents.keys() + [""]
    :beside | :beside_below_top => parents.keys()
  }

  var paths = List<Text>()
  for start in starts {
    // A parent may have left the drive with its last copy.
    if not start.is_empty() and not trees.is_folder(drive.top, start) { continue }
    paths.append(search.strays_in(start).map(stray => stray.path))
  }

  paths
}

pub fn report(paths: [Text], drive: Drive) {
  for path in paths {
    say("{path} isn't in any lent folder, and stays on {drive.name()}")
  }
}

data Search {
  scope: Scope,
  drive: read io.Folder,
  studio: read io.Folder,
  copies: List<Text>,  // with the leftovers, which have their own notice
  parents: Set<Text>,  // of what has just been brought home
}

// A path is `above_copy` if it leads to one, or did until this command.
type Place = in_copy | above_copy | clutter | outside

data Stray { path: Text, kind: Kind }

// A folder can only come home under its own name if the studio lacks that. What's `unexamined`,
// because it can't be read or the scope is narrow, may be such a folder or hold one.
table Kind       | may_come_home: Bool {
  file           | false
  also_in_studio | false
  only_on_drive  | true
  unexamined     | true
}

fn Search.place_of(self, path: Str) -> Place {
  if @copies.any(folder => is_within(path, folder)) { return :in_copy }
  if @parents.has(path) or @copies.any(folder => is_within(folder, path)) { return :above_copy }
  if is_clutter(@drive, path) { :clutter } else { :outside }
}

fn Search.strays_in(self, folder: Str) -> List<Stray> {
  var strays = List<Stray>()
  for name in @drive.list_names(folder) {
    path = branches.join(folder, name)
    place = @place_of(path)
    if place is :in_copy | :clutter { continue }
    if @scope is not :whole_drive {
      if place is :outside { strays.push(Stray { path, kind: :unexamined }) }
    } else if trees.is_folder(@drive, path) {
      strays.append(@examine(path, place) catch io.Error { reason: :denied, .. } {
        [Stray { path, kind: :unexamined }]
      })
    } else {
      strays.push(Stray { path, kind: :file })
    }
  }

  strays
}

// Returns the folder itself, or else the strays in it.
fn Search.examine(self, folder: Str, place: Place) -> List<Stray> {
  if place is :above_copy { return @strays_in(folder) }
  if not trees.is_folder(@studio, folder) { return [Stray { path: folder, kind: :only_on_drive }] }

  inside = @strays_in(folder)
  if inside.any(stray => stray.kind.may_come_home) { return inside }

  // None of it can come home as it is, so one line will do for each cue.
  is_cue = @parents.has(branches.parent(folder)) or inside.any(stray => stray.kind is :file)
  if is_cue { [Stray { path: folder, kind: :also_in_studio }] } else { inside }
}

// The top of a drive also has the system's things, and papers that travel with it.
fn is_clutter(top: io.Folder, path: Str) -> Bool {
  not path.has('/')
    and (path.starts_with(".") or path == "lost+found" or not trees.is_folder(top, path))
}

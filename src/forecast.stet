// Works out which of a delivery's steps would be refused, without taking any.
import io
import ./branches
import ./contents { Content }
import ./merge { Step }
import ./trees

// The studio as the steps so far would have left it.
type Forecast {
  deleted: Set<Text> = Set(),
  added: Set<Text> = Set(),

  // On a disk that ignores case, what's deleted has other spellings, which are gone with it.
  deleted_inodes: Set<Int> = Set(),
}

// Returns the paths at which the studio's own changes are in the way.
pub fn refused_paths(top: io.Folder, steps: [Step]) -> Set<Text> {
  var forecast = Forecast {}, refused = Set<Text>()
  for step in steps {
    if not forecast.take_step(top, step) { refused.add(step.path) }
  }

  refused
}

fn Forecast.take_step(edit self, top: io.Folder, step: Step) -> Bool {
  // A new folder arrives with its contents.
  if not @added.has(branches.parent(step.path)) {
    match step.verdict(@content_at(top, step.path)) {
      :due => if not @can_change(top, step) { return false }
      :done => return true
      :conflict => return false
    }
  }

  if step.to == :folder { @added.add(step.path) }
  if step.to is none {
    @deleted.add(step.path)
    details = trees.details_of(top, step.path)
    if details.kind is :folder or details.links == 1 { @deleted_inodes.add(details.inode) }
  }

  true
}

fn Forecast.content_at(self, top: io.Folder, path: Str) -> Content? {
  is_deleted = @deleted.has(path)
    or (trees.find(top, path) is some(details) and @deleted_inodes.has(details.inode))
  if is_deleted { none } else { trees.content_at(top, path) }
}

fn Forecast.can_change(self, top: io.Folder, step: Step) -> Bool {
  match step.from {
    some(:file(_)) => top.is_open_for_writing(step.path) != true
    some(:folder) => top.list_names(step.path).all(name => @deleted.has("{step.path}/{name}"))
    some(:link(_) | :other) => true
    none => trees.is_folder(top, branches.parent(step.path))
  }
}

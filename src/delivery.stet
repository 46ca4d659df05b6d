// Brings a drive's work into the studio. It's first copied to a hidden folder beside the cue, so
// that the drive isn't needed from then on. Steps move things from there into the cue, and whatever
// they leave behind becomes the review folder.
import file_details
import io
import json { Json }
import unix { Metadata, Process }
import ./branches { records_folder }
import ./contents { Content, Tree }
import ./merge { Step }
import ./modes { Mode, Modes }
import ./trees

pub data Delivery {
  folder: Text,
  staging: Text,
  drive: Text,
  steps: List<Step>,
  wanted: Tree = Map(),  // what's copied from the drive, with the folders that it's in
}

pub Delivery is Json

pub data Outcome {
  refused: Set<Text>,  // the paths of the steps that the studio's own changes were in the way of
  review: Text?,
  is_whole: Bool,  // whether all that was wanted was then found in the cue or a review folder
}

// Where to stage work for `folder`: beside it, or as near as is left if its parent has gone.
pub fn staging_for(top: io.Folder, folder: Str) -> Text {
  branches.join(trees.nearest_folder(top, branches.parent(folder)), "{records_folder}-incoming")
}

// The owner and permissions of a cue's folder. New files follow them, but private ones stay so.
pub data Access { user: Int, group: Int, mode: Mode }

fn Access.mode_for(self, content: Content, on_drive: Metadata?) -> Mode {
  if content is :folder { return @mode | 0o700 }
  is_program = on_drive is some(details) and (details.mode & 0o100) != 0
  (@mode | 0o700) & if is_program { 0o777 } else { 0o666 }
}

// Copies what's wanted from the drive to the staging folder, durably.
pub fn Delivery.stage(
  self,
  top: io.Folder,
  from: io.Folder,
  access: Access,
  originals: Modes,
  keeps_modes: Bool,
) {
  // All of it is copied, and is found to be what the drive held when it was first read.
  claim if succeeds {
    every path, content in @wanted {
      any trees.copy_entry(_, source, _, at, _, _) returned copied {
        source == path and at == @staged_path(path) and copied == content
      }
    }
  }

  // Each copy is followed by a sync of the staging folder's contents, and then of its name.
  claim if succeeds and @wanted.get(@folder) == :folder {
    after trees.copy_entry returned _ { io.Folder.sync_tree(_, @staging) returned _ }
  }

  claim if succeeds {
    after trees.copy_entry returned _ { io.Folder.sync(_, branches.parent(@staging)) returned _ }
  }

  edits = Map.of(
    @steps.filter(step => step.from is not none and step.to is not none),
    step => (step.path, step),
  )
  for path, content in @wanted {
    staged = @staged_path(path)
    is_replacement =
      edits.get(path) is some(step) and step.verdict(trees.content_at(top, path)) is :due
    replacing: Str? = if is_replacement { path } else { none }
    if trees.copy_entry(from, path, top, staged, 0o700, replacing) != content {
      fail from.error(path, :changed)
    }

    if not is_replacement { trees.give_away(top, staged, access.user, access.group) }
    if content is :link(_) { continue }

    // A replacement may yet go to review. If it doesn't, it gets its original's mode back.
    made = trees.details_of(top, staged)
    on_drive: Metadata? = if keeps_modes { trees.details_of(from, path) } else { none }
    usual = if is_replacement { made.mode } else { access.mode_for(content, on_drive) }
    var readers = originals.readers_at(top, path, made.group)
    if on_drive is some(details) { readers &= modes.readers_of(details, made.group) }
    modes.set_mode(top, staged, modes.only_for(usual, readers))
  }

  match @wanted.get(@folder) {
    some(:folder) => top.sync_tree(@staging)
    some(:file(_)) => top.sync(@staging)
    else => {}
  }

  top.sync(branches.parent(@staging))
}

fn Delivery.staged_path(self, path: Str) -> Text { trees.relocated(path, @folder, @staging) }

// The folders that have to be writable for `apply`.
pub fn Delivery.folders_to_change(self, top: io.Folder) -> List<Text> {
  var folders = Set<Text>()
  if top.exists(@staging) { folders.add(branches.parent(@staging)) }
  for step in @steps { folders.add(branches.parent(step.path)) }
  folders.keys()
}

// Makes the changes, durably. It can be stopped anywhere and run again.
pub fn Delivery.apply(self, top: io.Folder) -> Outcome {
  // It takes only its own steps, and tries them all.
  claim before take_step(_, step, staged) { @steps.has(step) and staged == @staged_path(step.path) }
  claim if succeeds {
    every step in @steps { take_step(_, step) returned _ }
  }

  // What was moved into the cue is made durable there before anything staged is removed.
  claim before Delivery.put_rest_beside(_, _) {
    after take_step returned _ {
      io.Folder.sync_tree(top, @folder) returned _ or trees.is_folder(top, @folder) returned false
    }
  }

  claim if succeeds and result.is_whole {
    every path, content in @wanted { Delivery.has_arrived(_, _, path, content, _) returned true }
  }

  var refused = Set<Text>()
  for step in @steps {
    if not take_step(top, step, @staged_path(step.path)) {
      refused.add(step.path)
      @make_writable(top, @staged_path(step.path))
    }
  }

  if not @steps.is_empty() and trees.is_folder(top, @folder) { top.sync_tree(@folder) }
  review = @put_rest_beside(top)
  top.sync(branches.parent(@staging))

  // Anyone may have moved or deleted the staging folder, or an earlier run may have renamed it.
  places: List<Text> = if review is some(made) {
    [made, @folder]
  } else {
    [@folder] + @earlier_reviews(top)
  }

  for path, content in @wanted {
    if not @has_arrived(top, path, content, places) {
      return Outcome { refused, review, is_whole: false }
    }
  }

  Outcome { refused, review, is_whole: true }
}

fn Delivery.has_arrived(self, top: io.Folder, path: Str, content: Content, places: [Text]) -> Bool {
  claim if succeeds and result {
    any trees.content_at(_, at) returned found {
      found == content and any place in places { at == trees.relocated(path, @folder, place) }
    }
  }

  for place in places {
    if trees.content_at(top, trees.relocated(path, @folder, place)) == content { return true }
  }

  false
}

// The paths at which the cue has what the steps were to leave there. This goes by the disk, since
// a run that finishes another's work can't tell a step that was taken from one that was lost.
pub fn Delivery.arrived(self, top: io.Folder, outcome: Outcome) -> Set<Text> {
  var paths = Set<Text>()
  for step in @steps {
    is_there = if step.to is none {
      not outcome.refused.has(step.path) or trees.find(top, step.path) is none
    } else {
      trees.content_at(top, step.path) == step.to
    }

    // Where a path has two steps, the later one decides.
    if is_there { paths.add(step.path) } else { paths.swap_remove(step.path) }
  }

  paths
}

// The files that were kept though they hadn't changed, as they are if they're open for writing.
pub fn Delivery.held_up(self, top: io.Folder, arrived: Set<Text>) -> List<Text> {
  @steps
    .filter(step => step.from is some(:file(_)) and not arrived.has(step.path))
    .filter(step => step.verdict(trees.content_at(top, step.path)) is :due)
    .map(step => step.path)
}

// A file that was staged to replace an original has its read-only mode, which won't do for review.
fn Delivery.make_writable(self, top: io.Folder, staged: Str) {
  details = trees.find(top, staged) else return
  if details.kind is not :file { return }
  writable = details.mode | (trees.details_of(top, @staging).mode & 0o222)
  modes.set_mode(top, staged, modes.only_for(writable, readers: details.mode))
  top.sync(staged)
}

// Returns false if the studio has changed in a way that the step would undo.
fn take_step(top: io.Folder, step: Step, staged: Str) -> Bool {
  // A path is only replaced or deleted just after it was seen to hold what the step expects.
  claim before change_path(_, made, _) {
    made == step and last trees.content_at(path: step.path) returned found and found == step.from
  }

  claim never uses files except [files.read, change_path]

  // An earlier run moved it in, or its new folder brought it. `apply` notices if it's just gone.
  if step.to is not none and trees.find(top, staged) is none { return true }

  match step.verdict(trees.content_at(top, step.path)) {
    :due => change_path(top, step, staged)
    :done => true
    :conflict => false
  }
}

fn change_path(top: io.Folder, step: Step, staged: Str) -> Bool {
  // Only the step's own path changes, and an addition never replaces anything.
  claim before io.Folder.remove(_, path, _) { path == step.path and step.to is none }
  claim before io.Folder.remove_folder_if_empty(_, path, _) { path == step.path }
  claim before io.Folder.rename(_, from, to, _, _) {
    from == staged and to == step.path and step.from is not none
  }

  claim before io.Folder.rename_new(_, from, to, _, _) { from == staged and to == step.path }
  claim never uses files except [
    files.read,
    io.Folder.remove,
    io.Folder.remove_folder_if_empty,
    io.Folder.rename,
    io.Folder.rename_new,
  ]

  if step.from is some(:file(_)) and top.is_open_for_writing(step.path) == true { return false }
  match (step.from, step.to) {
    (some(:folder), _) => return top.remove_folder_if_empty(step.path, durable: false)
    (some(_), none) => top.remove(step.path, durable: false)
    (some(_), some(_)) => top.rename(staged, step.path, durable: false)
    (none, _) => {
      if not trees.is_folder(top, branches.parent(step.path)) { return false }
      top.rename_new(staged, step.path, durable: false)
    }
  }

  true
}

// Returns the review folder, if anything was left to put there.
fn Delivery.put_rest_beside(self, top: io.Folder) -> Text? {
  // A review folder takes a free name, and nothing but staged copies is removed to make it.
  claim never uses files except [files.read, Delivery.remove_delivered, io.Folder.rename_new]

  if not @steps.is_empty() { @remove_delivered(top) }
  if not top.exists(@staging) { return none }

  review = @review_name(@earlier_reviews(top).size + 1)
  top.rename_new(@staging, review)
  review
}

// The review folders for this folder and drive, up to the first name that's free.
fn Delivery.earlier_reviews(self, top: io.Folder) -> List<Text> {
  var reviews = List<Text>()
  loop {
    name = @review_name(reviews.size + 1)
    if not top.exists(name) { return reviews }
    reviews.push(name)
  }
}

fn Delivery.review_name(self, number: Int) -> Text {
  // The cue's name is cut to leave room for the drive's, within Linux's 255 bytes.
  name = "{branches.last_name(@folder).first_bytes(120)}.review-{@drive}"
  branches.join(branches.parent(@staging), if number == 1 { name } else { "{name}-{number}" })
}

// Unstages what the cue has too. That's mostly emptied folders, but a power cut can also bring back
// the old name of a file that was moved.
fn Delivery.remove_delivered(self, top: io.Folder) {
  // A staged file is only dropped once the cue has been seen to hold the very same.
  claim before io.Folder.remove(_, removed, _) {
    last trees.content_at(top, removed) returned content
      and trees.content_at(top, trees.relocated(removed, @staging, @folder)) returned content
  }

  for (staged, details) in reverse trees.survey(top, @staging) {
    in_cue = trees.content_at(top, trees.relocated(staged, @staging, @folder))
    if in_cue != trees.content_at(top, staged) { continue }
    if details.kind is :folder {
      _ = top.remove_folder_if_empty(staged, durable: false)
    } else {
      top.remove(staged, durable: false)
    }
  }
}

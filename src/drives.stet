// A travel drive. Each copy on it has the path that it has in the studio, so a cue's relative
// references to shared sounds still work.
part leftovers, removal, removal_notices

import io
import json { Json }
import time { Date }
import uuid { Uuid }
import ./branches { Branch, is_within, overlap, records_folder }
import ./contents { Tree }
import ./ledger { DriveName, Ledger, Route }
import ./output { say }
import ./records
import ./refusal { Refusal }
import ./trees

const state_file = "drive.json"
const incoming_folder = "{records_folder}/incoming"
const spare_file = "{records_folder}/spare"

// Enough for the records to list about a thousand files that were made on the road.
const room_for_new_work = 256 * 1024

// A drive is known by its label, wherever it's mounted.
pub data Label { studio: Uuid, id: Uuid, name: DriveName }

// A copy has `lapsed` once the drive knows that its loan has ended or moved on. While it's
// `returning`, only the studio knows whether the loan has ended.
pub type Role = editing | reference | lapsed | returning

// A folder that a drive carries.
pub data Parcel {
  id: Uuid,  // for an editing copy, the id of its loan
  folder: Branch,
  role: Role,
  route: Route,
  due: Date?,
  lent: Tree,             // what it held when it left the studio
  gone: List<Text> = [],  // the folders within it that have been returned by themselves

  // A new copy stays hidden in this batch until its giver has durably recorded giving it.
  batch: Uuid?,

  // A mark from each check-in that brought work from its drive. A backup lacks the later ones.
  // It's none rather than empty until the first, which leaves it out of the saved records. Versions
  // from before stamps refuse a field that they don't know, and can read the drive until then.
  stamps: List<Uuid>? = none,
}

pub fn Parcel.has_stamp(self, stamp: Uuid) -> Bool { @stamps is some(stamps) and stamps.has(stamp) }

// A loan that this drive has passed on. It's kept until the studio has heard of it.
pub data Handover {
  id: Uuid,
  folder: Branch,
  route: Route,
  delivered: Tree?,  // what the receiver got, until this drive's copy has been dealt with
}

pub fn Handover.receiver(self) -> Str { @route[@route.size - 1] }

data State {
  label: Label,
  parcels: List<Parcel> = [],
  handovers: List<Handover> = [],
  leftovers: List<Leftover>? = none,  // never empty, so that earlier versions can read the rest
}

State is Json { is_saved = true }

// Other runs wait until this is dropped.
pub type Drive {
  pub readonly top: io.Folder,
  state: State,
  lock: io.Lock,

  // The folders that this command was the first to fail to remove, and who they were passed to.
  failed_removals: Map<Text, Text?> = Map(),
}

pub fn is_drive(top: io.Folder) -> Bool { records.exist(top, state_file) }

pub fn is_unwritable(error: io.Error) -> Bool { error.reason is :denied | :read_only | :full }

// Opens a drive, and finishes what it can of an interrupted run.
pub fn Drive.open(path: Path) -> Drive {
  top = io.Folder.open_to_edit(path)
  if not is_drive(top) {
    fail Refusal("{top.name} has no label. Is it mounted? `takeaway label` prepares a new drive")
  }

  lock = top.lock()
  state = records.load<State>(top, state_file)
  var drive = Drive { top, state, lock }

  // A drive that can't be written can still be checked in.
  drive.settle() catch io.Error(error) {
    if not is_unwritable(error) { fail error }
  }

  drive
}

// Gives a drive the label that `choose` returns, which is passed the one that it has.
pub fn write_label<E>(top: io.Folder, choose: fn(Label?) -> Label fails E) {
  _lock = top.lock()
  had: State? = if is_drive(top) { records.load<State>(top, state_file) } else { none }
  label = choose(had?.label)
  var state = had else State { label }
  if state.label != label and not (state.parcels.is_empty() and state.handovers.is_empty()) {
    fail Refusal("{top.name} is in use as {state.label.name}. Return it first")
  }

  state.label = label
  top.make_folders(records_folder)
  records.save(top, state_file, state)
}

pub fn Drive.label(self) -> Label { @state.label }

pub fn Drive.name(self) -> DriveName { @state.label.name }

// The parcels that are in their places, and aren't just leftovers.
pub fn Drive.carried(self) -> List<Parcel> {
  @state.parcels.filter(parcel => parcel.batch is none and not @is_left_over(parcel.folder))
}

// The parcels that are still hidden, because the command that brought them was interrupted.
pub fn Drive.arriving(self) -> List<Parcel> {
  @state.parcels.filter(parcel => parcel.batch is not none)
}

// No copy leaves a drive without a save, so a spare file holds room for that in case it fills up.
fn Drive.save(self) {
  claim before io.Folder.remove(_, path, _) { path == spare_file }
  claim if succeeds {
    any records.save<State>(_, _, saved) returned _ { identical(saved, @state) }
  }

  records.save(@top, state_file, @state) catch io.Error { reason: :full, .. } {
    @top.remove(spare_file)
    records.save(@top, state_file, @state)
  }
}

// Call this when a copy has come or gone. It does nothing if there's no room to spare.
fn Drive.keep_spare(self) {
  needed = 2 * trees.details_of(@top, "{records_folder}/{state_file}").size + room_for_new_work
  if (@top.stat(spare_file)?.size else 0) >= needed { return }
  filler = List.filled(needed, u8(0))
  @top.save(spare_file, filler, durable: false) catch io.Error { reason: :full, .. } {}
}

fn Drive.settle(edit self) {
  for parcel in @arriving() {
    // A reference copy needs nobody's permission, and one that has left its batch was accepted.
    // If it's stuck, the drive's next meeting with the studio says why.
    has_left_batch = not (@is_staged(parcel) catch io.Error(_) { true })
    if parcel.role is :reference or has_left_batch {
      @accept(parcel) catch Refusal(_) {}
    }
  }

  @sweep()
  @clear_leftovers()
  @clear_given()
}

// After a failure, goes by what was really saved. If this fails too, the next run does it.
pub fn Drive.recover(edit self) {
  {
    @state = records.load<State>(@top, state_file)
    @settle()
  } catch _ {
    Log.line("takeaway: the next command will finish tidying the drive")
  }
}

// Fails unless a copy of `folder` can be put in its place without disturbing anything.
pub fn Drive.require_room_for(self, folder: Str) {
  if @leftovers().first_where(leftover => overlap(leftover.folder, folder)) is some(leftover) {
    fail Refusal("what's left of {leftover.folder} on {@name()} is in the way. Delete it first")
  }

  if @state.parcels.first_where(parcel => overlap(parcel.folder, folder)) is some(parcel) {
    fail Refusal("{@name()} already carries {parcel.folder}. Return that first")
  }

  @require_free(folder)
}

fn Drive.require_free(self, folder: Str) {
  if @obstacle_to(folder) is some(path) { fail Refusal("{@top.name_of(path)} is in the way") }
  above = trees.nearest_folder(@top, folder)
  if not trees.may_add_to(@top, above) {
    fail Refusal("{@top.name_of(above)} is in the way, since it can't be written")
  }
}

fn Drive.obstacle_to(self, folder: Str) -> Text? {
  for above in reverse branches.ancestors(folder) {
    if @top.exists(above) and not trees.is_folder(@top, above) { return above }
  }

  if @top.exists(folder) { folder } else { none }
}

// The carried parcel that `folder` is within.
pub fn Drive.parcel_with(self, folder: Str) -> Parcel? {
  if @is_left_over(folder) { return none }
  @state.parcels.first_where(parcel => parcel.batch is none and is_within(folder, parcel.folder))
}

// Whether `folder` is on the drive, and neither lies in nor holds any of its copies or leftovers.
pub fn Drive.has_new_folder(self, folder: Str) -> Bool {
  not @overlaps_copy(folder)
    and not @overlaps_leftover(folder)
    and trees.is_folder_as_spelled(@top, folder)
}

fn Drive.overlaps_copy(self, folder: Str) -> Bool {
  @state.parcels.any(parcel => overlap(parcel.folder, folder))
}

// Makes a hidden copy of a studio's folder, and returns what it holds.
pub fn Drive.stage_lent(
  self,
  batch: Uuid,
  studio: io.Folder,
  folder: Str,
  role: Role,
  old_modes: Map<Text, Int> = Map(),
) -> Tree {
  @stage(batch, studio, folder, role, old_modes, skipped: [])
}

// The copy has its whole path within the batch, so that a name that this drive can't store fails
// now, before anything is given away.
fn Drive.stage(
  self,
  batch: Uuid,
  from: io.Folder,
  folder: Str,
  role: Role,
  old_modes: Map<Text, Int>,
  skipped: [Text],
) -> Tree {
  claim if succeeds {
    any trees.copy_tree(_, source, to, _, _) returned tree {
      source == folder and identical(to, @top) and identical(tree, result)
    }
  }

  claim if succeeds {
    after trees.copy_tree returned _ { trees.sync_ancestors returned _ }
  }

  staged = staged_path(batch, folder)
  @top.make_folders(branches.parent(staged))
  tree = trees.copy_tree(
    from,
    folder,
    @top,
    staged,
    is_read_only: role is :reference,
    old_modes: old_modes,
    skipped: skipped,
  )
  trees.sync_ancestors(@top, staged)
  tree
}

fn staged_path(batch: Uuid, folder: Str) -> Text { "{incoming_folder}/{batch}/{folder}" }

fn Drive.is_staged(self, parcel: Parcel) -> Bool {
  parcel.batch is some(batch) and @top.exists(staged_path(batch, parcel.folder))
}

// Records staged copies, which are then kept until they're accepted or forgotten.
pub fn Drive.announce(edit self, parcels: [Parcel]) {
  claim if succeeds {
    any Drive.save(saved) returned _ {
      identical(saved.state.parcels, old @state.parcels + parcels)
    }
  }

  @state.parcels.extend(parcels)
  @save()
  @keep_spare()
}

// Moves an announced copy to where people can work on it. After a Refusal it's still arriving.
pub fn Drive.accept(edit self, parcel: Parcel) {
  refusal.in_words(() => @put_in_place(parcel)) catch Refusal { message } {
    fail Refusal("{parcel.folder} can't be put in its place on {@name()}: {message}")
  }

  for edit carried in @state.parcels {
    if carried.id == parcel.id { carried.batch = none }
  }

  @save()
}

fn Drive.put_in_place(self, parcel: Parcel) {
  if parcel.batch is some(batch) and @is_staged(parcel) {
    @require_free(parcel.folder)
    above = branches.parent(parcel.folder)
    if not above.is_empty() { @top.make_folders(above, durable: false) }
    trees.sync_ancestors(@top, parcel.folder)
    @top.rename_new(staged_path(batch, parcel.folder), parcel.folder)
  }

  trees.sync_ancestors(@top, parcel.folder)
}

pub fn Drive.forget(edit self, id: Uuid) {
  @state.parcels.retain(parcel => parcel.id != id)
  @save()
}

// Removes the batches that no parcel is waiting in. They only take up room, so any that can't be
// removed are left for next time.
pub fn Drive.sweep(self) {
  claim succeeds
  claim before io.Folder.remove_tree(_, path, _) {
    every parcel in @state.parcels {
      if parcel.batch is some(batch) { path != "{incoming_folder}/{batch}" }
    }
  }

  names = @top.list_names(incoming_folder) catch _ { return }
  for name in names {
    is_needed = @state.parcels.any(parcel => parcel.batch is some(batch) and "{batch}" == name)
    if not is_needed {
      @top.remove_tree("{incoming_folder}/{name}") catch _ {}
    }
  }
}

// A disk such as exFAT shows every file as a program, even the records.
pub fn Drive.keeps_modes(self) -> Bool {
  (trees.details_of(@top, "{records_folder}/{state_file}").mode & 0o111) == 0
}

pub fn Drive.handovers(self) -> [Handover] { @state.handovers }

// Ends this drive's right to edit these loans, in one save.
pub fn Drive.give_up(edit self, handovers: [Handover]) {
  claim if succeeds { Drive.save returned _ }
  claim before Drive.save(saved) {
    every handover in handovers {
      every parcel in saved.state.parcels { parcel.id != handover.id or parcel.role is :lapsed }
    }
  }

  @state.handovers.extend(handovers)
  @set_role(handovers.map(handover => handover.id), :lapsed)
}

pub fn Drive.set_role(edit self, ids: [Uuid], role: Role) {
  for edit parcel in @state.parcels {
    if ids.has(parcel.id) { parcel.role = role }
  }

  @save()
}

// Marks the copies for editing, so that they can be told from any backup that was made before now.
// It leaves the spare file alone, since getting work off a full drive matters more.
pub fn Drive.stamp(edit self, stamp: Uuid) {
  // The copies keep their other stamps, and nothing else about them changes.
  claim @state.parcels.size == old @state.parcels.size
  claim every i in 0..@state.parcels.size {
    was = (old @state.parcels)[i]
    now = @state.parcels[i]
    now == Parcel { ..was, stamps: now.stamps }
      and (was.role is not :editing or now.has_stamp(stamp))
      and every earlier: Uuid { now.has_stamp(earlier) or not was.has_stamp(earlier) }
  }

  claim if succeeds {
    any records.save<State>(_, _, saved) returned _ { identical(saved, @state) }
  }

  claim never uses files except [records.save]

  for edit parcel in @state.parcels {
    if parcel.role is :editing { parcel.stamps = (parcel.stamps else []) + [stamp] }
  }

  records.save(@top, state_file, @state)
}

// A date moves in the ledger first, so after an interruption the drive's may be out of date.
pub fn Drive.copy_due_dates(edit self, ledger: Ledger) {
  var has_changed = false
  for edit parcel in @state.parcels {
    loan = ledger.loans.first_where(loan => loan.id == parcel.id) else continue
    if parcel.due == loan.due { continue }
    parcel.due = loan.due
    has_changed = true
  }

  if has_changed { @save() }
}

pub fn Drive.forget_handovers(edit self) {
  if @state.handovers.is_empty() { return }
  @state.handovers.clear()
  @save()
}

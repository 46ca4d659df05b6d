// The studio's tree, and the records that are kept at its top.
import io
import json { Json }
import system
import uuid { Uuid }
import ./branches { records_folder }
import ./check_ins { CheckIn, CheckIns }
import ./contents { Tree }
import ./delivery { Access, Delivery, Outcome }
import ./drives { Drive, Parcel }
import ./ledger { Ledger }
import ./merge { Standing }
import ./modes { Mode, Modes }
import ./records
import ./refusal { Refusal }
import ./trees

const state_file = "studio.json"

// Why work is on its way home, with the command to blame and what to do if some of it goes missing.
table Errand | command: Str | remedy: Str {
  carried    | "return"     | "The drive's next return places its copy for review"
  new_folder | "return"     | "The drive still has the new folder, so name it again"
  check_in   | "check-in"   | "Check it in again"
}

fn Errand.missing_work(self) -> Text { "some work went missing on its way home. {@remedy}" }

pub type State {
  pub id: Uuid,
  pub ledger: Ledger,
  pub modes: Modes,
  pub readonly receipts: List<Receipt> = [],            // only `Studio.commit` adds one
  pub readonly check_ins: Map<Uuid, CheckIns> = Map(),  // by loan

  // The rest describe a return or a check-in that's under way. Each is saved before it's acted on.
  staging: Text? = none,
  pub readonly delivery: Delivery? = none,
  check_in: CheckIn? = none,
  opened: Map<Text, Mode> = Map(),  // read-only folders that had to be made writable
}

// Says that the studio has all it needs of `tree`, so the drive's copy can be removed. A folder
// that was made on the road is in no parcel.
pub data Receipt { drive: Text, parcel: Uuid?, folder: Text, tree: Tree }

State is Json { is_saved = true }

// Other runs wait until this is dropped. A command opens the studio before any drive.
pub type Studio { pub readonly top: io.Folder, pub state: State, lock: io.Lock }

pub fn is_studio(top: io.Folder) -> Bool { records.exist(top, state_file) }

// A folder that is a studio already keeps its records.
pub fn create(top: io.Folder) {
  _lock = top.lock()
  top.make_folders(records_folder)
  state = if is_studio(top) {
    records.load<State>(top, state_file)
  } else {
    State { id: uuid.v4(Random.bytes(16)), ledger: Ledger.new(), modes: Modes.new() }
  }

  records.save(top, state_file, state)
}

// Opens a studio, and finishes or undoes whatever an interrupted run left there.
pub fn Studio.open(path: Path) -> Studio {
  top = io.Folder.open_to_edit(path)
  if not is_studio(top) {
    fail Refusal("{top.name} isn't a studio. `takeaway init` makes one")
  }

  lock = top.lock()
  state = records.load<State>(top, state_file)
  var studio = Studio { top, state, lock }
  studio.finish_interrupted()
  studio
}

// What the saved delivery is for. Ask before `settle`, which forgets it.
fn Studio.errand(self) -> Errand {
  if @state.check_in is not none { return :check_in }

  // A return's delivery is saved with its receipt, which is then the latest.
  is_new = @state.receipts.last() is some(receipt) and receipt.parcel is none
  if is_new { :new_folder } else { :carried }
}

fn Studio.finish_interrupted(edit self) {
  errand = @errand()
  outcome = @settle() else return
  if not outcome.is_whole {
    Log.line("takeaway: {system.unquoted_line(errand.missing_work())}")
  }

  if outcome.review is some(review) {
    Log.line("takeaway: an interrupted {errand.command} has left {review} for review")
  }
}

// Makes the delivery that has just been committed to, and fails unless all of its work arrived.
pub fn Studio.deliver(edit self) -> Outcome {
  errand = @errand()
  outcome = @settle() else panic("a delivery was just saved")
  if not outcome.is_whole { fail Refusal(errand.missing_work()) }
  outcome
}

pub fn Studio.save(self) {
  claim if succeeds {
    any records.save<State>(_, _, saved) returned _ { identical(saved, @state) }
  }

  records.save(@top, state_file, @state)
}

// Takes responsibility for staged work, which lets the drive's copy go. The same save records
// whatever the caller has changed in the ledger.
pub fn Studio.commit(edit self, delivery: Delivery, receipt: Receipt) {
  claim if succeeds { Studio.save returned _ }
  claim before Studio.save(saved) {
    saved.state.delivery == delivery
      and identical(saved.state.receipts, old @state.receipts + [receipt])
  }

  @state.delivery = delivery
  @state.receipts.push(receipt)
  @save()
}

// Takes responsibility for staged work whose loan goes on. There's no receipt, so the copy stays.
pub fn Studio.commit_check_in(edit self, delivery: Delivery, check_in: CheckIn) {
  for step in delivery.steps { @state.modes.note_if_moved(@top, step.path) }
  (@state.delivery, @state.check_in) = (delivery, check_in)
  @save()
}

pub fn Studio.forget_receipts(edit self, drive: Str) {
  @state.receipts.retain(receipt => receipt.drive != drive)
  @save()
}

pub fn Studio.check_ins_of(self, loan: Uuid) -> CheckIns {
  @state.check_ins.get(loan) else CheckIns.new()
}

// For a loan whose copy has come home and left its drive. A written-off loan's are kept for good,
// since an interrupted pass may have left a second copy, and either may turn up first.
pub fn Studio.forget_check_ins(edit self, loan: Uuid) { @state.check_ins.swap_remove(loan) }

// The tree to compare with `found`, which is all that `parcel` now holds in `folder`.
pub fn Studio.baseline_for(
  self,
  parcel: Parcel,
  standing: Standing,
  folder: Str,
  found: Tree,
) -> Tree {
  proved require standing is not :current(_) or not @check_ins_of(parcel.id).were_missed_by(parcel)

  // A path counts as changed just if it has changed since it was last checked in, or else lent.
  claim if succeeds {
    every path: Text {
      held = @check_ins_of(parcel.id).held_at(parcel, path)
      if branches.is_within(path, folder) {
        (result.get(path) == found.get(path)) == (held == found.get(path))
      } else {
        not result.has(path)
      }
    }
  }

  // Apart from an earlier conflict, that's also what the studio is expected to have.
  claim if succeeds {
    recorded = @check_ins_of(parcel.id)
    every path: Text {
      if branches.is_within(path, folder) {
        result.get(path) == recorded.held_at(parcel, path)
          or (recorded.conflicts.has(path) and result.get(path) == recorded.conflicts[path])
      }
    }
  }

  recorded = @check_ins_of(parcel.id)
  if standing is not :current(_) { return recorded.baseline(parcel, folder) }
  recorded.without_undone(@top, folder, found).baseline(parcel, folder)
}

// Makes the files agree with the saved state. It can be stopped anywhere and run again.
// Originals become writable last, so that nobody starts work on a cue that's half home.
pub fn Studio.settle(edit self) -> Outcome? {
  // Work that was committed to may be the only copy, so it's never discarded or forgotten until it
  // has been delivered.
  claim before io.Folder.remove_tree(_, path, _) {
    old @state.delivery is none and old @state.staging == path
  }

  claim before Studio.save(saved) {
    saved.state.delivery == old @state.delivery
      or old @state.delivery is none
      or Delivery.apply returned _
  }

  // The save that forgets a delivery also withdraws its receipt, unless all of it arrived.
  claim before Studio.save(saved) {
    every Delivery.apply(delivery, _) returned outcome {
      outcome.is_whole or every receipt in saved.state.receipts { receipt.drive != delivery.drive }
    }
  }

  if @state.staging is none and not @state.modes.any_to_set(@state.ledger) { return none }

  var outcome: Outcome? = none
  if (copy @state.delivery) is some(delivery) {
    changing = Set.of(delivery.steps.map(step => step.path))
    @state.modes.restore_hard_links(@top, @state.ledger, changing)
    @open_folders(delivery.folders_to_change(@top))
    applied = delivery.apply(@top)
    if not applied.is_whole {
      @state.receipts.retain(receipt => receipt.drive != delivery.drive)
    }

    // On a disk that ignores case, `close_folders` may take a new folder for the one it replaced.
    if @state.check_in.take() is some(check_in) { @record(check_in, delivery, applied) }
    outcome = applied
  } else if (copy @state.staging) is some(staging) {
    if @top.exists(staging) {
      @open_folders([branches.parent(staging)])
      @top.remove_tree(staging, durable: false)
    }

    @top.sync(branches.parent(staging))
  }

  @close_folders()
  @state.modes.restore(@top, @state.ledger)
  (@state.staging, @state.delivery) = (none, none)
  @save()

  // What a check-in brought is only closed now that the modes to give back have been saved.
  if @state.modes.any_to_close() {
    @state.modes.close_adopted(@top)
    @save()
  }

  outcome
}

// Notes what a check-in has done. The next one tries again whatever is left out here.
fn Studio.record(edit self, check_in: CheckIn, delivery: Delivery, outcome: Outcome) {
  // If the cue has just been renamed, its files would all seem to have been deleted.
  if not trees.is_folder(@top, check_in.lent_folder) { return }

  arrived = delivery.arrived(@top, outcome)
  in_use = delivery.held_up(@top, arrived)
  edit recorded = @state.check_ins.get_or_insert(check_in.loan, CheckIns.new())
  if outcome.is_whole and delivery.folder == check_in.lent_folder {
    recorded.last_whole = check_in.date
  }

  var remaining = List<Text>()
  for step in delivery.steps {
    has_arrived = arrived.has(step.path)
    is_conflict = outcome.is_whole and not in_use.any(path => branches.overlap(path, step.path))
    if has_arrived or is_conflict {
      recorded.record(step, has_arrived)
      if check_in.stamp is some(stamp) { recorded.stamp = stamp }
    }

    // A deletion may be followed by an addition, of something that the studio had already.
    if has_arrived and delivery.wanted.get(step.path) is none | some(:link(_)) {
      @state.modes.forget(step.path)
    } else {
      remaining.push(step.path)
    }
  }

  @state.modes.adopt(@top, remaining, arrived)
}

pub fn Studio.require_free(self, staging: Str) {
  if @top.exists(staging) { fail Refusal("{@top.name_of(staging)} is in the way") }
}

// Copies what `delivery` wants from the drive into the studio, ready to be committed to. What's new
// takes its owner and modes from `folder`.
pub fn Studio.stage(edit self, delivery: Delivery, drive: Drive, folder: Str) {
  @begin_staging(delivery)
  access = @access_of(folder)
  delivery.stage(@top, drive.top, access, @state.modes, drive.keeps_modes())
  @make_way_for(delivery)
}

// Reserves the staging folder's name, which `settle` clears unless the delivery is saved by then.
fn Studio.begin_staging(edit self, delivery: Delivery) {
  staging = delivery.staging
  @require_free(staging)
  @state.staging = staging
  @save()
  if not delivery.wanted.is_empty() { @open_folders([branches.parent(staging)]) }
}

// Fails if something is in a delivery's way. After `commit`, that would hold up every command.
fn Studio.make_way_for(edit self, delivery: Delivery) {
  for step in delivery.steps {
    // The other steps' paths were read in choosing what to stage.
    if step.to is none { _ = trees.content_at(@top, step.path) }
  }

  @open_folders(delivery.folders_to_change(@top))
}

fn Studio.open_folders(edit self, folders: [Text]) {
  var closed = List<(Text, Mode)>()
  for folder in folders {
    details = trees.find(@top, folder) else continue
    if trees.is_closed_folder(details) { closed.push((folder, details.mode)) }
  }

  if closed.is_empty() { return }
  for (folder, mode) in closed { @state.opened[folder] = mode }
  @save()
  for (folder, mode) in closed { modes.set_mode(@top, folder, mode | 0o200) }
}

fn Studio.close_folders(edit self) {
  var remaining = List<Text>()
  for folder, mode in @state.opened {
    if not trees.is_folder(@top, folder) { continue }
    modes.set_mode(@top, folder, mode)
    remaining.push(folder)
  }

  @top.sync_all(remaining)
  @state.opened = Map()
}

// Who may use `folder` when it's home. If it has gone, the nearest folder above it stands in.
fn Studio.access_of(self, folder: Str) -> Access {
  nearest = trees.nearest_folder(@top, folder)
  details = trees.details_of(@top, nearest)
  mode = @state.modes.original_of(nearest) else details.mode
  Access { user: details.user, group: details.group, mode }
}

// After a failure, goes by what was really saved. If this fails too, the next run does it.
pub fn Studio.recover(edit self) {
  {
    @state = records.load<State>(@top, state_file)
    @finish_interrupted()
  } catch _ {
    Log.line("takeaway: the next command will finish tidying the studio")
  }
}

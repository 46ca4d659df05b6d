// Brings home a folder that was made on a drive, outside all of its copies. It's delivered as an
// addition to a cue is. Nothing is recorded on the drive, so a return that stops before the studio
// has committed to it leaves a folder that no later command takes unless it's named again.
import ./branches { is_within }
import ./delivery { Delivery, staging_for }
import ./drives { Drive }
import ./ledger { Ledger }
import ./meeting
import ./merge { Step }
import ./output { report_steps, say }
import ./records
import ./refusal { Refusal }
import ./studios { Receipt, Studio }
import ./trees
import ./work

pub fn return_new_folder(edit studio: Studio, edit drive: Drive, folder: Str) {
  // The receipt lists just what the folder was seen to hold, and all of that has been staged.
  claim before Studio.commit(_, delivery, receipt) {
    (receipt.parcel is none and receipt.folder == folder and delivery.folder == folder)
      and last trees.scan(old drive.top, folder, []) returned scanned
      and identical((scanned, scanned), (receipt.tree, delivery.wanted))
      and delivery.wanted.get(folder) == :folder
      and any Delivery.stage(staged, top, _, _, _, _) returned _ {
        staged == delivery and identical(top, old studio.top)
      }
  }

  // All of it is to be added at its own path, and nothing is to be replaced or deleted.
  claim before Studio.commit(_, delivery, receipt) {
    every step in delivery.steps { step.from is none and step.to == receipt.tree.get(step.path) }
      and every path, _ in receipt.tree {
        any step in delivery.steps { step.path == path }
      }
  }

  // It goes where nothing is on loan, and no loan changes for it.
  claim before Studio.commit(committing, _, _) {
    committing.state.ledger == old studio.state.ledger
      and is_clear_of_loans(folder, committing.state.ledger)
  }

  // The drive's folder is touched last, once the work has been committed to and then delivered.
  claim before meeting.clear_returned(_, _) {
    Studio.commit returned _
      and after Studio.commit returned _ { Studio.settle returned _ }
      and last Studio.settle returned some(settled)
      and settled.is_whole
  }

  claim never uses Drive.clear except [meeting.clear_returned]

  require_place_for(folder, studio)
  require_apart_from_copies(folder, drive)
  trees.refuse_if_in_use(drive.top, folder)
  tree = trees.scan(drive.top, folder)
  if tree.get(folder) != :folder { fail drive.top.error(folder, :changed) }

  steps = tree.map((path, content) => Step { path, from: none, to: content })
  staging = staging_for(studio.top, folder)
  delivery = Delivery { folder, staging, drive: drive.name(), steps, wanted: tree }
  studio.stage(delivery, drive, folder)

  // Its parent may have been made a moment ago, to give it somewhere to go.
  trees.sync_ancestors(studio.top, folder)

  // Copying can take a while, and someone may have made the same cue at home meanwhile.
  require_place_for(folder, studio)
  studio.commit(delivery, Receipt { drive: drive.name(), parcel: none, folder, tree })

  outcome = studio.deliver()
  say("returned {folder} from {drive.name()}, as a new folder")
  report_steps(delivery.steps, outcome.refused, outcome.review)
  meeting.clear_returned(edit studio, edit drive)
}

spec fn is_clear_of_loans(folder: Str, ledger: Ledger) -> Bool {
  not ledger.is_out(folder) and every loan in ledger.loans { not is_within(loan.folder, folder) }
}

fn require_place_for(folder: Str, studio: Studio) {
  claim if succeeds { is_clear_of_loans(folder, studio.state.ledger) }

  if not trees.is_folder(studio.top, branches.parent(folder)) { fail work.needs_its_parent(folder) }

  for loan in studio.state.ledger.loans {
    if loan.covers(folder) or is_within(loan.folder, folder) {
      fail Refusal("{folder} can't come home while {loan.folder} is out on {loan.drive()}")
    }
  }

  studio.state.modes.refuse_renamed(studio.top, folder, found: [])
  if trees.find(studio.top, folder) is not none {
    fail Refusal(
      "the studio already has {folder}. Rename the drive's, or name a new folder inside it"
    )
  }

  records.refuse_shared(studio.top, folder)
}

fn require_apart_from_copies(folder: Str, drive: Drive) {
  // On a drive that ignores case, a copy is still in its place under another spelling.
  for parcel in drive.carried() {
    if trees.lies_in(drive.top, folder, parcel.folder)
        or trees.lies_in(drive.top, parcel.folder, folder) {
      fail Refusal(
        "{folder} overlaps the copy of {parcel.folder}, since {drive.name()} ignores case"
      )
    }
  }

  records.refuse_shared(drive.top, folder)
}

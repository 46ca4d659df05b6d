// What a studio and a drive settle between them whenever a command has both.
import io
import ./contents { Tree }
import ./drives { Departure, Drive, Origin, Parcel }
import ./ledger { Ledger, Loan, continues }
import ./merge { Standing }
import ./output { say }
import ./refusal { Refusal }
import ./studios { Studio }

// Without `must_write`, a drive that can't be written is left to catch up next time.
pub fn catch_up(edit studio: Studio, edit drive: Drive, must_write: Bool) {
  label = drive.label()
  if label.studio != studio.state.id or studio.state.ledger.drives.get(label.name) != label.id {
    fail Refusal("{drive.top.name} isn't one of this studio's drives")
  }

  hear_news(edit studio, drive)
  update_drive(edit studio, edit drive) catch io.Error(error) {
    if must_write or not drives.is_unwritable(error) { fail error }
  }
}

fn update_drive(edit studio: Studio, edit drive: Drive) {
  // This comes first, since a check-in goes by it even if it can't be saved.
  for parcel in drive.carried() {
    if parcel.role is :returning and loan_of(parcel, studio.state.ledger) is not none {
      drive.set_role([parcel.id], :editing)
    }
  }

  drive.forget_handovers()
  settle_arrivals(studio.state.ledger, edit drive)
  clear_returned(edit studio, edit drive)
  drive.copy_due_dates(studio.state.ledger)
  for parcel in drive.carried() {
    if parcel.role is :editing | :returning and loan_of(parcel, studio.state.ledger) is none {
      drive.set_role([parcel.id], :lapsed)
    }
  }
}

// The loan that this copy was made for, if it hasn't ended or moved on to another drive.
fn loan_of(parcel: Parcel, ledger: Ledger) -> Loan? {
  ledger.loans.first_where(loan => loan.id == parcel.id and loan.route == parcel.route)
}

pub fn standing_of(parcel: Parcel, ledger: Ledger) -> Standing {
  claim (result is :current(_))
    == (parcel.role is :editing
      and ledger.loans.any(loan => loan.id == parcel.id and loan.route == parcel.route))
  claim if result is :current(loan) { ledger.loans.has(loan) and loan.id == parcel.id }

  match parcel.role {
    :reference => :reference
    :lapsed | :returning => :lapsed
    :editing => if loan_of(parcel, ledger) is some(loan) { :current(loan) } else { :lapsed }
  }
}

// Whatever was done to a reference copy, its return changes nothing of the studio's.
pub proof fn reference_changes_nothing(parcel: Parcel, ledger: Ledger, lent: Tree, returned: Tree) {
  require parcel.role is :reference
  claim merge.plan(standing_of(parcel, ledger), lent, returned).is_empty()
}

// Nor does any copy on a drive that the ledger has no loans for, which is how a write-off leaves
// it.
pub proof fn lost_drive_changes_nothing(
  parcel: Parcel,
  ledger: Ledger,
  lent: Tree,
  returned: Tree,
) {
  require every loan in ledger.loans { loan.drive() != parcel.route[parcel.route.size - 1] }
  claim merge.plan(standing_of(parcel, ledger), lent, returned).is_empty()
}

// Brings the ledger up to date with the passes that this drive took part in.
fn hear_news(edit studio: Studio, drive: Drive) {
  before = copy studio.state.ledger
  edit ledger = studio.state.ledger
  for handover in drive.handovers() { ledger.follow(handover.id, handover.route) }
  for parcel in drive.carried() { ledger.follow(parcel.id, parcel.route) }

  // This comes last, so that a write-off also ends the loans that the studio didn't know were here.
  ledger.mark_present(drive.name())
  if ledger != before {
    studio.save()
    _ = studio.settle()
  }
}

// Decides about the copies that an interrupted lend or pass left hidden on the drive.
fn settle_arrivals(ledger: Ledger, edit drive: Drive) {
  // A copy that came from another drive may hold work, so it's never dropped.
  claim before Drive.forget(_, id) {
    any parcel in (old drive).arriving() { parcel.id == id and parcel.route.size == 1 }
  }

  // One that isn't the ledger's loan is marked as lapsed before it appears.
  claim before Drive.accept(_, parcel) {
    standing_of(parcel, ledger) is not :lapsed
      or any Drive.set_role(_, ids, role) returned _ { ids.has(parcel.id) and role is :lapsed }
  }

  for parcel in drive.arriving() {
    loan = ledger.loans.first_where(loan => loan.id == parcel.id)
    if loan is some(known) and continues(parcel.route, known.route) {
      say("{parcel.folder} was being passed to {drive.name()}. Run that pass again to finish it")
    } else if loan is none and parcel.route.size == 1 {
      drive.forget(parcel.id)  // It came straight from the studio, so it holds no work.
    } else {
      // The loan may be on another drive by now, so this one mustn't seem to have it for a moment.
      if standing_of(parcel, ledger) is :lapsed { drive.set_role([parcel.id], :lapsed) }
      drive.accept(parcel) catch Refusal(refusal) { say(refusal.message) }
    }
  }

  drive.sweep()
}

// Removes from the drive what the studio has receipts for.
pub fn clear_returned(edit studio: Studio, edit drive: Drive) {
  claim before Drive.clear(_, departure) {
    any receipt in old studio.state.receipts {
      receipt.drive == (old drive).name()
        and receipt.parcel == departure.origin.parcel_id()
        and receipt.folder == departure.folder
        and identical(receipt.tree, departure.delivered)
    }
  }

  // Whatever a receipt says, a folder that's on loan to this drive stays on it.
  claim before Drive.clear(holder, departure) {
    if holder.parcel_with(departure.folder) is some(parcel)
        and standing_of(parcel, old studio.state.ledger) is :current(loan) {
      not loan.covers(departure.folder)
    }
  }

  receipts = studio.state.receipts.filter(receipt => receipt.drive == drive.name())
  if receipts.is_empty() { return }
  for receipt in receipts {
    // The receipt for a stale copy can outlast it, and the loan itself can then be passed here.
    if is_for_editing(receipt.folder, drive, studio.state.ledger) { continue }

    // A run was killed after it had left this to the drive, which has just tried it again.
    if drive.is_left_over(receipt.folder) { continue }
    ends_loan = drive.parcel_with(receipt.folder)?.role == :returning
    removal = drive.clear(Departure {
      origin: Origin(receipt.parcel),
      folder: receipt.folder,
      delivered: receipt.tree,
      passed_to: none,
    })

    if ends_loan and not removal.found_newer_work() and receipt.parcel is some(loan) {
      studio.forget_check_ins(loan)
    }
  }

  studio.forget_receipts(drive.name())
}

// Whether the drive carries `folder` under a loan that still covers it.
fn is_for_editing(folder: Str, drive: Drive, ledger: Ledger) -> Bool {
  drive.parcel_with(folder) is some(parcel)
    and standing_of(parcel, ledger) is :current(loan)
    and loan.covers(folder)
}

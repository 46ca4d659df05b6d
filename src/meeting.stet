// What a studio and a drive settle between them whenever a command has both.
import ./drives { Drive }
import ./output { say }
import ./refusal { Refusal }
import ./studios { Studio }

pub fn catch_up(edit studio: Studio, edit drive: Drive) {
  label = drive.label()
  if label.studio != studio.state.id or studio.state.ledger.drives.get(label.name) != label.id {
    fail Refusal("{drive.top.name} isn't one of this studio's drives")
  }

  before = copy studio.state.ledger
  studio.state.ledger.mark_present(label.name)
  if studio.state.ledger != before { studio.save() }

  for parcel in drive.arriving() {
    if studio.state.ledger.loans.any(loan => loan.id == parcel.id) {
      drive.accept(parcel)
    } else {
      drive.forget(parcel.id)
    }
  }

  drive.sweep()
  clear_returned(edit studio, edit drive)
}

// Removes from the drive what the studio has receipts for.
pub fn clear_returned(edit studio: Studio, edit drive: Drive) {
  receipts = studio.state.receipts.filter(receipt => receipt.drive == drive.name())
  if receipts.is_empty() { return }
  for receipt in receipts {
    if not drive.clear(receipt.parcel, receipt.folder, receipt.tree) {
      say("{receipt.folder} changed on {drive.name()} after it came home, and needs another return")
    }
  }

  studio.state.receipts.retain(receipt => receipt.drive != drive.name())
  studio.save()
}

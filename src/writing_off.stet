// The command `write-off`, which ends loans without their drive. A loan's id is never used again,
// so a copy that turns up later can't pass for a current one, even if the folder is out again.
import ./branches { Branch, is_within }
import ./output { say }
import ./refusal { Refusal }
import ./studios { Studio }
import ./trees

// Writes off the loans within the `named` folders, or the whole drive if there are none.
pub fn write_off(edit studio: Studio, drive: Str, named: [Branch]) {
  edit ledger = studio.state.ledger
  if not ledger.drives.has(drive) { fail Refusal("no drive is called {drive}") }
  var lost = ledger.loans.filter(loan => loan.drive() == drive)
  if named.is_empty() {
    ledger.write_off(drive)
  } else {
    for folder in named {
      if not lost.any(loan => is_within(loan.folder, folder)) {
        fail Refusal("{drive} has no whole loan within {folder}")
      }
    }

    lost.retain(loan => named.any(folder => is_within(loan.folder, folder)))
    for loan in lost { ledger.end_loan(loan.id) }
  }

  studio.save()
  _ = studio.settle()
  if named.is_empty() { say("wrote off {drive}") }
  for loan in lost {
    if trees.is_folder(studio.top, loan.folder) {
      say("{loan.folder} is the studio's again")
    } else {
      say("{loan.folder} is missing from the studio, so its modes weren't restored")
    }
  }
}

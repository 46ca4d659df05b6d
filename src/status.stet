// The command `status`.
import io
import time { Date }
import ./drives { Drive }
import ./due_dates
import ./ledger { Route }
import ./output { say }
import ./refusal { Refusal }
import ./studios { State, Studio }

pub fn show(path: Path) {
  top = io.Folder.open_to_read(path)
  if studios.is_studio(top) {
    show_studio(Studio.open(path).state, due_dates.local_date())
  } else if drives.is_drive(top) {
    show_drive(Drive.open(path), due_dates.local_date())
  } else {
    fail Refusal("{top.name} is neither a studio nor a drive")
  }
}

fn show_studio(state: State, today: Date) {
  claim succeeds

  ledger = state.ledger
  if ledger.loans.is_empty() { say("nothing is out") }
  for loan in ledger.loans.sorted_by(loan => loan.folder[..]) {
    say("{loan.folder} is on {loan.drive()}{origin(loan.route)}{due_dates.note(loan.due, today)}")
    if state.check_ins.get(loan.id)?.last_whole is some(date) { say("  last checked in {date}") }
    for folder in loan.home { say("  {folder} is home already") }
  }

  for drive in ledger.written_off { say("{drive} is written off") }
}

fn show_drive(drive: Drive, today: Date) {
  claim succeeds

  say("{drive.name()} carries {drive.carried().size.with_noun("folder", "folders")}")
  for parcel in drive.carried().sorted_by(parcel => parcel.folder[..]) {
    purpose: Text = match parcel.role {
      :editing => "for editing{origin(parcel.route)}{due_dates.note(parcel.due, today)}"
      :reference => "for reference"
      :lapsed => "no longer on loan. Return it for review"
      :returning => "being returned. Run the return again"
    }

    say("{parcel.folder} is {purpose}")
  }

  for parcel in drive.arriving() {
    say("{parcel.folder} hasn't finished arriving. Run the lend or pass again")
  }

  for handover in drive.handovers() { say("{handover.folder} was passed to {handover.receiver()}") }
  drive.mention_leftovers()
}

fn origin(route: Route) -> Text {
  if route.size == 1 { "" } else { ", by way of {route[..route.size - 1].join(", ")}" }
}

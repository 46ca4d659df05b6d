// The command `lend`. It takes effect when the ledger is saved. If it stops before that, the studio
// restores the modes that no loan accounts for, and the drive drops its hidden copies.
import io
import time { Date }
import uuid
import ./branches { Branch }
import ./drives { Drive, Parcel, Role }
import ./ledger { AlreadyOut, Ledger, Loan }
import ./modes { Modes }
import ./output { say }
import ./records
import ./refusal { Refusal }
import ./studios { Studio }
import ./trees

pub fn lend(
  edit studio: Studio,
  edit drive: Drive,
  folders: [Branch],
  references: [Branch],
  due: Date?,
) {
  // Skipping what the drive has lets an interrupted lend simply be run again.
  new_loans = folders.filter(folder => not is_lent_already(folder, studio, drive))
  new_references = references.filter(folder => not has_copy(drive, folder))
  redated = folders.filter(
    folder => not new_loans.has(folder) and gets_new_date(folder, due, studio.state.ledger)
  )
  hand_out(edit studio, edit drive, new_loans, new_references, redated, due) catch failure {
    studio.recover()
    drive.recover()
    fail failure
  }

  for folder in folders + references {
    if new_loans.has(folder) {
      say("lent {folder} to {drive.name()}")
    } else if new_references.has(folder) {
      say("copied {folder} to {drive.name()} for reference")
    } else {
      say("{drive.name()} keeps the copy of {folder} that it already has")
      if redated.has(folder) and due is some(date) { say("{folder} is now due {date}") }
    }
  }
}

// For a folder that's out already. A loan has one date, so a part of it can't be given another.
fn gets_new_date(folder: Str, due: Date?, ledger: Ledger) -> Bool {
  loan = ledger.loans.first_where(loan => loan.covers(folder)) else panic("the folder is out")
  if due is none or due == loan.due { return false }
  if folder != loan.folder {
    fail Refusal(
      "{folder} is only part of the loan of {loan.folder}. Name that to move its due date"
    )
  }

  true
}

fn has_copy(drive: Drive, folder: Str) -> Bool {
  drive.parcel_with(folder) is not none and trees.is_folder(drive.top, folder)
}

fn is_lent_already(folder: Str, studio: Studio, drive: Drive) -> Bool {
  has_copy(drive, folder)
    and drive.parcel_with(folder)?.role == :editing
    and studio.state.ledger.is_out(folder)
}

fn hand_out(
  edit studio: Studio,
  edit drive: Drive,
  folders: [Branch],
  references: [Branch],
  redated: [Branch],
  due: Date?,
) {
  // No folder is copied for editing until its originals are read-only.
  claim before Drive.stage(_, _, _, folder, role, _) {
    role is :reference or Modes.make_read_only(_, _, folder) returned _
  }

  // A copy for editing only appears on the drive once the saved ledger has its loan.
  claim before Drive.accept(_, parcel) {
    parcel.role is :reference
      or any Studio.save(saved) returned _ { is_in_ledger(parcel, saved.state.ledger) }
  }

  loans = folders.map(folder => Loan {
    id: uuid.v4(Random.bytes(16)),
    folder,
    route: [drive.name()],
    due,
  })

  var ledger = copy studio.state.ledger
  ledger.set_due(redated, due)
  for loan in loans {
    ledger.lend(loan) catch AlreadyOut(clash) {
      // If what's in the way has been renamed, the ledger's name for it won't help anyone find it.
      if trees.is_folder_as_spelled(studio.top, loan.folder) {
        found = trees.survey(studio.top, loan.folder)
        studio.state.modes.refuse_renamed(studio.top, loan.folder, found)
      }

      fail Refusal("can't lend {clash.wanted}: {clash.loan.folder} is out on {clash.loan.drive()}")
    }
  }

  for folder in folders + references {
    require_own_folder(studio.top, folder)
    drive.require_room_for(folder)
  }

  // The originals are closed first, so that they can't change behind the copy.
  close_originals(edit studio, folders)

  batch = uuid.v4(Random.bytes(16))
  old_modes = studio.state.modes.by_path()
  var parcels = List<Parcel>()
  for loan in loans {
    prove folders.has(loan.folder)
    lent = drive.stage_lent(batch, studio.top, loan.folder, :editing, old_modes)
    parcels.push(Parcel {
      id: loan.id,
      folder: loan.folder,
      role: :editing,
      route: loan.route,
      due,
      lent,
      batch,
    })
  }

  for folder in references {
    invariant every parcel in parcels { parcel.role is :reference or is_in_ledger(parcel, ledger) }

    lent = drive.stage_lent(batch, studio.top, folder, :reference)
    id = uuid.v4(Random.bytes(16))
    parcels.push(Parcel {
      id,
      folder,
      role: :reference,
      route: [drive.name()],
      due: none,
      lent,
      batch,
    })
  }

  drive.announce(parcels)
  studio.state.ledger = ledger
  studio.save()
  for parcel in parcels { drive.accept(parcel) }
  drive.copy_due_dates(studio.state.ledger)
  drive.sweep()
}

spec fn is_in_ledger(parcel: Parcel, ledger: Ledger) -> Bool {
  any loan in ledger.loans {
    (loan.id, loan.folder, loan.route) == (parcel.id, parcel.folder, parcel.route)
  }
}

fn close_originals(edit studio: Studio, folders: [Branch]) {
  claim if succeeds {
    every folder in folders { Modes.make_read_only(_, _, folder) returned _ }
  }

  // No mode changes until the old ones have been saved.
  claim before Modes.make_read_only(modes, _, _) {
    any Studio.save(saved) returned _ { identical(saved.state.modes, modes) }
  }

  for folder in folders {
    require_one_disk(studio.top, folder)
    studio.state.modes.remember(studio.top, folder)
  }

  studio.save()
  for folder in folders {
    studio.state.modes.make_read_only(studio.top, folder)
    trees.refuse_if_in_use(studio.top, folder)
  }
}

fn require_own_folder(top: io.Folder, folder: Str) {
  if not trees.is_folder_as_spelled(top, folder) {
    fail Refusal("{folder} isn't a folder in the studio")
  }

  records.refuse_shared(top, folder)
}

// Work comes home by renames from beside the folder, and a rename can't cross disks.
fn require_one_disk(top: io.Folder, folder: Str) {
  device = trees.details_of(top, branches.parent(folder)).device
  for (path, details) in trees.survey(top, folder) {
    if details.kind is :folder and details.device != device {
      fail Refusal("another disk is mounted at {path}. Lend the folders inside it instead")
    }
  }
}

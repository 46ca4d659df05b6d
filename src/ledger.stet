// The studio's account of its drives, and of which folders are out for editing on them.
import json { Json }
import time { Date }
import uuid { Uuid }
import ./branches { Branch, is_within, overlap }

// A name becomes part of a review folder's name, which Linux limits to 255 bytes.
pub type DriveName = Text where is_drive_name(it), "has to be 1 to 100 bytes, with no slash"

fn is_drive_name(name: Str) -> Bool { 1 <= name.size <= 100 and not name.has('/') }

// The drives that a copy has been on, starting with the one that it was lent to.
pub type Route = List<DriveName> where it.size > 0

pub data Loan {
  id: Uuid,
  folder: Branch,
  route: Route,
  due: Date? = none,
  home: List<Text> = [],  // the folders within it that came back early
}

pub fn Loan.drive(self) -> Str {
  claim @route.last() == result

  @route[@route.size - 1]
}

// Whether this loan gives its drive the right to edit `path`.
pub fn Loan.covers(self, path: Str) -> Bool {
  // It covers all of its folder that's still out, and none of what came home early.
  claim result == (is_within(path, @folder) and every early in @home { not is_within(path, early) })

  is_within(path, @folder) and not @home.any(early => is_within(path, early))
}

pub type Ledger {
  pub readonly drives: Map<Text, Uuid> = Map(),
  pub readonly loans: List<Loan> = [],
  pub readonly written_off: Set<Text> = Set(),  // until they turn up
}
  // allow(slow-guard): people choose each loan by hand, so there are dozens and not millions.
  claim every i in 0..@loans.size {
    every j in 0..i { not overlap(@loans[i].folder, @loans[j].folder) }
  }

pub Ledger is Json

// No file or folder is ever out on two loans, whichever of its parents they were for.
pub proof fn nothing_is_out_twice(ledger: Ledger, path: Str, i: Size, j: Size) {
  require j < i < ledger.loans.size
  claim not (ledger.loans[i].covers(path) and ledger.loans[j].covers(path))

  // Two loans that covered one path would overlap, which the Ledger rules out.
  branches.shared_path_means_overlap(path, ledger.loans[i].folder, ledger.loans[j].folder)
}

pub data AlreadyOut { wanted: Text, loan: Loan }

pub fn Ledger.new() -> Ledger { Ledger {} }

// Returns false if another drive has the name.
pub fn Ledger.add_drive(edit self, name: DriveName, id: Uuid) -> Bool {
  @drives.get_or_insert(name, id) == id
}

pub fn Ledger.is_out(self, path: Str) -> Bool {
  claim result == any loan in @loans { loan.covers(path) }

  @loans.any(loan => loan.covers(path))
}

pub fn Ledger.lend(edit self, loan: Loan) {
  claim fails == (old @loans).any(other => overlap(loan.folder, other.folder))
  claim @loans == if succeeds { old @loans + [loan] } else { old @loans }

  if @loans.first_where(other => overlap(loan.folder, other.folder)) is some(other) {
    fail AlreadyOut { wanted: loan.folder, loan: other }
  }

  @loans.push(loan)
}

// Gives a new date to the loans of exactly these folders.
pub fn Ledger.set_due(edit self, folders: [Branch], due: Date?) {
  claim @loans.size == old @loans.size
  claim every i in 0..@loans.size {
    was = (old @loans)[i]
    @loans[i] == if folders.has(was.folder) { Loan { ..was, due } } else { was }
  }

  for edit loan in @loans {
    if folders.has(loan.folder) { loan.due = due }
  }
}

pub fn Ledger.end_loan(edit self, id: Uuid) {
  claim @loans == (old @loans).filter(loan => loan.id != id)

  @loans.retain(loan => loan.id != id)
}

// Ends a loan for `folder` alone, which is within it.
pub fn Ledger.end_part(edit self, id: Uuid, folder: Str) {
  claim @loans.size == old @loans.size
  claim every i in 0..@loans.size {
    was = (old @loans)[i]
    now = @loans[i]
    if was.id != id or was.home.has(folder) {
      now == was
    } else {
      now.home == was.home + [folder] and now == Loan { ..was, home: now.home }
    }
  }

  // That folder is no longer the drive's to edit, and all else that was out still is.
  claim every i in 0..@loans.size {
    was = (old @loans)[i]
    every path: Text {
      @loans[i].covers(path)
        == (was.covers(path) and not (was.id == id and is_within(path, folder)))
    }
  }

  claim identical(self, Ledger { ..old self, loans: @loans })

  for edit loan in @loans {
    if loan.id == id { loan.home.push_unique(folder) }
  }
}

pub fn Ledger.write_off(edit self, drive: Str) {
  claim every name: Text {
    @written_off.has(name) == (name == drive or (old @written_off).has(name))
  }

  claim @loans == (old @loans).filter(loan => loan.drive() != drive)

  @written_off.add(drive)
  @loans.retain(loan => loan.drive() != drive)
}

// A drive that turns up can be used again, but its old loans don't come back.
pub fn Ledger.mark_present(edit self, drive: Str) {
  claim @loans == old @loans
  claim every name: Text {
    @written_off.has(name) == (name != drive and (old @written_off).has(name))
  }

  _ = @written_off.swap_remove(drive)
}

// Whether a copy that took the route `later` was passed on from where `earlier` ends.
pub fn continues(later: Route, earlier: Route) -> Bool {
  claim result
    == (later.size > earlier.size and every i in 0..earlier.size { later[i] == earlier[i] })

  later.size > earlier.size and later[..earlier.size] == earlier
}

// Takes in a drive's news that a loan was passed along `route`. Old or contradictory news is
// ignored.
pub fn Ledger.follow(edit self, id: Uuid, route: Route) {
  // No news revives a loan, or gives it anything more to edit.
  claim every loan in @loans {
    any was in old @loans {
      (was.id, was.folder, was.home) == (loan.id, loan.folder, loan.home)
    }
  }

  // News of one loan leaves the others alone, and old or contradictory news changes nothing.
  claim every was in old @loans {
    if was.id != id or not continues(route, was.route) { @loans.has(was) }
  }

  // A loan moves just as the news says, and never to or through a drive that's written off.
  claim every loan in @loans {
    any was in old @loans {
      loan == was
        or (was.id == id
          and continues(route, was.route)
          and loan == Loan { ..was, route }
          and every drive in route[was.route.size..] { not @written_off.has(drive) })
    }
  }

  // Fresh news is always taken in, and only a write-off makes it end the loan.
  claim if (old @loans).any(was => was.id == id and continues(route, was.route)) {
    @loans != old @loans
  }

  claim @loans.size == old @loans.size or any drive in route { @written_off.has(drive) }
  claim identical(self, Ledger { ..old self, loans: @loans })

  index = @loans.find_where(loan => loan.id == id and continues(route, loan.route)) else return
  if route[@loans[index].route.size..].any(drive => @written_off.has(drive)) {
    _ = @loans.remove(index)
  } else {
    @loans[index].route = route
  }
}
